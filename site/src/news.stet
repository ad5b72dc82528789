// What the page has to say about the game: a hint, a mended mistake, a near miss, a win or trouble
// with the save.
import ./game
import ./hint_card { HintCard, MendCard }
import ./hinting
import ./keys

pub view News() {
  <div id="news" class="news" aria-live="polite" tabindex="-1">
    if hinting.stage is :mended(mend) { <MendCard mend={mend}/> }
    if game.is_solved {
      <Finish/>
    } else if hinting.hint is some(hint) {
      <HintCard hint={hint}/>
    } else if game.position.left(:north) == 0 and game.position.left(:south) == 0 {
      <NearMiss/>
    }
  </div>
}

// These two go above the table, since on a phone the other news is out of sight.
pub view UnsavedWarning() {
  if game.save.is_failing {
    <p class="unsaved slip light" role="alert">
      "Your moves aren't being saved, and will be lost if you leave this page."
    </p>
  }
}

pub view UnreadableNotice() {
  var is_dismissed = false

  fn dismiss() {
    @is_dismissed = true
    keys.focus(keys.cursor)
  }

  if game.save.was_unreadable and not @is_dismissed {
    <div class="unreadable slip light" role="alert">
      <p>"Your saved games couldn't be read, so you're starting afresh."</p>
      <button class="ghost" on.click={dismiss()}>"Dismiss"</button>
    </div>
  }
}

view NearMiss() {
  position = game.position
  count = position.layout.cells()
    .count(cell => position.clues.has_compass(cell) and not position.explains(cell))

  <p class="slip light">
    "Every pole is placed, but {count.with_noun("needle doesn't", "needles don't")} agree."
  </p>
}

view Finish() {
  <section class="finish slip light" aria-label="Solved">
    <h3>"Every needle agrees"</h3>
    <p>"A pinch of iron filings shows the field that was there all along."</p>
    if game.next_id is some(next) {
      <div class="row">
        <button class="primary" on.click={game.open_next()}>"On to {next.title()}"</button>
      </div>
    }
  </section>
}
