// The cards for a hint's stages: a nudge, then the whole argument or the mistake, and then what Put
// it right has done.
import ./game
import ./hint_text {
  describe_dead_end, describe_mend, describe_taken_back, nudge, supplied_force, verdict,
}
import ./hinting
import ./hints { Hint, Step }
import ./mending { Mend }
import ./moves

// On a phone the card is below the table, so this shows all of the card and as much of the table as
// fits. The styles keep the card short enough for that to include the cell that it names.
fn show_card_and_table() {
  Window.scroll_into_view("tabletop")
  Window.scroll_into_view("news")
}

pub view HintCard(hint: Hint) {
  task come_into_view {
    restart on hinting.is_revealed

    show_card_and_table()
  }

  <section class="hint slip light" aria-label="Your hint">
    match (hint, hinting.is_revealed) {
      (:mistake(_), false) => <h3>"One of your marks is wrong"</h3>
      (:mistake(cell), true) => <h3>"Your mark at {cell.name()} is wrong"</h3>
      (:wrong_note(_), false) => <h3>"One of your notes is wrong"</h3>
      (:wrong_note(cell), true) => <h3>"Your note at {cell.name()} is wrong"</h3>
      (:step(step), false) => <p>{nudge(step, game.puzzle.clues.size())}</p>
      (:step(step), true) => <Argument step={step}/>
    }
    <div class="row">
      <button class="primary" on.click={hinting.advance()}>
        if not hinting.is_revealed {
          "Show me"
        } else if hint is :step(_) {
          "Mark it"
        } else {
          "Put it right"
        }
      </button>
      if hinting.is_revealed and hint is not :step(_) {
        <button class="ghost" on.click={moves.mark([hint.cell()], none)}>"Remove it"</button>
      }
      <button class="ghost" on.click={hinting.close()}>"Close hint"</button>
    </div>
  </section>
}

view Argument(step: Step) {
  <h3>{verdict(step)}</h3>
  <div class="argument" style.--row="{step.cell.row}">
    if supplied_force(step, game.puzzle.clues.size()) is some(sentence) { <p><b>{sentence}</b></p> }
    for (piece, dead_end) in step.dead_ends key piece {
      <p>{describe_dead_end(piece, dead_end)}</p>
    }
  </div>
}

// Takes a hint's place once its mistake has been put right.
pub view MendCard(mend: Mend) {
  // With a win's card below it, it takes more room than the hint did.
  task come_into_view { show_card_and_table() }

  <div class="mend slip light">
    <p><b>{describe_mend(mend)}</b></p>
    if describe_taken_back(mend) is some(sentence) { <p>{sentence}</p> }
  </div>
}
