// Keeps the player's progress in the browser's storage, which all tabs share.
//
// Three things can happen, and any of them may end in a write:
//
//   This tab makes a move, or opens a puzzle   `change`, which syncs and then writes
//   It's about to look up a place              `sync`
//   Another tab has written                    `restore_lost_games`, and then `on.outside_change`
//
// Each function calls only those below it.
import json
import storage
import widgets/toasts
import ./catalog { PuzzleId }
import ./merging { fate_of, merge }
import ./progress { Origin, Progress }
import ./wording { listed }

const save_key = "needles"

pub helper shared_save(on.outside_change) {
  live slot =
    storage.slot(save_key, Progress {}, shows_notice: false, on.outside_change: hear_other_tab())

  // While saves are failing, this includes what's waiting to be saved.
  pub live progress = @slot.value
  pub live is_failing = @slot.has_failed

  // The slot forgets this at the first save, which comes as soon as the page opens.
  pub var was_unreadable = @slot.is_unreadable

  // What was in storage when this tab last read it or wrote it.
  var last_seen = @progress

  fn hear_other_tab() {
    restore_lost_games()
    on.outside_change()
  }

  pub fn change<R: Owned>(make_change: pure fn(edit Progress) -> R) -> R {
    sync()
    is_new = @slot.is_unreadable or stored_text() is none
    origin = if is_new { new_origin() } else { @progress.origin }
    outcome = @slot.change(it => {
      it.origin = origin
      make_change(edit it)
    })

    update_last_seen()
    outcome
  }

  // Takes in what other tabs have saved, and saves whatever storage lacks of this tab's games.
  pub fn sync() {
    if @is_failing {
      merge_into_storage(@progress)
    } else {
      @slot.read_again()
      restore_lost_games()
    }
  }

  // Another tab may have started afresh on a damaged save, and left this one with the only good
  // copy. A tab whose saves are failing leaves that to its next `sync`.
  fn restore_lost_games() {
    if @is_failing { return }
    if @slot.found is some(stored) and fate_of(@last_seen, stored) == :lost {
      merge_into_storage(@last_seen)
    } else {
      update_last_seen()
    }
  }

  // Saves games that storage lacks, either because this tab's saves failed or because the save was
  // damaged. After a failure, the slot keeps its own value and stops hearing other tabs. So this
  // reads storage for itself, and writes with `set`, which gets the slot going again.
  fn merge_into_storage(own: Progress) {
    stored = json.try_decode<Progress>(stored_text() else "") else {
      @slot.set(Progress { ..own, origin: new_origin() })
      update_last_seen()
      return
    }

    var merged = copy stored
    replaced = merge(edit merged, @last_seen, own)
    @last_seen = stored
    @slot.set(merged)
    update_last_seen()
    report_replaced(replaced)
  }

  fn update_last_seen() {
    if not @is_failing { @last_seen = @progress }
  }
}

fn report_replaced(slugs: [Text]) {
  titles = slugs.filter_map(slug => PuzzleId.parse(slug)?.title())
  if titles.is_empty() { return }

  // It stays until it's dismissed, since a refusal may hide it for a while.
  toasts.show(
    "Another tab has changed {listed(titles)}, so your unsaved marks there were replaced.",
    duration: 0s,
  )
}

// For a save that's about to be written where none can be read.
fn new_origin() -> Origin {
  number = Random.below(1_000_000_000)
  if stored_text() is none { :empty(number) } else { :damaged(number) }
}

fn stored_text() -> Text? { Storage.get(:local, save_key) }
