// The pieces that a player can pick up, the pencil, and the buttons that take moves back.
import icons { Icon }
import ./game
import ./hinting
import ./moves
import ./physics { Piece }
import ./token { Note, Token }
import ./wording { capitalized, describe_note }

pub view Tray() {
  <div class="kit">
    <div class="tray" role="group" aria-label="What to place">
      for piece in [Piece.north, Piece.south, Piece.blank] { <Tool piece={piece}/> }
    </div>
    <PencilCase/>
  </div>
  <div class="actions">
    <button
      class="ghost"
      aria-expanded={hinting.hint is not none}
      disabled={game.is_solved}
      on.click={if hinting.hint is none { hinting.advance() } else { hinting.close() }}
    >
      <Icon name={icons.lightbulb}/>"Hint"
    </button>
    <button class="ghost" disabled={not game.can_undo} on.click={game.undo_move()}>
      <Icon name={icons.undo_2}/>"Undo"
    </button>
    <button class="ghost" disabled={not game.can_redo} on.click={game.redo_move()}>
      <Icon name={icons.redo_2}/>"Redo"
    </button>
    <button class="ghost" disabled={not game.has_marks} on.click={game.clear()}>
      <Icon name={icons.eraser}/>"Clear"
    </button>
  </div>
}

view PencilCase() {
  <div class="pencil-case">
    <label class="pencil">
      <input
        type="checkbox"
        role="switch"
        checked={moves.is_pencil_on}
        on.change={moves.switch_pencil()}
      />
      <b>"Pencil"</b>
    </label>
    <button class="plain rule-out" disabled={not moves.can_rule_out} on.click={moves.rule_out()}>
      <Icon name={icons.ban}/><b>"Rule out"</b>
    </button>
  </div>
}

// What a piece would put in a cell.
pub view Sample(piece: Piece) {
  if moves.note_for(piece) is some(pole) { <Note pole={pole}/> } else { <Token piece={piece}/> }
}

view Tool(piece: Piece) {
  <button
    class="plain tool tool-{piece.name}"
    aria-pressed={moves.tool == piece}
    on.click={moves.pick_up(piece)}
  >
    <span class="sample"><Sample piece={piece}/></span>
    <span>
      if moves.note_for(piece) is some(pole) {
        <b>{capitalized(describe_note(pole))}</b>
        <small>"a note"</small>
      } else {
        <b>{capitalized(piece.name)}</b>
        <small>
          if piece == :blank { "no pole" } else { "{game.position.left(piece)} to place" }
        </small>
      }
    </span>
  </button>
}
