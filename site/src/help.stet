// The rules, with pictures.
import icons { Icon }
import widgets/dialog { Dialog }
import widgets/shortcuts
import ./compass { Compass }
import ./keys
import ./physics { Needle, Piece, force, sign }
import ./token { Note, Token }
import ./wording { describe_force }

pub view Help() {
  var is_open = false

  <button class="ghost opener" aria-label="How to play" on.click={@is_open = true}>
    <Icon name={icons.book_open}/><span class="wide-only">"How to play"</span>
  </button>
  if @is_open {
    <Dialog class="help light" aria-label="Rules" on.close={@is_open = false}>
      <header>
        <h2>"How to play"</h2>
        <button class="primary" on.click={@is_open = false}>"Back to the table"</button>
      </header>
      <div class="pages"><Physics/><Play/><Keys/></div>
    </Dialog>
  }
}

view Physics() {
  <div>
    <p>
      "Find the hidden poles, half of them north and half south, so that every needle points the way that it does. "
      <b>"Like poles never share a side,"</b>
      " and none is under a compass."
    </p>
    <h3>"North pushes, and south pulls"</h3>
    <Falloff pole={:north}/>
    <Falloff pole={:south}/>
    <p>
      "A pole acts along its whole row and column, and nothing blocks it. Next door, its strength is one less than the table's width. It falls by one with each cell."
    </p>
    <Legend needle={Needle { across: 1, down: -1 }}>
      "A needle adds up its row and its column separately, and shows only which way each total goes. This could be 1 right and 4 up."
    </Legend>
    <Legend needle={Needle { across: 0, down: 0 }}>
      "If both totals are exactly 0, the needle is balanced."
    </Legend>
  </div>
}

view Play() {
  right = Needle { across: 1, down: 0 }

  <div>
    <h3>"At the table"</h3>
    <p>
      "Choose North, South or Blank, and select a cell. Select it again to take the mark back. With a mouse, right-click for a blank, or drag with Blank chosen. Blanks are optional, and you never need to guess."
    </p>
    <Legend needle={right} marked={Needle { across: 0, down: -1 }}>
      "An orange pointer shows where your poles would turn the needle."
    </Legend>
    <Legend needle={right} marked={right}>
      "A green tick means that they agree with it, so far."
    </Legend>
    <p>
      "If a hint finds a wrong mark or note, Put it right replaces it with what's really there, and takes back any wrong poles that are in the way. Remove it just empties the cell."
    </p>
    <Pencil/>
  </div>
}

view Pencil() {
  <h3>"Pencil and Rule out"</h3>
  <div class="legend">
    <Note pole={:north}/>
    <p>
      "This note says “not north”. Turn Pencil on, and North and South write notes, in a cell that you select or all along a mouse drag."
    </p>
  </div>
  <p>
    "Pencil a note again to take it back. A blank counts as both notes. Notes exert no force and use no pole, and any mark replaces one."
  </p>
  <p>
    "Select a compass, and Rule out pencils all that its needle tells by itself about its row and column. It trusts your marks and notes, so it's right if they are."
  </p>
}

view Keys() {
  <div class="keys">
    <h3>"Keys"</h3>
    <p>"The arrows move between cells, and Enter selects one."</p>
    <shortcuts.Sheet commands={keys.commands}/>
  </div>
}

// One row of a table that's five cells wide.
view Falloff(pole: Piece) {
  <div class="falloff">
    <div><Token piece={pole}/></div>
    for place in 1..5 {
      amount = force(5, pole, 0, place)
      <div>
        <Compass needle={Needle { across: sign(amount), down: 0 }}/>
        <small>{describe_force(:across, amount)}</small>
      </div>
    }
  </div>
}

view Legend(needle: Needle, marked: Needle? = none, children: view()) {
  <div class="legend"><Compass needle={needle} marked={marked}/><p>children()</p></div>
}
