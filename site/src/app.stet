import ./board { Board }
import ./catalog { PuzzleId }
import ./compass { Brass }
import ./position { Position }

var shown = Position(PuzzleId { level: :gentle, number: 1 }.puzzle().clues)

view Page() {
  <div class="page dark">
    <header class="masthead"><h1>"Needles " <em>"and"</em> " Hidden Poles"</h1></header>
    <main><Board position={@shown}/></main>
    <Brass/>
  </div>
}
