// The drawing of a pole, of the cross that marks a blank, or of a note.
import ./physics { Piece, Pole }

table letter(pole: Pole) -> Str {
  :north => "M-11 14V-14L11 14V-14"
  else   => "M10-10C6-18-11-17-10-7S10-2 10 7S-7 18-11 10"
}

pub view Token(piece: Piece) {
  <svg class="token token-{piece.name}" viewBox="-50 -50 100 100" aria-hidden="true">
    match piece {
      :blank => <path class="cross" d="M-12-13Q1-1 13 12M12-13Q-2 1-12 13"/>
      :north | :south => <Magnet><path class="letter" d={letter(piece)}/></Magnet>
    }
  </svg>
}

pub view Note(pole: Pole) {
  <svg class="note not-{pole.name}" viewBox="-25 -25 50 50" aria-hidden="true">
    <path d={letter(pole)}/>
    <path class="strike" d="M-20 5L20-5"/>
  </svg>
}

view Magnet(children: view()) {
  <circle class="shadow" cy="7" r="37"/>
  <circle class="edge" cy="3" r="36"/>
  <g transform="translate(0 -2)">
    <circle class="face" r="36"/>
    <circle class="bevel" r="30"/>
    children()
  </g>
}
