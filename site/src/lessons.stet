// Small tables, made by hand, that each teach one idea.
import ./clues { Clues }
import ./grid { Grid }
import ./physics { Layout }

// A sketch has a word for each row, with "N" or "S" for a pole and "o" for a compass.
pub data Lesson { title: Str, sketch: Str, advice: Str }

pub const course = [
  Lesson {
    title: "Push and pull",
    sketch: "oNo ... oSo",
    advice: "Two magnetic poles are hidden under this paper. North pushes needles away, and south pulls them closer. Choose a pole, and put it where the needles say it must be.",
  },
  Lesson {
    title: "Rows and columns",
    sketch: "oNo ... o.S",
    advice: "A pole only reaches along its row and its column. So a slanted needle isn't pointing at anything. It feels one force from its row, and another from its column. An orange pointer shows where your poles would turn it so far.",
  },
  Lesson {
    title: "The nearer pole wins",
    sketch: "oS.N .o.o .... ....",
    advice: "A pole gets weaker by one with each cell: here 3, then 2, then 1. Nothing blocks it. Select the needle at A1, and watch its forces add up as you place the poles.",
  },
  Lesson {
    title: "Perfect balance",
    sketch: "oNoN .... .... oSoS",
    advice: "A purple ring is a balanced needle. Either nothing reaches it, or its forces cancel exactly. Here, the other needles show that those rows aren't empty.",
  },
  Lesson {
    title: "Like poles keep apart",
    sketch: "oNo. o..N .... oSoS",
    advice: "Two north poles never share a side, and nor do two souths. Find the pole in row 1, and there's just one place left for the one in row 2. Mark blanks as you rule cells out.",
  },
  Lesson {
    title: "Count the poles",
    sketch: "N..o .... .... o..S",
    advice: "These two needles feel four forces between them, but there are only two poles. Each pole will have to do two jobs.",
  },
]

pub fn sketched_layout(sketch: Str) -> Layout {
  rows = sketch.words().list()
  Grid.new(rows.size, cell => match rows[cell.row][cell.column] {
    'N' => :north
    'S' => :south
    else => :blank
  })
}

pub fn sketched_clues(sketch: Str) -> Clues {
  rows = sketch.words().list()
  layout = sketched_layout(sketch)
  Clues(layout, layout.cells().filter(cell => rows[cell.row][cell.column] == 'o'))
}
