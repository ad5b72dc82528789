// Short ways for tests to write a cell or a table.
import ./grid { Cell }

// Reads a name such as "B3".
pub fn cell(name: Str) -> Cell { Cell { row: Int(name[1] - '1'), column: Int(name[0] - 'A') } }

// How a table such as "oNo ... o.o" is written in the save, where a compass counts as a blank.
pub fn saved_letters(sketch: Str) -> Text { sketch.replace(" ", "").replace("o", "x") }
