import ./lessons { sketched_layout }
import ./sketches { cell }

test "forces that act the same way are laid end to end" {
  pieces = sketched_layout("N..SN ..... ..... ..... .....")
  spans = end_to_end(forces_on(pieces, cell("C1"), :across))
  expect spans.map(span => (span.start, span.end)) == [(0, 3), (3, 7), (0, -3)]
}
