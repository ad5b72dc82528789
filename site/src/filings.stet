// The iron filings that are scattered over a finished table.
import ./field { Filing, Vector, scatter }
import ./physics { Layout }

const pinch_count = 8

pub view Filings(layout: Layout) {
  live paths = pinches(scatter(layout))

  <svg
    class="filings"
    viewBox="0 0 {layout.size()} {layout.size()}"
    role="img"
    aria-label="Iron filings, lined up along the field"
  >
    for index, path in @paths key index { <path d={path} style.--pinch="{index}"/> }
  </svg>
}

// Deals the filings into a few paths, which fall one after another.
fn pinches(filings: [Filing]) -> List<Text> {
  var paths = List<Text>.filled(pinch_count, "")
  for index, filing in filings {
    paths[index % pinch_count].add("M{coordinates(filing.start)}L{coordinates(filing.end)}")
  }

  paths
}

fn coordinates(point: Vector) -> Text { "{point.x.to_fixed(3)} {point.y.to_fixed(3)}" }
