// Finds the shortlists of a finished chart that no reading uses. Any other holds no more paths than
// there are readings, since each of its paths makes a different one.

import ./tables { Tables }
import ./waiting { WaitingPairs }

// Names the shortlist of a symbol over one span.
pub data Cell { origin: Int, column: Int, symbol: Size }

// `left` is the index of the cell's copy in the chart's `lefts`, if any pair began with it.
pub data Finished { cell: Cell, left: Size? }

// `finished` has every cell, in the order that the chart finished them. So going backward, all that
// was made from a span has been seen before it.
pub fn unused_cells(
  tables: Tables,
  waiting: WaitingPairs,
  finished: [Finished],
  root: Cell,
) -> Set<Cell> {
  var used = Set.of([root]), used_lefts = Set<Size>()
  for span in reverse finished.chunks_by(each => (each.cell.origin, each.cell.column)) {
    for each in span {
      Cell { origin, column, symbol } = each.cell
      if each.left is some(left) and used_lefts.has(left) { used.add(each.cell) }
      for outer in waiting.get((origin, symbol)) else [] {
        if not used.has(Cell { origin: outer.origin, column, symbol: outer.pair.parent }) {
          continue
        }

        used.add(each.cell)
        used_lefts.add(outer.left)
      }
    }

    while use_lifted(tables, span, edit used) {}
  }

  Set.of(finished.map(each => each.cell).filter(cell => not used.has(cell)))
}

// Adds the cells of a span that are lifted to a used one, and returns whether any was new.
fn use_lifted(tables: Tables, span: [Finished], edit used: Set<Cell>) -> Bool {
  before = used.size
  for each in reverse span {
    if tables.lifts[each.cell.symbol].any(lift => used.has(Cell {
      ..each.cell,
      symbol: lift.parent,
    })) {
      used.add(each.cell)
    }
  }

  used.size > before
}
