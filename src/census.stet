// Counts a lattice's unbroken paths, without listing them.

import ./lists { but_last }
import ./promises { Walk }
import ./proofs/routes { is_walk }
import ./tokens { Columns }

// Says whether more than `limit` paths lead from the first column to the last.
pub fn has_more_paths(columns: Columns, limit: Size) -> Bool {
  claim result or any census: Census { census.is_whole(columns) and census.paths.size <= limit }

  // A count stops once it's over the limit, since there may be more paths than any number can hold.
  var counts = List.filled(columns.arriving.size, 0)
  counts[0] = 1
  spec var all =
    range_list(0, counts.size).map(column => Census { paths: if column == 0 { [[]] } else { [] } })
  for at, edge in columns.edges {
    // The edges are in order, so a column's count is final before any edge leaves it.
    invariant has_followed(columns, all, at)
    invariant every column, count in counts { count == min(all[column].paths.size, limit + 1) }

    counts[edge.to] = min(counts[edge.to] + counts[edge.from], limit + 1)
    spec longer = Census {
      paths: all[edge.to].paths + all[edge.from].paths.map(path => path + [edge.token]),
    }

    spec all =
      range_list(0, all.size).map(column => if column == edge.to { longer } else { all[column] })
  }

  prove every walk: Walk {
    if is_walk(columns, walk) {
      all.get(walk.to) is some(census) and census.paths.has(walk.path)
    }
  } by {
    has_walk(columns, all, walk)
  }

  counts[counts.size - 1] > limit
}

// The paths that have been counted to one column.
pub spec data Census { paths: List<List<Int>> }

pub spec fn Census.is_whole(self, columns: Columns) -> Bool {
  every walk: Walk {
    if is_walk(columns, walk) and walk.to == columns.arriving.size - 1 { @paths.has(walk.path) }
  }
}

// Each path has been taken on across the first `count` edges.
spec fn has_followed(columns: Columns, all: [Census], count: Int) -> Bool {
  all.size == columns.arriving.size and all[0].paths.has([]) and every at, edge in columns.edges {
    at >= count
      or every path in all[edge.from].paths { all[edge.to].paths.has(path + [edge.token]) }
  }
}

proof fn has_walk(columns: Columns, all: [Census], walk: Walk) {
  require has_followed(columns, all, columns.edges.size), is_walk(columns, walk)
  claim all.get(walk.to) is some(census) and census.paths.has(walk.path)
  decreases walk.path.size

  prove every edge in columns.edges {
    if is_walk(columns, Walk { path: but_last(walk.path), to: edge.from }) {
      all[edge.from].paths.has(but_last(walk.path))
    }
  } by {
    has_walk(columns, all, Walk { path: but_last(walk.path), to: edge.from })
  }
}
