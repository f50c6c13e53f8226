// The pairs that have their left halves, and wait for their right ones.

import ./shortlist { Match, accounts_for }
import ./proofs/chains { Half }
import ./tables { Pair }

// The left half starts at `origin`. `left` is the index of its shortlist in the chart's `lefts`.
pub data Waiting { pair: Pair, origin: Int, left: Size }

// The pairs that need a symbol to start at a column, by that column and symbol.
pub type WaitingPairs = Map<(Int, Size), List<Waiting>>

pub spec fn is_filed(waiting: WaitingPairs) -> Bool {
  every (column, symbol), others in waiting {
    every each in others { each.origin < column and each.pair.right == symbol }
  }
}

pub spec fn is_waiting(
  waiting: WaitingPairs,
  lefts: [List<Match>],
  capacity: Int,
  half: Half,
) -> Bool {
  opaque

  waiting.get((half.column, half.pair.right)) is some(others)
    and any each in others { stands_in(each, lefts, capacity, half) }
}

pub spec fn stands_in(waiting: Waiting, lefts: [List<Match>], capacity: Int, half: Half) -> Bool {
  waiting.pair == half.pair
    and waiting.origin == half.left.origin
    and lefts.get(waiting.left) is some(shortlist)
    and accounts_for(shortlist, capacity, half.left.way)
}
