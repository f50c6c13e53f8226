// What follows from a list of repairs giving some leaves.

import ../lists { but_last }
import ../promises { token_costs }
import ../repair_promises { gives }
import ../repairs { Repair }
import ../tokens { Lattice, Token }

pub spec fn skip_costs(lattice: Lattice, repairs: [Repair]) -> Int {
  repairs.sum(repair => match repair.fix {
    :skip(token) => (lattice.tokens.get(token)?.cost else 0) + repair.price
    :supply(_, _) => 0
  })
}

// So every plain reading is one of the rivals that `Repairer.parse` has to match or beat.
pub proof fn no_repairs_give_the_path(lattice: Lattice, path: [Int]) {
  claim gives(lattice, lattice.tokens, path, [], path, true)
  decreases path.size

  if path.size > 0 { no_repairs_give_the_path(lattice, but_last(path)) }
}

// Each token is paid for as a leaf or as a skip, and so is each repair.
pub proof fn costs_add_up(
  lattice: Lattice,
  tokens: [Token],
  path: [Int],
  repairs: [Repair],
  leaves: [Int],
  may_end_in_skip: Bool,
) {
  require lattice.tokens.is_prefix_of(tokens),
    every token in path { 0 <= token < lattice.tokens.size }
  require gives(lattice, tokens, path, repairs, leaves, may_end_in_skip)
  claim token_costs(lattice.tokens, path) + repairs.sum(repair => repair.price)
    == token_costs(tokens, leaves) + skip_costs(lattice, repairs)
  decreases path.size + repairs.size

  if path.last() is some(token)
      and leaves.last() == token
      and gives(lattice, tokens, but_last(path), repairs, but_last(leaves), true) {
    costs_add_up(lattice, tokens, but_last(path), repairs, but_last(leaves), true)
    return
  }

  repair = repairs.last() else return
  match repair.fix {
    :skip(_) => costs_add_up(lattice, tokens, but_last(path), but_last(repairs), leaves, true)
    :supply(_, _) => costs_add_up(lattice, tokens, path, but_last(repairs), but_last(leaves), false)
  }
}

// Each leaf is a token of the path, or a supply that's listed.
pub proof fn leaves_are_on_path(
  lattice: Lattice,
  tokens: [Token],
  path: [Int],
  repairs: [Repair],
  leaves: [Int],
  may_end_in_skip: Bool,
) {
  require gives(lattice, tokens, path, repairs, leaves, may_end_in_skip)
  claim every leaf in leaves {
    path.has(leaf)
      or (lattice.tokens.size <= leaf < tokens.size and any repair in repairs {
        repair.fix is :supply(kind, _)
          and kind == tokens[leaf].kind
          and repair.price == tokens[leaf].cost
      })
  }

  decreases path.size + repairs.size

  if path.last() is some(token)
      and leaves.last() == token
      and gives(lattice, tokens, but_last(path), repairs, but_last(leaves), true) {
    leaves_are_on_path(lattice, tokens, but_last(path), repairs, but_last(leaves), true)
    return
  }

  repair = repairs.last() else return
  match repair.fix {
    :skip(_) => leaves_are_on_path(lattice, tokens, but_last(path), but_last(repairs), leaves, true)
    :supply(_, _) =>
      leaves_are_on_path(lattice, tokens, path, but_last(repairs), but_last(leaves), false)
  }
}
