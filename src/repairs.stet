// A reading that may have repairs, as the caller gets it. It has types of its own, since another
// field in Reading or case in Source would break the programs that match on those.

import ./chart { Candidate, Found }
import ./derivations { Derivations }
import ./outline { Outline }
import ./prices { PriceList }
import ./readings { Reading, Visit, reading_of, visits_of }
import ./rules { Rule }
import ./tokens { Lattice, Token }

// `path` has the skipped tokens as well as the kept ones. `repairs` are in order, and between two
// kept tokens the supplies come before the skips. `tree` lists each node after its children.
pub data RepairedReading {
  cost: Int,
  path: List<Int>,
  repairs: List<Repair>,
  tree: List<RepairedNode>,
}

pub data Repair { fix: Fix, price: Int }

// A skip has the index of its token in the lattice. A supply has its kind and its position, which
// is the end of the kept token before it, or else the lattice's start.
pub type Fix = skip(Int) | supply(Text, Int)

// `path[first..end]` runs from the node's first kept token to its last, and is empty if it has
// none. Its cost is that of the rules, kept tokens and supplies under it, and nothing for skips.
pub data RepairedNode { symbol: Text, first: Int, end: Int, cost: Int, source: RepairedSource }

// A leaf is either a kept token, with its index in the lattice, or a supply of the node's symbol. A
// branch is as in Source.
pub type RepairedSource = kept(Int) | supplied | branch(Int, List<Int>)

// Writes the tree for people to read, as in "[sum [term 1] + [term <digit>]]".
pub fn RepairedReading.tree_text(self, lattice: Lattice) -> Text {
  var outline = Outline(@tree.size - 1)
  while outline.next_node() is some(at) {
    match @tree[at].source {
      :kept(token) => outline.add_leaf(lattice.tokens[token].text)
      :supplied => outline.add_leaf("<{@tree[at].symbol}>")
      :branch(_, children) => outline.add_branch(@tree[at].symbol, children)
    }
  }

  outline.text
}

// A path, some repairs, and a plain reading of what they turn it into. That reading's tokens are a
// Mender's `leaf_tokens`.
pub data Mending { path: List<Int>, repairs: List<Repair>, mended: Reading }

// Works out the repairs for the paths of one lattice. `leaf_tokens` has the lattice's tokens, and
// then one for each supply in the price list.
pub data Mender {
  rules: [Rule],
  list: read PriceList,
  lattice: read Lattice,
  leaf_tokens: List<Token>,
}

pub fn Mender.new(rules: [Rule], list: PriceList, lattice: Lattice) -> Mender {
  supplies = list.supplies.map(price => {
    Token { from: 0, to: 0, kind: price.kind, text: "", cost: price.amount }
  })

  Mender { rules, list, lattice, leaf_tokens: lattice.tokens + supplies }
}

// The chart has an empty rule for each supply, after the grammar's own. Here those become leaves.
pub fn Mender.mending_of(self, derivations: Derivations, found: Candidate) -> Mending {
  visits = visits_of(derivations, found.derivation).map(visit => match visit {
    :rule(index) if index >= @rules.size => Visit.token(@lattice.tokens.size + index - @rules.size)
    else => visit
  })

  mended = reading_of(@rules, @leaf_tokens, visits)
  Mending {
    path: found.path,
    repairs: repairs_of(@list, @lattice, found.path, mended.path),
    mended,
  }
}

// `mendings` were made from `ranked`. This replaces each whose path a plain search found at the
// same cost.
pub fn Mender.prefer_unrepaired(
  self,
  edit mendings: List<Mending>,
  ranked: [Candidate],
  plain: Found,
) {
  var ranks = Map<List<Int>, Int>()
  for rank, each in ranked { ranks[each.path] = rank }

  for each in plain.best {
    rank = ranks.get(each.path) else continue
    if each.cost == ranked[rank].cost { mendings[rank] = @mending_of(plain.derivations, each) }
  }
}

// Lists the repairs that turn a path into these leaves. Each token is only skipped once a later one
// is known to be kept, which puts it after the supplies.
fn repairs_of(list: PriceList, lattice: Lattice, path: [Int], leaves: [Int]) -> List<Repair> {
  var repairs = List<Repair>(), next = 0, position = lattice.start
  for leaf in leaves {
    if leaf >= lattice.tokens.size {
      price = list.supplies[leaf - lattice.tokens.size]
      repairs.push(Repair { fix: :supply(price.kind, position), price: price.amount })
      continue
    }

    while path[next] != leaf {
      repairs.push(skip_of(list, lattice, path[next]))
      next += 1
    }

    next += 1
    position = lattice.tokens[leaf].to
  }

  for token in path[next..] { repairs.push(skip_of(list, lattice, token)) }

  repairs
}

fn skip_of(list: PriceList, lattice: Lattice, token: Int) -> Repair {
  price = list.skip_price(lattice.tokens[token].kind) else panic("a skipped token has a price")
  Repair { fix: :skip(token), price }
}

// What the skipped tokens and their prices add to the cost of a reading's tree.
pub fn skipped_cost(lattice: Lattice, repairs: [Repair]) -> i128 {
  repairs.sum(repair => match repair.fix {
    :skip(token) => i128(lattice.tokens[token].cost) + repair.price
    :supply(_, _) => 0
  })
}

pub fn repaired_reading_of(mending: Mending, token_count: Int, cost: Int) -> RepairedReading {
  Mending { path, repairs, mended } = mending
  places = places_of(path, mended.path, token_count)
  tree = mended.tree.map(node => {
    source: RepairedSource = match node.source {
      :leaf(leaf) if leaf < token_count => :kept(leaf)
      :leaf(_) => :supplied
      :branch(rule, children) => :branch(rule, children)
    }

    (first, end) = places.stretch_of(node.first, node.end)
    RepairedNode { symbol: node.symbol, first, end, cost: node.cost, source }
  })

  RepairedReading { cost, path, repairs, tree }
}

// `in_path` has each kept token's index in the path. `kept_before` has how many tokens are kept
// before each leaf, and last how many are kept in all.
type Places { in_path: List<Int>, kept_before: List<Int> }

fn places_of(path: [Int], leaves: [Int], token_count: Int) -> Places {
  var in_path = List<Int>(), kept_before: List<Int> = [0], next = 0
  for leaf in leaves {
    if leaf < token_count {
      next += path[next..].find(leaf) else panic("a kept token is on the path")
      in_path.push(next)
      next += 1
    }

    kept_before.push(in_path.size)
  }

  Places { in_path, kept_before }
}

// Turns a range of the leaves into the range of the path from its first kept token to its last.
fn Places.stretch_of(self, first_leaf: Int, end_leaf: Int) -> (Int, Int) {
  (first, end) = (@kept_before[first_leaf], @kept_before[end_leaf])
  after_last = if end == 0 { 0 } else { @in_path[end - 1] + 1 }
  (if first == end { after_last } else { @in_path[first] }, after_last)
}
