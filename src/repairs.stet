// A reading that may have repairs, as the caller gets it. It has types of its own, since another
// field in Reading or case in Source would break the programs that match on those.

import ./derivations { DerivationId, Derivations }
import ./outline { Outline }
import ./prices { PriceList }
import ./readings { Reading, Visit, reading_of, visits_of }
import ./rules { Rule }
import ./tokens { Lattice, Token }

// `path` has the skipped tokens as well as the kept ones. `repairs` are in order, and between two
// kept tokens the supplies come before the skips. `tree` lists each node after its children.
pub data RepairedReading {
  cost: Int,
  path: List<Int>,
  repairs: List<Repair>,
  tree: List<RepairedNode>,
}

pub data Repair { fix: Fix, price: Int }

// A skip has the index of its token in the lattice. A supply has its kind and its position, which
// is the end of the kept token before it, or else the lattice's start.
pub type Fix = skip(Int) | supply(Text, Int)

// `path[first..end]` runs from the node's first kept token to its last, and is empty if it has
// none. Its cost is that of the rules, kept tokens and supplies under it, and nothing for skips.
pub data RepairedNode { symbol: Text, first: Int, end: Int, cost: Int, source: RepairedSource }

// A leaf is either a kept token, with its index in the lattice, or a supply of the node's symbol. A
// branch is as in Source.
pub type RepairedSource = kept(Int) | supplied | branch(Int, List<Int>)

// Writes the tree for people to read, as in "[sum [term 1] + [term <digit>]]".
pub fn RepairedReading.tree_text(self, lattice: Lattice) -> Text {
  var outline = Outline(@tree.size - 1)
  while outline.next_node() is some(at) {
    match @tree[at].source {
      :kept(token) => outline.add_leaf(lattice.tokens[token].text)
      :supplied => outline.add_leaf("<{@tree[at].symbol}>")
      :branch(_, children) => outline.add_branch(@tree[at].symbol, children)
    }
  }

  outline.text
}

// A path, some repairs, and a plain reading of what they turn it into. That reading's tokens are
// the lattice's, followed by one for each supply in the price list.
pub data Mending { path: List<Int>, repairs: List<Repair>, mended: Reading }

pub fn leaf_tokens_of(lattice: Lattice, list: PriceList) -> List<Token> {
  lattice.tokens + list.supplies.map(price => {
    Token { from: 0, to: 0, kind: price.kind, text: "", cost: price.amount }
  })
}

// The chart has an empty rule for each supply, after the grammar's own. Here those become leaves.
pub fn mending_of(
  rules: [Rule],
  list: PriceList,
  lattice: Lattice,
  leaf_tokens: [Token],
  derivations: Derivations,
  root: DerivationId,
  path: [Int],
) -> Mending {
  visits = visits_of(derivations, root).map(visit => match visit {
    :rule(index) if index >= rules.size => Visit.token(lattice.tokens.size + index - rules.size)
    else => visit
  })

  mended = reading_of(rules, leaf_tokens, visits)
  Mending { path, repairs: repairs_of(list, lattice, mended.path), mended }
}

// Lists the repairs that give these leaves.
fn repairs_of(list: PriceList, lattice: Lattice, leaves: [Int]) -> List<Repair> {
  var repairs = List<Repair>(), position = lattice.start
  for leaf in leaves {
    if leaf >= lattice.tokens.size {
      price = list.supplies[leaf - lattice.tokens.size]
      repairs.push(Repair { fix: :supply(price.kind, position), price: price.amount })
      continue
    }

    position = lattice.tokens[leaf].to
  }

  repairs
}

pub fn repaired_reading_of(mending: Mending, token_count: Int, cost: Int) -> RepairedReading {
  Mending { path, repairs, mended } = mending
  var kept_before: List<Int> = [0]
  for at, leaf in mended.path {
    kept_before.push(kept_before[at] + if leaf < token_count { 1 } else { 0 })
  }

  tree = mended.tree.map(node => {
    source: RepairedSource = match node.source {
      :leaf(leaf) if leaf < token_count => :kept(leaf)
      :leaf(_) => :supplied
      :branch(rule, children) => :branch(rule, children)
    }

    (first, end) = (kept_before[node.first], kept_before[node.end])
    RepairedNode { symbol: node.symbol, first, end, cost: node.cost, source }
  })

  RepairedReading { cost, path, repairs, tree }
}
