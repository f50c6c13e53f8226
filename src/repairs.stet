// A reading that may have repairs, as the caller gets it. It has types of its own, since another
// field in Reading or case in Source would break the programs that match on those.

import ./derivations { Derivations }
import ./outline { Outline }
import ./prices { PriceList, Prices }
import ./promises { has_exact_nodes }
import ./proofs/mendings { skip_costs }
import ./readings { Reading, Visit, reading_of, visits_of }
import ./repair_promises {
  end_of_path, gives, is_priced, is_unrepaired, kept_among, runs_over, shows, total_cost,
}
import ./rules { Rule }
import ./search { Candidate, Found }
import ./tokens { Lattice, Token }

// `path` has the skipped tokens as well as the kept ones. `repairs` are in order, and between two
// kept tokens the supplies come before the skips. `tree` lists each node after its children.
pub data RepairedReading {
  cost: Int,
  path: List<Int>,
  repairs: List<Repair>,
  tree: List<RepairedNode>,
}

pub data Repair { fix: Fix, price: Int }

// A skip has the index of its token in the lattice. A supply has its kind and its position, which
// is the end of the kept token before it, or else the lattice's start.
pub type Fix = skip(Int) | supply(Text, Int)

// `path[first..end]` runs from the node's first kept token to its last, and is empty if it has
// none. Its cost is that of the rules, kept tokens and supplies under it, and nothing for skips.
pub data RepairedNode { symbol: Text, first: Int, end: Int, cost: Int, source: RepairedSource }

// A leaf is either a kept token, with its index in the lattice, or a supply of the node's symbol. A
// branch is as in Source.
pub type RepairedSource = kept(Int) | supplied | branch(Int, List<Int>)

// Writes the tree for people to read, as in "[sum [term 1] + [term <digit>]]".
pub fn RepairedReading.tree_text(self, lattice: Lattice) -> Text {
  var outline = Outline(@tree.size - 1)
  while outline.next_node() is some(at) {
    match @tree[at].source {
      :kept(token) => outline.add_leaf(lattice.tokens[token].text)
      :supplied => outline.add_leaf("<{@tree[at].symbol}>")
      :branch(_, children) => outline.add_branch(@tree[at].symbol, children)
    }
  }

  outline.text
}

pub fn unrepaired(reading: Reading) -> RepairedReading {
  claim is_unrepaired(result, reading)

  tree = reading.tree.map(node => {
    source: RepairedSource = match node.source {
      :leaf(token) => :kept(token)
      :branch(rule, children) => :branch(rule, children)
    }

    RepairedNode { symbol: node.symbol, first: node.first, end: node.end, cost: node.cost, source }
  })

  RepairedReading { cost: reading.cost, path: reading.path, repairs: [], tree }
}

// A path, some repairs, and a plain reading of what they turn it into. That reading's `tokens` are
// the lattice's, followed by some that stand for supplies.
pub data Mending {
  path: List<Int>,
  repairs: List<Repair>,
  mended: Reading,
  tokens: ProofOnly<List<Token>>,
}

// Works out the repairs for the paths of one lattice. `leaf_tokens` has the lattice's tokens, and
// then one for each supply in the price list.
pub type Mender {
  pub readonly rules: [Rule],
  pub readonly list: read PriceList,
  pub readonly lattice: read Lattice,
  pub readonly leaf_tokens: List<Token>,
}
  claim @lattice.tokens.is_prefix_of(@leaf_tokens)
    and @leaf_tokens.size == @lattice.tokens.size + @list.supplies.size
  claim every at, price in @list.supplies {
    @leaf_tokens[@lattice.tokens.size + at].kind == price.kind
      and @leaf_tokens[@lattice.tokens.size + at].cost == price.amount
  }

// The mending's repairs are priced, and turn this path into its leaves.
pub spec fn Mender.has_mended(self, path: [Int], mending: Mending) -> Bool {
  mending.path == path
    and mending.tokens == @leaf_tokens
    and gives(@lattice, @leaf_tokens, path, mending.repairs, mending.mended.path, true)
    and @are_priced(mending.repairs)
}

pub spec fn Mender.have_mended(self, ranked: [Candidate], mendings: [Mending]) -> Bool {
  mendings.size == ranked.size and every at, each in ranked { @has_mended(each.path, mendings[at]) }
}

spec fn Mender.are_priced(self, repairs: [Repair]) -> Bool {
  every prices: Prices {
    if @list.is_for(prices) {
      every repair in repairs { is_priced(prices, @lattice, repair) }
    }
  }
}

pub fn Mender.new(rules: [Rule], list: PriceList, lattice: Lattice) -> Mender {
  supplies = list.supplies.map(price => {
    Token { from: 0, to: 0, kind: price.kind, text: "", cost: price.amount }
  })

  Mender { rules, list, lattice, leaf_tokens: lattice.tokens + supplies }
}

// The chart has an empty rule for each supply, after the grammar's own. Here those become leaves.
pub fn Mender.mending_of(self, derivations: Derivations, found: Candidate) -> Mending {
  claim @has_mended(found.path, result)

  visits = visits_of(derivations, found.derivation).map(visit => match visit {
    :rule(index) if index >= @rules.size => Visit.token(@lattice.tokens.size + index - @rules.size)
    else => visit
  })

  mended = reading_of(@rules, @leaf_tokens, visits)
  Mending {
    path: found.path,
    repairs: @repairs_of(found.path, mended.path),
    mended,
    tokens: proof_only(@leaf_tokens),
  }
}

// `mendings` were made from `ranked`. This replaces each whose path a plain search found at the
// same cost.
pub fn Mender.prefer_unrepaired(
  self,
  edit mendings: List<Mending>,
  ranked: [Candidate],
  plain: Found,
) {
  proved require @have_mended(ranked, mendings)
  claim @have_mended(ranked, mendings)

  var ranks = Map<List<Int>, Int>()
  for rank, each in ranked {
    invariant every path, at in ranks { ranked.get(at)?.path == path }

    ranks[each.path] = rank
  }

  for each in plain.best {
    rank = ranks.get(each.path) else continue
    if each.cost == ranked[rank].cost { mendings[rank] = @mending_of(plain.derivations, each) }
  }
}

// Lists the repairs that turn a path into these leaves. Each token is only skipped once a later one
// is known to be kept, which puts it after the supplies.
fn Mender.repairs_of(self, path: [Int], leaves: [Int]) -> List<Repair> {
  claim gives(@lattice, @leaf_tokens, path, result, leaves, true) and @are_priced(result)

  var repairs = List<Repair>(), next = 0, position = @lattice.start
  for at, leaf in leaves {
    invariant 0 <= next <= path.size and position == end_of_path(@lattice, path[..next])
    invariant gives(@lattice, @leaf_tokens, path[..next], repairs, leaves[..at], false)

    if leaf >= @lattice.tokens.size {
      price = @list.supplies[leaf - @lattice.tokens.size]
      repairs.push(Repair { fix: :supply(price.kind, position), price: price.amount })
      continue
    }

    while path[next] != leaf {
      invariant gives(@lattice, @leaf_tokens, path[..next], repairs, leaves[..at], true)

      repairs.push(@skip_of(path[next]))
      next += 1
    }

    next += 1
    position = @lattice.tokens[leaf].to
  }

  for at in next..path.size {
    // The leaves are all accounted for, so the rest of the path is skipped.
    invariant gives(@lattice, @leaf_tokens, path[..at], repairs, leaves, true)

    repairs.push(@skip_of(path[at]))
  }

  repairs
}

fn Mender.skip_of(self, token: Int) -> Repair {
  claim result.fix == :skip(token) and @are_priced([result])

  price = @list.skip_price(@lattice.tokens[token].kind) else panic("a skipped token has a price")
  Repair { fix: :skip(token), price }
}

// What the skipped tokens and their prices add to the cost of a reading's tree.
pub fn skipped_cost(lattice: Lattice, repairs: [Repair]) -> i128 {
  claim result == skip_costs(lattice, repairs)

  var cost = i128(0)
  for repair in repairs {
    if repair.fix is :skip(token) { cost += i128(lattice.tokens[token].cost) + repair.price }
  }

  cost
}

pub fn repaired_reading_of(lattice: Lattice, mending: Mending, cost: Int) -> RepairedReading {
  claim every rules: List<Rule> {
    if has_exact_nodes(rules, mending.tokens, mending.mended)
        and cost == total_cost(rules, lattice, mending) {
      shows(rules, lattice, result, mending)
    }
  }

  Mending { path, repairs, mended, .. } = mending
  places = places_of(lattice, path, mended.path)
  tree = mended.tree.map(node => {
    source: RepairedSource = match node.source {
      :leaf(leaf) if leaf < lattice.tokens.size => :kept(leaf)
      :leaf(_) => :supplied
      :branch(rule, children) => :branch(rule, children)
    }

    (first, end) = places.stretch_of(node.first, node.end)
    RepairedNode { symbol: node.symbol, first, end, cost: node.cost, source }
  })

  RepairedReading { cost, path, repairs, tree }
}

// `in_path` has each kept token's index in the path. `kept_before` has how many tokens are kept
// before each leaf, and last how many are kept in all.
type Places { in_path: List<Int>, kept_before: List<Int> }

spec fn Places.is_for(self, lattice: Lattice, path: [Int], leaves: [Int]) -> Bool {
  kept = kept_among(lattice, leaves)
  @in_path.size == kept.size
    and (every at, place in @in_path {
      path.get(place) == kept[at] and every earlier in 0..at { @in_path[earlier] < place }
    })
    and @kept_before.size == leaves.size + 1
    and every at, count in @kept_before { count == kept_among(lattice, leaves[..at]).size }
}

fn places_of(lattice: Lattice, path: [Int], leaves: [Int]) -> Places {
  claim result.is_for(lattice, path, leaves)

  var places = Places { in_path: [], kept_before: [0] }, next = 0
  for leaf in leaves {
    invariant every place in places.in_path { place < next }

    if leaf < lattice.tokens.size {
      next += path[next..].find(leaf) else panic("a kept token is on the path")
      places.in_path.push(next)
      next += 1
    }

    places.kept_before.push(places.in_path.size)
  }

  places
}

// Turns a range of the leaves into the range of the path from its first kept token to its last.
fn Places.stretch_of(self, first_leaf: Int, end_leaf: Int) -> (Int, Int) {
  claim every lattice: Lattice {
    every path: List<Int> {
      every leaves: List<Int> {
        if @is_for(lattice, path, leaves) and 0 <= first_leaf <= end_leaf <= leaves.size {
          runs_over(path, result.0, result.1, kept_among(lattice, leaves[first_leaf..end_leaf]))
        }
      }
    }
  }

  (first, end) = (@kept_before[first_leaf], @kept_before[end_leaf])
  after_last = if end == 0 { 0 } else { @in_path[end - 1] + 1 }
  (if first == end { after_last } else { @in_path[first] }, after_last)
}
