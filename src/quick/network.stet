// Lays rules out as a graph, with a node between each two symbols of a body. Each use of a head
// gets its own copy of the head's rules, unless they nest. Then the uses share a copy, and only a
// spot's returns can say which of them a phrase came from.

import graph { Graph }
import ./moves { Call, Move, Moves }

part proofs/network

// A rule whose symbols are numbered.
pub data Line { head: Int, body: List<Int>, cost: i128 }

// One copy of a head's rules. Heads that nest in each other are copied together, as a `group`.
data Replica { head: Int, group: Int }

// The nodes where a copy's phrases start and end.
pub data Gates { entry: Int, exit: Int }

// A reading runs from node 0 to `last`.
pub type Network {
  pub readonly last: Int,
  // The heads whose rules are laid out.
  pub readonly heads: Set<Int>,
  // For each symbol, a move across each place where it's used.
  pub readonly uses: Moves = Moves(),
  // The moves that take no token.
  pub readonly moves: Moves = Moves(),
  gates: Map<Replica, Gates> = Map(),
  node_count: Int,
}

// Following a graph takes time in step with its size at every position. So past the first size,
// all the uses of a head share a copy, and past the second there's no graph.
const most_with_copies = 500
const most_nodes = 5000

// `lines` has the rules of each head that's to be laid out.
pub fn network_of(start: Int, lines: Map<Int, List<Line>>, symbol_count: Size) -> Network? {
  claim if result is some(network) { network.is_for(start, lines) }

  nests = cycles_of(lines, symbol_count, body => copy body)
  lefts = cycles_of(lines, symbol_count, body => copy body.first_items(1))
  lay_out(start, lines, Cycles { nests, lefts }, most_with_copies) else lay_out(
    start,
    lines,
    Cycles { nests: List.filled(symbol_count, u32(0)), lefts },
    most_nodes,
  )
}

// Symbols are copied together if they have the same number in `nests`. They have the same in
// `lefts` if each can begin with the other.
data Cycles { nests: List<u32>, lefts: List<u32> }

fn cycles_of(
  lines: Map<Int, List<Line>>,
  symbol_count: Size,
  symbols_of: fn([Int]) -> List<Int>,
) -> List<u32> {
  cycles = Graph
    .filled_by(symbol_count, (edit used, head) => {
      for line in lines.get(head) else [] { used.add_all(symbols_of(line.body)) }
    })
    .strongly_connected_components()

  List.filled_by(symbol_count, symbol => cycles.root_of(symbol))
}

fn lay_out(start: Int, lines: Map<Int, List<Line>>, cycles: Cycles, most: Int) -> Network? {
  claim if result is some(network) { network.is_for(start, lines) }

  var network = Network { last: 1, heads: Set.of(lines.keys()), node_count: 2 }, next = 0
  network.add_use(Replica { head: start, group: 0 }, Move { from: 0, to: 1 })
  while next < network.gates.size {
    invariant 0 <= next <= network.gates.size and network.has_start(start)
    invariant every head: Int { network.heads.has(head) == lines.has(head) }
    invariant every done in 0..next { network.has_copy(done, lines) }

    spec before = network
    (own, gates) = (copy network.gates.key_at(next), copy network.gates.value_at(next))
    for at, line in lines[own.head] {
      invariant every done in lines[own.head][..at] {
        network.has_line(gates, done.body, done.cost)
      }

      spec was = network
      network.add_line(line, own.group, gates, cycles)
      proof keeps_lines(network, was)
      if network.node_count > most { return none }
    }

    proof keeps_lines(network, before)
    next += 1
  }

  network
}

pub const only_symbol = 0

// One node, where `only_symbol` may come any number of times.
pub fn Network.single() -> Network {
  claim result.is_single()

  var network = Network { last: 0, heads: Set.of([only_symbol]), node_count: 1 }
  only = Replica { head: only_symbol, group: 0 }
  network.gates[only] = Gates { entry: 0, exit: 0 }
  network.add_use(only, Move { from: 0, to: 0 })
  network
}

// A rule's cost is charged at its second symbol, if it has one. Rules often share their first, and
// a phrase could start as the cheapest of them and go on as another.
fn Network.add_line(edit self, line: Line, group: Int, gates: Gates, cycles: Cycles) {
  claim @extends(old self) and @has_line(gates, line.body, line.cost)

  Line { head, body, cost } = line
  if body.is_empty() {
    return @add_move(Move { from: gates.entry, to: gates.exit, cost })
  }

  charged = min(1, body.size - 1)
  var from = gates.entry
  spec var passage = Passage { moves: [] }
  for at, symbol in body {
    invariant @extends(old self) and @is_passage(passage, gates.entry, body[..at], from)
    invariant passage.cost() == if at > charged { cost } else { 0 }
    invariant at < body.size or from == gates.exit

    spec was = self
    to = if at == body.size - 1 { gates.exit } else { @add_node() }
    used = Replica {
      head: symbol,
      group: if cycles.nests[symbol] == cycles.nests[head] { group } else { @gates.size },
    }

    across = Move { from, to, cost: if at == charged { cost } else { 0 } }

    // A list may recur any number of times at either end, and goes on in the same way after each.
    recurs = (at == 0 and cycles.lefts[symbol] == cycles.lefts[head])
      or (at == body.size - 1 and symbol == head)
    @add_use(used, across, is_call: not recurs)
    proof keeps_uses(self, was)
    spec passage = Passage { moves: passage.moves + [across] }
    from = to
  }
}

fn Network.add_use(edit self, used: Replica, across: Move, is_call: Bool = false) {
  proved require not across.is_repair
  claim @extends(old self) and @has_use(used.head, across)

  @uses.add(used.head, across)
  if not @heads.has(used.head) { return }

  if not @gates.has(used) {
    entry = @add_node()
    exit = @add_node()
    @gates[used] = Gates { entry, exit }
  }

  Gates { entry, exit } = @gates[used]
  @add_move(Move { ..across, to: entry, call: if is_call { :enters(across.to) } else { :neither } })
  @add_move(Move { from: exit, to: across.to, call: if is_call { :returns } else { :neither } })
}

pub fn Network.add_move(edit self, move: Move) {
  claim @has_more_moves(old self) and @has_move(move)

  @moves.add(move.from, move)
}

fn Network.add_node(edit self) -> Int {
  claim @extends(old self)

  @node_count += 1
  @node_count - 1
}
