// What it means for the graph in src/quick/network.stet to have a rule.

part of network

pub spec fn Network.has_move(self, move: Move) -> Bool { @moves.has(move.from, move) }

pub spec fn Network.has_gates(self, head: Int, gates: Gates) -> Bool {
  opaque

  any at in 0..@gates.size {
    @gates.key_at(at).head == head and @gates.value_at(at) == gates
  }
}

// A leaf can make this move. A longer phrase can go into a copy of its head's rules, and back out.
pub spec fn Network.has_use(self, symbol: Int, across: Move) -> Bool {
  opaque

  not across.is_repair
    and @uses.has(symbol, across)
    and (not @heads.has(symbol)
      or any gates: Gates { @has_gates(symbol, gates) and @has_links(across, gates) })
}

pub spec fn Network.has_links(self, across: Move, gates: Gates) -> Bool {
  @has_calls(across, gates, :neither, :neither)
    or @has_calls(across, gates, :enters(across.to), :returns)
}

pub spec fn Network.has_calls(self, across: Move, gates: Gates, into: Call, out: Call) -> Bool {
  @has_move(Move { ..across, to: gates.entry, call: into })
    and @has_move(Move { from: gates.exit, to: across.to, call: out })
}

// A move across each symbol of a rule's body.
pub spec data Passage { moves: List<Move> }

pub spec fn Passage.cost(self) -> Int { @moves.sum(move => move.cost) }

// The node that a passage has reached after `count` moves.
pub spec fn Passage.node(self, from: Int, count: Int) -> Int { @moves.get(count - 1)?.to else from }

// The passage leads from one node to the other, across a use of each symbol in turn.
pub spec fn Network.is_passage(self, passage: Passage, from: Int, body: [Int], to: Int) -> Bool {
  passage.moves.size == body.size
    and passage.node(from, body.size) == to
    and every at, move in passage.moves {
      move.from == passage.node(from, at) and @has_use(body[at], move)
    }
}

pub spec fn Network.has_line(self, gates: Gates, body: [Int], cost: Int) -> Bool {
  opaque

  (any passage: Passage {
    @is_passage(passage, gates.entry, body, gates.exit) and passage.cost() <= cost
  }) or (body.size == 0 and @moves.has_step(gates.entry, gates.exit, cost))
}

pub spec fn Network.has_start(self, start: Int) -> Bool {
  @has_use(start, Move { from: 0, to: @last })
}

spec fn Network.has_copy(self, at: Int, lines: Map<Int, List<Line>>) -> Bool {
  0 <= at < @gates.size
    and lines.get(@gates.key_at(at).head) is some(own)
    and every line in own { @has_line(@gates.value_at(at), line.body, line.cost) }
}

pub spec fn Network.is_for(self, start: Int, lines: Map<Int, List<Line>>) -> Bool {
  @has_start(start)
    and (every head: Int { @heads.has(head) == lines.has(head) })
    and every head, own in lines {
      every line in own { @has_rule(head, line.body, line.cost) }
    }
}

pub spec fn Network.has_rule(self, head: Int, body: [Int], cost: Int) -> Bool {
  @heads.has(head) and every gates: Gates {
    if @has_gates(head, gates) { @has_line(gates, body, cost) }
  }
}

pub spec fn Network.is_single(self) -> Bool {
  @last == 0 and @has_start(only_symbol) and @heads.has(only_symbol) and every gates: Gates {
    if @has_gates(only_symbol, gates) { gates == Gates { entry: 0, exit: 0 } }
  }
}

pub spec fn Network.extends(self, earlier: Network) -> Bool {
  @last == earlier.last
    and identical(@heads, earlier.heads)
    and @uses.extends(earlier.uses)
    and @moves.extends(earlier.moves)
    and earlier.gates.size <= @gates.size
    and every at in 0..earlier.gates.size {
      @gates.key_at(at) == earlier.gates.key_at(at)
        and @gates.value_at(at) == earlier.gates.value_at(at)
    }
}

// Nothing has been lost.
spec fn Network.keeps(self, earlier: Network) -> Bool {
  @extends(earlier) and every symbol: Int {
    every across: Move {
      if earlier.has_use(symbol, across) { @has_use(symbol, across) }
    }
  }
}

proof fn keeps_uses(network: Network, earlier: Network) {
  require network.extends(earlier)
  claim network.keeps(earlier)
}

spec data Body { symbols: List<Int>, cost: Int }

pub proof fn keeps_lines(network: Network, earlier: Network) {
  require network.extends(earlier)
  claim every start: Int {
    if earlier.has_start(start) { network.has_start(start) }
  }

  claim every gates: Gates {
    every body: Body {
      if earlier.has_line(gates, body.symbols, body.cost) {
        network.has_line(gates, body.symbols, body.cost)
      }
    }
  }

  keeps_uses(network, earlier)
}

pub proof fn single_has_rule(network: Network, body: [Int], cost: Int) {
  require network.is_single(), cost >= 0, every symbol in body { symbol == only_symbol }
  claim network.has_rule(only_symbol, body, cost)

  passage = Passage { moves: body.map(_ => Move { from: 0, to: 0 }) }
  prove network.is_passage(passage, 0, body, 0) and passage.cost() == 0
}

pub spec fn Network.has_more_moves(self, earlier: Network) -> Bool {
  @moves.extends(earlier.moves) and identical(self, Network { ..earlier, moves: @moves })
}
