// The rules that have one symbol in their body, each of which promotes that symbol to its head. A
// sketch keeps these out of its network. So a phrase of one token crosses the network in one move,
// and a lexicon adds no nodes to it.

import ./network { Line }

part proofs/promotions

pub data Promotion { head: Int, cost: i128 }

pub type Promotions { by_symbol: List<List<Promotion>> = [] }

// The least that it costs for one leaf to stand for each symbol that it can.
pub type SymbolCosts = Map<Int, i128>

pub fn Promotions.new(lines: [Line]) -> Promotions {
  claim every line in lines { result.has_line(line) }

  var promotions = Promotions {}
  for line in lines {
    [symbol] = line.body else continue
    promotions.add(symbol, Promotion { head: line.head, cost: line.cost })
  }

  promotions
}

fn Promotions.add(edit self, symbol: Int, promotion: Promotion) {
  claim @has(symbol, promotion) and @extends(old self)

  if symbol >= @by_symbol.size { @by_symbol.grow_to(symbol + 1, []) }
  @by_symbol[symbol].push(promotion)
}

fn Promotions.from(self, symbol: Int) -> [Promotion] {
  claim every promotion: Promotion { @has(symbol, promotion) == result.has(promotion) }

  @by_symbol.get(symbol) else []
}

// Returns these symbols, and all that they can be promoted to.
pub fn Promotions.reach(self, symbols: [Int]) -> Set<Int> {
  claim every symbol in symbols { result.has(symbol) }
  claim every symbol in result { @has_heads(result, symbol) }

  var reached = Set.of(symbols), due = reached.keys()
  while due.pop() is some(symbol) {
    invariant every each in symbols { reached.has(each) }
    invariant every each in reached { due.has(each) or @has_heads(reached, each) }

    onward = @from(symbol)
    for at, promotion in onward {
      invariant every each in symbols { reached.has(each) }
      invariant every each in reached {
        each == symbol or due.has(each) or @has_heads(reached, each)
      }

      invariant every done in onward[..at] { reached.has(done.head) }

      if reached.add(promotion.head) { due.push(promotion.head) }
    }
  }

  reached
}

// Makes promotions until none lowers a cost. None costs less than nothing, so this ends.
pub fn Promotions.apply(self, edit costs: SymbolCosts) {
  claim @are_applied(costs) and are_no_dearer(costs, old costs)

  var due = costs.keys(), next = 0
  while next < due.size {
    // Only a symbol that's due can have a promotion that lowers a cost.
    invariant every each: Int { due[next..].has(each) or @are_applied_to(costs, each) }

    symbol = due[next]
    next += 1
    (cost, onward) = (costs[symbol], @from(symbol))
    for at, promotion in onward {
      invariant every each: Int {
        each == symbol or due[next..].has(each) or @are_applied_to(costs, each)
      }

      invariant due[next..].has(symbol) or costs.get(symbol) == cost
      invariant every done in onward[..at] { costs_at_most(costs, done.head, cost + done.cost) }

      if lower_cost(edit costs, promotion.head, cost + promotion.cost) { due.push(promotion.head) }
    }
  }
}

// Returns whether the cost is the symbol's lowest yet.
pub fn lower_cost(edit costs: SymbolCosts, symbol: Int, cost: i128) -> Bool {
  claim costs_at_most(costs, symbol, cost) and are_no_dearer(costs, old costs)
  claim every other: Int {
    (result and other == symbol) or costs.get(other) == (old costs).get(other)
  }

  if costs.get(symbol) is some(lowest) and lowest <= cost { return false }
  costs[symbol] = cost
  true
}
