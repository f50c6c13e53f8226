// Compares the parser with a slow model that lists every path, and parses each one alone.

import random
import uncertain { CostOverflow, Disagreement, Grammar, GrammarError, Lattice, Parse, Rule, Token }

fn same_guess(a: Token, b: Token) -> Bool { Token { ..a, cost: 0 } == Token { ..b, cost: 0 } }

pub fn paths_from(lattice: Lattice, position: Int) -> List<List<Int>> {
  if position == lattice.end { return [[]] }

  var paths = List<List<Int>>()
  for index, token in lattice.tokens {
    if token.from != position { continue }
    var is_repeat = false
    for other_index, other in lattice.tokens {
      if same_guess(token, other) and (other.cost, other_index) < (token.cost, index) {
        is_repeat = true
      }
    }

    if is_repeat { continue }
    for rest in paths_from(lattice, token.to) { paths.push([index] + rest) }
  }

  paths
}

// The lowest known cost of each symbol over each stretch of a path.
type Known = Map<(Text, Int, Int), Int>

fn body_cost(known: Known, body: [Text], first: Int, end: Int) -> Int? {
  if body.is_empty() {
    return if first == end { 0 } else { none }
  }

  var costs = List<Int>()
  for cut in first..=end {
    before = known.get((body[0], first, cut)) else continue
    after = body_cost(known, body[1..], cut, end) else continue
    costs.push(before + after)
  }

  costs.min()
}

// Applies every rule to every stretch until nothing gets cheaper, or returns none if that goes on
// for far longer than these small grammars could need.
fn settle(rules: [Rule], tokens: [Token]) -> Known? {
  var known = Known()
  for at, token in tokens { known[(token.kind, at, at + 1)] = token.cost }
  for _ in 0..25 {
    var has_changed = false
    for first in reverse 0..tokens.size + 1 {
      for end in first..=tokens.size {
        for rule in rules {
          cost = rule.cost + (body_cost(known, rule.body, first, end) else continue)
          if known.get((rule.head, first, end)) is some(lowest) and lowest <= cost { continue }
          if cost < -1_000_000 { return none }
          known[(rule.head, first, end)] = cost
          has_changed = true
        }
      }
    }

    if not has_changed { return known }
  }

  none
}

pub fn path_cost(rules: [Rule], tokens: [Token]) -> Int? {
  known = settle(rules, tokens) else panic("a grammar with no negative loop settles")
  known.get(("s", 0, tokens.size))
}

// A loop uses no tokens of its own, so one token of each head's kind is enough to set it going.
pub fn has_negative_loop(rules: [Rule]) -> Bool {
  rules.any(rule => settle(rules, [Token { from: 0, to: 1, kind: rule.head, text: "" }]) is none)
}

// Says whether rules can turn a symbol into a cheaper one of itself, with no other token.
pub fn is_on_negative_loop(rules: [Rule], symbol: Str) -> Bool {
  var known = Known()
  known[(symbol, 0, 1)] = 0
  for _ in 0..25 {
    for (first, end) in [(0, 0), (1, 1), (0, 1)] {
      for rule in rules {
        cost = rule.cost + (body_cost(known, rule.body, first, end) else continue)
        edit lowest = known.get_or_insert((rule.head, first, end), cost)
        lowest = max(min(lowest, cost), -1_000_000)
      }
    }
  }

  known[(symbol, 0, 1)] < 0
}

fn refusal_of(rules: [Rule]) -> GrammarError? {
  _ = Grammar("s", rules) catch refusal { return refusal }
  none
}

// Every grammatical path with its cost, best first.
pub fn all_readings(rules: [Rule], lattice: Lattice) -> List<(Int, List<Int>)> {
  paths_from(lattice, lattice.start)
    .filter_map(path => (try path_cost(rules, path.map(token => lattice.tokens[token])), path))
    .sorted()
}

pub fn expect_right_disagreements(lattice: Lattice, found: Parse) {
  expect_right_places(lattice, found.readings.map(reading => reading.path), found.disagreements)
}

pub fn expect_right_places(lattice: Lattice, paths: [List<Int>], places: [Disagreement]) {
  // The places cover exactly the tokens that some reading lacks.
  for path in paths {
    for index in path {
      token = lattice.tokens[index]
      covering = places.count(place => place.from <= token.from and token.to <= place.to)
      expect covering == if paths.all(other => other.has(index)) { 0 } else { 1 }
    }
  }

  expect places.map(place => place.from).is_sorted()
  for place in places {
    // No place could be cut in two.
    for position in place.from + 1..place.to {
      expect not paths.all(path => path.any(token => lattice.tokens[token].to == position))
    }

    crossings =
      paths.map(path => path.filter(token => place.from <= lattice.tokens[token].from < place.to))
    expect place.choices.size >= 2
    expect place.choices.map(choice => choice.path) == Set.of(crossings).keys()
    for choice in place.choices {
      expect lattice.tokens[choice.path[0]].from == place.from
      expect lattice.tokens[choice.path[choice.path.size - 1]].to == place.to
      ranks = List.filled_by(paths.size, rank => rank)
      expect choice.readings == ranks.filter(rank => crossings[rank] == choice.path)
    }
  }
}

// There are few names and costs, so that loops, ambiguity, repeats and ties are all common.
const heads: List<Text> = ["s", "t", "u"]
const symbols: List<Text> = ["s", "s", "t", "t", "u", "a", "a", "b"]
const kinds: List<Text> = ["a", "a", "a", "a", "b", "b", "b", "u", "c"]

fn pick(edit rng: random.Rng, names: [Text]) -> Text { names[rng.below(names.size)] }

pub fn random_rules(edit rng: random.Rng) -> List<Rule> {
  // Without these, few grammars would match anything.
  var rules = List<Rule>()
  for head in heads { rules.push(Rule(head, pick(edit rng, kinds), rng.below(4))) }

  for _ in 0..3 + rng.below(8) {
    head = pick(edit rng, heads)
    size = [0, 1, 1, 1, 2, 2, 2, 2, 3, 4][rng.below(10)]
    body = List.filled_by(size, _ => pick(edit rng, symbols))
    rules.push(Rule { head, body, cost: rng.below(5) - 1 })
  }

  rng.shuffle(edit rules)
  rules
}

fn random_lattice(edit rng: random.Rng) -> Lattice {
  size = rng.below(6)
  lattice_of_size(edit rng, size)
}

pub fn lattice_of_size(edit rng: random.Rng, size: Int) -> Lattice {
  var tokens = List<Token>()
  for at in -1..size {
    for _ in 0..2 + rng.below(3) {
      to = at + [1, 1, 1, 2, 3][rng.below(5)]
      (kind, text) = (pick(edit rng, kinds), "{rng.below(2)}")
      tokens.push(Token { from: at * 10, to: to * 10, kind, text, cost: rng.below(5) - 1 })
    }
  }

  rng.shuffle(edit tokens)
  Lattice { start: 0, end: size * 10, tokens }
}

// Returns how many readings the seed's grammar and lattice have.
fn compare_with_model(seed: Int) -> Int {
  var rng = random.new(seed)
  (rules, lattice) = (random_rules(edit rng), random_lattice(edit rng))
  if has_negative_loop(rules) {
    expect refusal_of(rules) is some(:negative_loop(symbol)) and is_on_negative_loop(rules, symbol)
    return 0
  }

  grammar = Grammar("s", rules)
  expected = all_readings(rules, lattice)
  for count in [0, 1, 2, 3, 7, 1000] {
    found = grammar.parse(lattice, count)
    expect found.readings.map(reading => (reading.cost, reading.path))
      == expected.first_items(count)
    expect_right_disagreements(lattice, found)
  }

  expected.size
}

test "the readings are the model's best" (seed: Int) { _ = compare_with_model(seed) }

test "the readings are the model's best, on worlds of which many have more than are asked for" {
  set_time_limit(120s)
  sizes = List.filled_by(4000, seed => compare_with_model(seed))
  expect sizes.count(size => size > 3) > 300
}

// Multiplying every cost changes no choice, so it's known just which costs will overflow. Returns
// how many of the calls were refused for that.
fn compare_near_overflow(seed: Int) -> Int {
  var rng = random.new(seed)
  (rules, lattice) = (random_rules(edit rng), random_lattice(edit rng))
  if has_negative_loop(rules) { return 0 }

  scale = Int.max_value() / [3, 4, 6, 12][rng.below(4)]
  dear_rules = rules.map(rule => Rule { ..rule, cost: rule.cost * scale })
  empty_costs = settle(rules, []) else panic("a grammar with no negative loop settles")
  if empty_costs.any((_, cost) => cost.checked_mul(scale) is none) {
    expect refusal_of(dear_rules) is some(:empty_cost_overflow(symbol))
      and empty_costs[(symbol, 0, 0)].checked_mul(scale) is none
    return 1
  }

  tokens = lattice.tokens.map(token => Token { ..token, cost: token.cost * scale })
  var refusals = 0
  for count in [0, 1, 3] {
    plain = Grammar("s", rules).parse(lattice, count).readings
    if plain.any(reading => reading.tree.any(node => node.cost.checked_mul(scale) is none)) {
      expect Grammar("s", dear_rules)
        .parse(Lattice { ..lattice, tokens }, count) fails CostOverflow {}
      refusals += 1
      continue
    }

    dear = Grammar("s", dear_rules).parse(Lattice { ..lattice, tokens }, count).readings
    expect dear.map(reading => (reading.cost, reading.path))
      == plain.map(reading => (reading.cost * scale, reading.path))
  }

  refusals
}

test "a cost is refused just when it overflows" (seed: Int) { _ = compare_near_overflow(seed) }

test "a cost is refused just when it overflows, on worlds of which many do" {
  set_time_limit(120s)
  refusals = List.filled_by(4000, seed => compare_near_overflow(seed))
  expect 200 < refusals.count(count => count > 0) < 2000
}

// Every head can be empty, and is made from earlier ones, so there's no loop.
fn layered_rules(edit rng: random.Rng) -> List<Rule> {
  layers: List<Text> = ["x", "w", "v", "u", "t", "s"]
  var rules = List<Rule>()
  for at, head in layers {
    for _ in 0..1 + rng.below(2) {
      size = if at == 0 { 0 } else { rng.below(4) }
      body = List.filled_by(size, _ => pick(edit rng, layers[..at]))
      rules.push(Rule { head, body, cost: rng.below(6) - 2 })
    }
  }

  rng.shuffle(edit rules)
  rules
}

test "a refusal names an empty symbol that overflows, even if bonuses make up for others" {
  set_time_limit(120s)
  scale = Int.max_value() / 3
  for seed in 0..10_000 {
    var rng = random.new(seed)
    rules = layered_rules(edit rng)
    costs = settle(rules, []) else panic("a grammar with no loop settles")
    refusal = refusal_of(rules.map(rule => Rule { ..rule, cost: rule.cost * scale }))
    if costs.all((_, cost) => cost.checked_mul(scale) is not none) {
      expect refusal is none
    } else {
      expect refusal is some(:empty_cost_overflow(symbol))
        and costs[(symbol, 0, 0)].checked_mul(scale) is none
    }
  }
}
