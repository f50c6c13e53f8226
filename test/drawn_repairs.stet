// Draws lists within lists, and long inputs for them with a mark too many or too few. Work that
// grew with the square of the length would go far past the limits.

import random
import uncertain { Grammar, Lattice, Price, Prices, Repairer, Rule, Token }
import ./support/checks { Limits, check, timed }
import ./support/samples { guess, row }

const limits = Limits { time: 5s }

// How one level's list is written. `mark` stands for the level's own kind.
table Style | first: Str       | more: Str {
  separated | "item"           | "list mark item"
  ended     | "item mark"      | "list item mark"
  led       | "word item mark" | "list word item mark"
  rightward | "item mark"      | "item mark list"
}

// Level 0 is the outermost list, and the items of the innermost are words.
type Nest { styles: List<Style> }

fn Nest.symbol(self, level: Int, name: Str) -> Text {
  match name {
    "word" => "word"
    "item" => if level + 1 < @styles.size { "list{level + 1}" } else { "word" }
    else => "{name}{level}"
  }
}

fn Nest.draw_rules(self, edit rng: random.Rng) -> List<Rule> {
  var rules = List<Rule>()
  for level, style in @styles {
    for text in [style.first, style.more] {
      body = text.words().map(name => @symbol(level, name))
      rules.push(Rule { head: "list{level}", body, cost: rng.below(5) })
    }
  }

  rules
}

// The kinds of a faultless input, whose lists at each level have this many items.
fn Nest.kinds(self, sizes: [Int]) -> List<Text> {
  var item: List<Text> = ["word"]
  for level, style in reverse @styles {
    text = "{style.first} " + "{style.more} ".repeat(sizes[level] - 1)
    item = text.words()
      .filter(name => name != "list")
      .flat_map(name => if name == "item" { item } else { [@symbol(level, name)] })
  }

  item
}

// Each mark is one token, and three have a second guess, which may cost more than a repair.
fn draw_lattice(edit rng: random.Rng, kinds: [Text]) -> Lattice {
  var seconds = List<Token>()
  for dearest in [2, 200, 20_000] {
    at = rng.below(kinds.size)
    seconds.push(guess(at, kinds[at], "{dearest}", rng.below(dearest)))
  }

  row(kinds, seconds, cost: 0)
}

fn run(seed: Int) {
  var rng = random.new(seed)
  depth = 2 + rng.below(2)
  nest = Nest {
    styles: List.filled_by(depth, level => Style.all[rng.below(if level == 0 { 4 } else { 3 })]),
  }

  long_level = rng.below(depth)
  var kinds = nest.kinds(List.filled_by(depth, level => if level == long_level {
    2000
  } else {
    1 + rng.below(2)
  }))

  // The outer lists' marks have prices. Either one is added somewhere, or the last token is lost.
  priced = List.filled_by(depth - 1, level => Price("mark{level}", [0, 3, 7000][rng.below(3)]))
  is_stray = seed % 2 == 0
  prices = if is_stray {
    Prices { skips: priced }
  } else {
    Prices { supplies: priced + [Price(kinds[kinds.size - 1], 7000)] }
  }

  if is_stray { kinds.insert(rng.below(kinds.size), "mark0") } else { _ = kinds.pop() }

  repairer = Repairer(Grammar("list0", nest.draw_rules(edit rng)), prices)
  (lattice, count) = (draw_lattice(edit rng, kinds), 1 + rng.below(5))
  name = "seed {seed}"
  (found, _) = timed(name, limits, () => repairer.parse(lattice, count))
  check(name, found.readings.size == count)
}

fn main() {
  for seed in 0..40 { run(seed) }
}
