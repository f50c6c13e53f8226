// Draws long faultless inputs in ordinary grammars, with a random cost on every rule. Each has to
// get the plain answer without a search for repairs, which would take far longer than the limit.

import random
import uncertain { Grammar, Lattice, Price, Prices, Repairer, Rule, Token }
import ./support/checks { Limits, check, timed }
import ./support/samples { guess }

const limits = Limits { time: 5s, megabytes: 100 }

// Later seeds ask for more readings than there are paths.
const clean_seeds = 100

// An input is many of the phrases, with the joint between them. The first rule's head is the start.
data Language { rules: Text, phrases: List<Text>, joint: Text }

const languages: List<Language> = [
  Language {
    rules: """
      sum = product | sum + product | sum - product
      product = power | product * power
      power = term | term ^ power
      term = number | - term | ( sum ) | name | name ( arguments )
      arguments = sum | arguments , sum
      number = digit | number digit
      """,
    phrases: [
      "digit digit",
      "- digit * name",
      "( digit digit + name ^ digit )",
      "name ( digit , name )",
    ],
    joint: "-",
  },
  Language {
    rules: """
      values = value | values , value
      value = string | number | [ ] | [ values ] | < > | < members >
      members = member | members , member
      member = string : value
      number = digit | number digit
      """,
    phrases: ["digit digit", "[ string , digit ]", "< string : [ ] , string : digit digit >"],
    joint: ",",
  },
  Language {
    rules: """
      text = sentence | text sentence
      sentence = thing action stop
      thing = noun | the noun | the adjective noun
      action = verb | verb thing | action with thing
      noun = fish | boats | light
      verb = fish | swim | light
      adjective = light | old
      """,
    phrases: ["fish swim stop", "the old boats fish with light stop", "boats light the fish stop"],
    joint: "",
  },
  Language {
    rules: """
      sum = term | sum + term
      term = digit | name | name ( arguments ) | [ items ] | ( sum ) | ( sum , sum )
      arguments = sum | arguments , sum
      items = sum | items , sum
      """,
    phrases: ["name ( digit , name )", "[ digit , digit + name ]", "( digit )", "( name , digit )"],
    joint: "+",
  },
  Language {
    rules: """
      steps = step | steps step
      step = name ; | name is sum ; | if sum step | if sum step else step | < steps >
      sum = digit | sum + digit
      """,
    phrases: ["name is digit + digit ;", "if digit < name ; >", "if digit name ; else name ;"],
    joint: "",
  },
]

fn Language.draw_rules(self, edit rng: random.Rng) -> List<Rule> {
  var rules = List<Rule>()
  for line in @rules.lines() {
    (head, bodies) = line.cut('=')
    for body in (bodies else "").split('|') { rules.push(Rule(head.trim(), body, rng.below(700))) }
  }

  rules
}

// The recognizer favors one kind, and makes it the top guess for some marks, wherever they stand.
fn Language.draw_lattice(self, edit rng: random.Rng, favorite: Str) -> Lattice {
  text = List.filled_by(300, _ => @phrases[rng.below(@phrases.size)]).join(" {@joint} ")
  marks = text.words().list()
  var tokens = List<Token>()
  for at, kind in marks {
    mark = guess(at, kind, "right", 1000)
    tokens.push(mark)
    if at % 150 == 0 {
      tokens.push(Token { ..mark, text: "second", cost: 1000 + rng.below(1000) })
    }

    if at % 61 == 0 {
      tokens.push(Token { ..mark, kind: favorite, text: "wrong", cost: rng.below(1000) })
    }
  }

  Lattice { start: 0, end: marks.size, tokens }
}

// Leaves at most four paths, or none, and adds guesses that lead nowhere or come from nowhere.
fn with_few_paths(edit rng: random.Rng, lattice: Lattice) -> Lattice {
  (doubts, gap) = (150 * rng.below(3), rng.below(4 * lattice.end))
  var tokens = List<Token>()
  for token in lattice.tokens {
    wide = Token { ..token, from: 3 * token.from, to: 3 * token.to }
    if token.text == "wrong" {
      tokens.extend([Token { ..wide, to: wide.from + 1 }, Token { ..wide, from: wide.to - 1 }])
    } else if token.from != gap and (token.text == "right" or token.from < doubts) {
      tokens.push(wide)
    }
  }

  Lattice { start: 0, end: 3 * lattice.end, tokens }
}

fn run(seed: Int) {
  var rng = random.new(seed)
  language = languages[seed % languages.size]
  rules = language.draw_rules(edit rng)
  symbols = Set.of(rules.flat_map(rule => rule.body))
  kinds = symbols.difference(Set.of(rules.map(rule => rule.head))).keys()
  var lattice = language.draw_lattice(edit rng, kinds[seed / languages.size % kinds.size])
  var count = 1 + rng.below(4)
  if seed >= clean_seeds {
    lattice = with_few_paths(edit rng, lattice)
    count = [5, 100, Int.max_value()][rng.below(3)]
  }

  grammar = Grammar(rules[0].head, rules)
  plain = grammar.parse(lattice, count).readings.map(each => (each.cost, each.path))
  prices = Prices { other_skips: 10_000, supplies: kinds.map(kind => Price(kind, 7000)) }
  repairer = Repairer(grammar, prices)
  name = "seed {seed}"
  (found, _) = timed(name, limits, () => repairer.parse(lattice, count))
  check(name, plain.is_empty() == (lattice.furthest_position() != lattice.end))
  check(name, found.readings.map(each => (each.cost, each.path)) == plain)
}

fn main() {
  for seed in 0..clean_seeds + 30 { run(seed) }
}
