// Reads a handwritten sum that a recognizer was unsure of, and works out each reading's value.

import uncertain { Grammar, Lattice, Reading, Rule, Token }

fn arithmetic() -> Grammar {
  Grammar("sum", [
    Rule("sum", "number"),
    Rule("sum", "sum plus number", cost: 1),
    Rule("number", "digit"),
    Rule("number", "number digit", cost: 2),
  ])
}

// The writer meant "12+13". The recognizer's favorite guesses spell "lZ+B".
fn handwriting() -> Lattice {
  tokens: List<Token> = [
    Token { from: 0, to: 1, kind: "letter", text: "l", cost: 1 },
    Token { from: 0, to: 1, kind: "digit", text: "1", cost: 2 },
    Token { from: 0, to: 1, kind: "digit", text: "7", cost: 6 },
    Token { from: 1, to: 2, kind: "letter", text: "Z", cost: 2 },
    Token { from: 1, to: 2, kind: "digit", text: "2", cost: 3 },
    Token { from: 2, to: 3, kind: "plus", text: "+", cost: 1 },
    // The last two marks are so close that they may be one symbol.
    Token { from: 3, to: 5, kind: "letter", text: "B", cost: 3 },
    Token { from: 3, to: 5, kind: "digit", text: "8", cost: 9 },
    Token { from: 3, to: 4, kind: "digit", text: "1", cost: 2 },
    Token { from: 4, to: 5, kind: "digit", text: "3", cost: 2 },
  ]

  Lattice { start: 0, end: 5, tokens }
}

// Children come before their parents, so one pass gives every node a value.
fn value_of(lattice: Lattice, reading: Reading) -> Int {
  var values = List<Int>()
  for node in reading.tree {
    values.push(match node.source {
      :leaf(_) if node.symbol == "plus" => 0
      :leaf(token) => lattice.tokens[token].text.to_int() else panic("a digit is a number")
      :branch(_, [number, digit]) => 10 * values[number] + values[digit]
      :branch(_, children) => children.sum(child => values[child])
    })
  }

  values[values.size - 1]
}

fn main() {
  lattice = handwriting()
  found = arithmetic().parse(lattice, 3)
  for rank, reading in found.readings {
    text = lattice.text(reading.path, "")
    Console.print("#{rank} costs {reading.cost}: {text} = {value_of(lattice, reading)}")
    Console.print("   {reading.tree_text(lattice)}")
  }

  for place in found.disagreements {
    choices = place.choices.map(choice => "{lattice.text(choice.path, "")} in {choice.readings}")
    Console.print("From {place.from} to {place.to}: {choices.join(", or ")}")
  }
}
