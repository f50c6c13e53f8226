# uncertain

A Stet package that finds the cheapest grammatical readings through a lattice of alternative tokens, such as the competing guesses of a handwriting, scanning or speech recognizer. It returns the best few, with their trees and the places where they disagree, and never lists all the paths to do so.

Add it to your project with `stet add DIR local/uncertain`, where DIR is this folder.

```stet
import local/uncertain { Grammar, Lattice, Rule, Token }

fn main() {
  grammar = Grammar("sum", [Rule("sum", "digit"), Rule("sum", "sum plus digit", cost: 2)])

  // The first mark may be an l, a 1 or a 7, or all three marks may be one 4.
  tokens: List<Token> = [
    Token { from: 0, to: 1, kind: "letter", text: "l", cost: 1 },
    Token { from: 0, to: 1, kind: "digit", text: "1", cost: 2 },
    Token { from: 0, to: 1, kind: "digit", text: "7", cost: 5 },
    Token { from: 1, to: 2, kind: "plus", text: "+", cost: 1 },
    Token { from: 2, to: 3, kind: "digit", text: "2", cost: 1 },
    Token { from: 0, to: 3, kind: "digit", text: "4", cost: 20 },
  ]

  lattice = Lattice { start: 0, end: 3, tokens }
  found = grammar.parse(lattice, 2)
  for reading in found.readings { Console.print("{reading.cost} {reading.tree_text(lattice)}") }
  for place in found.disagreements {
    choices = place.choices.map(choice => lattice.text(choice.path))
    Console.print("{place.from} to {place.to}: {choices.join(" or ")}")
  }
}
```
```text
6 [sum [sum 1] + 2]
9 [sum [sum 7] + 2]
0 to 1: 1 or 7
```

demo/main.stet is a longer program, which also walks each tree to work out its value.

## What goes in
- **A token** is a guess that the input between two positions says `text`. Positions are any whole numbers that rise through the input, such as pixels or milliseconds. A path is unbroken when each token starts exactly where the last one ended.
- **A rule** has a head and a body of symbols. A symbol is matched by a token of that `kind`, or by a rule with that head. Any context-free grammar will do, including one that's ambiguous, left or right recursive, or has loops or empty bodies. For a symbol with a space in its name, write `Rule { head, body: ["a b"] }`.
- **A cost** is a whole number, which may be negative, and lower is better. For a probability p, use something like -1000 × ln p, rounded.

## What comes out
`grammar.parse(lattice, count)` returns:
- **`readings`:** the `count` cheapest, best first. There are fewer if fewer paths fit the grammar, and none if no path does.
  - `path` has the indexes of the reading's tokens in `lattice.tokens`.
  - `tree` is the cheapest tree for that path. It's a list of nodes with children before their parents, so the root is last.
  - Of two readings that cost the same, the first is the one whose token you listed earlier, at the point where their paths part.
- **`disagreements`:** each stretch where those readings take different tokens, from one position that they all pass through to the next. Each of its `choices` has the tokens taken, and the readings that take them.

| Failure | From | When |
|-|-|-|
| `:no_start_rule` | `Grammar` | No rule has the start symbol as its head. |
| `:negative_loop` | `Grammar` | Rules can be repeated without using a token, and get cheaper each time. It names the head of one. |
| `:empty_cost_overflow` | `Grammar` | The lowest cost for a symbol to match nothing doesn't fit in 64 bits. It names that symbol. |
| `:ends_before_start` | `parse` | The lattice's end is before its start. |
| `:not_forward` | `parse` | A token doesn't end after it starts. |
| `CostOverflow` | `parse` | The cost of a reading that would be returned, or of one of its nodes, doesn't fit in 64 bits. |

To get every reading, pass `Int.max_value()`. A negative `count` is the caller's bug, and panics.

## Speed
Time grows about in step with the input only while the guesses leave its structure clear. That's so for the usual grammars of lists and expressions if each mark's `kind` is known, and just its `text` is in doubt, as with a 1 or a 7.

**Write a long list as `list = list , item`.** The other way round, `list = item , list`, is only as fast if the next token always shows whether the list has ended. If any rule lets a comma follow the list, even one that the start symbol can't reach, time and memory grow with the square of its length: 10 s and 1 GB for 2,000 items.

Once a phrase could start and end almost anywhere, time grows with the cube of the number of positions, and memory between the square and the cube. A very ambiguous grammar does that, and so does ordinary arithmetic if any mark might be a digit, an operator or a bracket. A high cost doesn't spare the work of a guess, so leave out the hopeless ones, or parse a long input in pieces. Time can also grow with the square of the number of readings that are returned.

The grammar's size matters too:
- Each position can take time in step with it. The lexicon below takes 0.9 s if each word has a head of its own.
- `Grammar` can take time in step with its size for each link in a chain of rules that can be empty or have negative costs: 5 s for a chain of 50,000.
- A tree has a node for each use of an empty rule. So 40 rules that each double an empty symbol, as in `b = a a` and `c = b b`, make a tree that no memory can hold, and nothing refuses them.

| Grammar | Guesses for each mark | Marks | Readings | Time |
|-|-|-:|-:|-:|
| Arithmetic | Two, of one kind | 50,001 | 5 | 0.3 s |
| Arithmetic | Two, of one kind | 101 | 1,000 | 0.07 s |
| A list with a trailing comma | Two, of one kind | 50,000 | 5 | 0.2 s |
| A lexicon of 50,000 words | Two, of one kind | 5,000 | 5 | 0.03 s |
| Every bracketing is allowed | Two, of one kind | 200 | 5 | 0.6 s |
| Arithmetic | A digit, +, *, ( or ) | 201 | 5 | 0.3 s |
| Arithmetic | A digit, +, *, ( or ) | 401 | 5 | 3 s |
| Arithmetic | A digit, +, *, ( or ) | 801 | 5 | 20 s, and 1.8 GB |

test/large.stet runs all of these but the last two.

## What's proved, and what's tested
The claims are on `Grammar.new` and `Grammar.parse` in uncertain.stet, in terms that src/promises.stet defines. They're about calls that return or fail, so they don't rule out a panic or a call that never ends. They assume the claims of std, `graph` and `bitset`.

**Proved.**
- **No cheaper reading is left out.** Take any unbroken path, with any tree that fits the grammar. Either those guesses are among the readings at no greater cost, or there are `count` readings and none costs more. So a reading is found if there is one and `count` isn't 0, and each has its path's cheapest tree. This covers the whole search, including its pruning and early exits. It stops at building the trees, so it relies on the last check below.
- **The disagreements are exact.** A reading's token lies in one just if another reading lacks it. They're in order, and each runs from one position that all the readings pass to the next. Each lists every way across that they take, once, with just the readings that take it.
- **A lattice is refused** just when it ends before it starts, or has a token that doesn't move forward.
- **`CostOverflow`** is only reported if one of the `count` cheapest paths has a cheapest tree in which a node's cost doesn't fit in 64 bits. This relies on the checks below.
- **A grammar is refused** with `:no_start_rule` just when it has none. It's never refused with `:negative_loop` unless a rule has a negative cost, or with `:empty_cost_overflow` unless a rule has an empty body.

**Checked on every call.** `parse` checks its own answer, and panics if the check fails. It's proved that an answer which passes keeps these promises:
- Every reading follows one unbroken path from the lattice's start to its end.
- Its tree has the start symbol at the root, follows the rules, and has that path as its leaves. Every other node has just one parent.
- Its cost is exactly the sum of its token and rule costs. So is each node's, and a node's `first` and `end` give just the tokens under it.
- There are at most `count` readings, cheapest first, and no two have the same token path, even if a guess was listed twice.
- Each reading has the path and the cost that the search ranked it by.

**Only tested.**
- That those checks always pass, that nothing else panics, and that every call ends.
- The order of readings that cost the same, which of two equally cheap copies of a guess is named, and the order of a disagreement's choices.
- Just which grammars with negative costs or empty rules are refused. That includes refusing every negative loop, which could otherwise keep a parse from ending.
- Which symbol a refusal names.
- `tree_text`, `Lattice.text`, and how `Rule(…)` splits a body.

The tests compare the parser with a model that lists every path, on thousands of small random grammars and lattices, and with a second model on hundreds of lattices of up to 41 marks. The small cases are run again with their costs scaled up to the edge of 64 bits. Large inputs are tested against costs that are known in advance.

To follow the main proof, start at src/proofs/best.stet. Beside it, phrases.stet shows that a chart which took every allowed step has every tree, history.stet and chart.stet show that it took them, and enough.stet shows why a few paths for each span are enough.
