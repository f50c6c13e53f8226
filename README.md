# uncertain

A Stet package that finds the cheapest grammatical readings through a lattice of alternative tokens, such as the competing guesses of a handwriting, scanning or speech recognizer. It returns the best few, with their trees and the places where they disagree, and never lists all the paths to do so. Given a price list, it also repairs damaged input, and points out each repair.

Add it to your project with `stet add DIR local/uncertain`, where DIR is this folder.

```stet
import local/uncertain { Grammar, Lattice, Rule, Token }

fn main() {
  grammar = Grammar("sum", [Rule("sum", "digit"), Rule("sum", "sum plus digit", cost: 2)])

  // The first mark may be an l, a 1 or a 7, or all three marks may be one 4.
  tokens: List<Token> = [
    Token { from: 0, to: 1, kind: "letter", text: "l", cost: 1 },
    Token { from: 0, to: 1, kind: "digit", text: "1", cost: 2 },
    Token { from: 0, to: 1, kind: "digit", text: "7", cost: 5 },
    Token { from: 1, to: 2, kind: "plus", text: "+", cost: 1 },
    Token { from: 2, to: 3, kind: "digit", text: "2", cost: 1 },
    Token { from: 0, to: 3, kind: "digit", text: "4", cost: 20 },
  ]

  lattice = Lattice { start: 0, end: 3, tokens }
  found = grammar.parse(lattice, 2)
  for reading in found.readings { Console.print("{reading.cost} {reading.tree_text(lattice)}") }
  for place in found.disagreements {
    choices = place.choices.map(choice => lattice.text(choice.path))
    Console.print("{place.from} to {place.to}: {choices.join(" or ")}")
  }
}
```
```text
6 [sum [sum 1] + 2]
9 [sum [sum 7] + 2]
0 to 1: 1 or 7
```

demo/main.stet is a longer program, which also walks each tree to work out its value.

## What goes in
- **A token** is a guess that the input between two positions says `text`. Positions are any whole numbers that rise through the input, such as pixels or milliseconds. A path is unbroken when each token starts exactly where the last one ended.
- **A rule** has a head and a body of symbols. A symbol is matched by a token of that `kind`, or by a rule with that head. Any context-free grammar will do, including one that's ambiguous, left or right recursive, or has loops or empty bodies. For a symbol with a space in its name, write `Rule { head, body: ["a b"] }`.
- **A cost** is a whole number, which may be negative, and lower is better. For a probability p, use something like -1000 × ln p, rounded.

## What comes out
`grammar.parse(lattice, count)` returns:
- **`readings`:** the `count` cheapest, best first. There are fewer if fewer paths fit the grammar, and none if no path does.
  - `path` has the indexes of the reading's tokens in `lattice.tokens`.
  - `tree` is the cheapest tree for that path. It's a list of nodes with children before their parents, so the root is last.
  - Of two readings that cost the same, the first is the one whose token you listed earlier, at the point where their paths part.
- **`disagreements`:** each stretch where those readings take different tokens, from one position that they all pass through to the next. Each of its `choices` has the tokens taken, and the readings that take them.

| Failure | From | When |
|-|-|-|
| `:no_start_rule` | `Grammar` | No rule has the start symbol as its head. |
| `:negative_loop` | `Grammar` | Rules can be repeated without using a token, and get cheaper each time. It names the head of one. |
| `:empty_cost_overflow` | `Grammar` | The lowest cost for a symbol to match nothing doesn't fit in 64 bits. It names that symbol. |
| `:ends_before_start` | `parse` | The lattice's end is before its start. |
| `:not_forward` | `parse` | A token doesn't end after it starts. |
| `CostOverflow` | `parse` | The cost of a reading that would be returned, or of one of its nodes, doesn't fit in 64 bits. |

To get every reading, pass `Int.max_value()`, which takes about the time and memory of asking for just enough. A negative `count` is the caller's bug, and panics.

## Repairs
One speck of dirt or one missed bracket can leave no readings at all. To get some anyway, make a `Repairer` from a grammar and a price list, and parse with that.

```stet
import local/uncertain { Grammar, Lattice, Price, Prices, Repairer, Rule, Token }

fn main() {
  grammar = Grammar("sum", [Rule("sum", "digit"), Rule("sum", "sum plus digit", cost: 2)])
  prices = Prices { skips: [Price("smudge", 10)], supplies: [Price("digit", 7)] }
  repairer = Repairer(grammar, prices)

  // There's a smudge after the 1, and nothing after the plus.
  tokens: List<Token> = [
    Token { from: 0, to: 1, kind: "digit", text: "1", cost: 1 },
    Token { from: 1, to: 2, kind: "smudge", text: ".", cost: 1 },
    Token { from: 2, to: 3, kind: "plus", text: "+", cost: 1 },
  ]

  lattice = Lattice { start: 0, end: 3, tokens }
  for reading in repairer.parse(lattice, 2).readings {
    Console.print("{reading.cost} {reading.tree_text(lattice)}")
    for repair in reading.repairs {
      match repair.fix {
        :skip(token) => Console.print("skipped {tokens[token].text} for {repair.price}")
        :supply(kind, at) => Console.print("supplied a {kind} at {at} for {repair.price}")
      }
    }
  }
}
```
```text
22 [sum [sum 1] + <digit>]
skipped . for 10
supplied a digit at 3 for 7
```

- **A skip** keeps a token on the path but out of the tree. The reading pays the token's own cost and the price. `other_skips` is one price for every kind that `skips` doesn't list.
- **A supply** puts a kind in the tree with no token for it, anywhere, and pays the price. The kind may be a rule's head.
- What has no price isn't allowed. A price may be zero, and a kind that's listed twice has its lower price.

`repairer.parse(lattice, count)` ranks and fails as `grammar.parse` does. Each path comes once, repaired in its cheapest way, and unrepaired if that costs the same. Its readings are `RepairedReading`s:
- **`path`** includes the skipped tokens, and so do the disagreements.
- **`repairs`** are in order. A supply's position is the end of the kept token before it, or else the lattice's start, so between two kept tokens the supplies come before the skips.
- **`tree`** has nodes whose `source` is `:kept(token)`, `:supplied` or `:branch(rule, children)`. A node's `cost` counts the rules, kept tokens and supplies under it, and nothing for skips. Its `path[first..end]` runs from its first kept token to its last, and is empty if it has none.

| Failure | From | When |
|-|-|-|
| `NegativePrice` | `Repairer` | A price is below zero. It names the kind, unless it's `other_skips`. |
| `:negative_loop`, `:empty_cost_overflow` | `Repairer` | The grammar would be refused for that, if it had an empty rule for each supply at its price. |

A lattice is *clean* if `grammar.parse` returns as many readings as you asked for. It then gets that answer in full, with no repairs, **unless that would leave out a cheaper repaired reading.** One that only ties with the last reading is left out, wherever its tokens were listed. "The quick answer", below, says when that takes no search for repairs.

No repair bridges positions that no token joins. To find such a gap, call `lattice.furthest_position()`. It returns the furthest position that an unbroken path from the start reaches without passing the end.

## Speed
**Nothing limits a parse's work or a tree's size,** so the slow inputs below can use all the memory. Take care with grammars, prices and lattices that come from strangers.

Time grows about in step with the input only while the guesses leave its structure clear. That's so for the usual grammars of lists and expressions if each mark's `kind` is known, and just its `text` is in doubt, as with a 1 or a 7.

**Write a long list as `list = list , item`.** The other way round, `list = item , list`, is only as fast if the next token always shows whether the list has ended. If any rule lets a comma follow the list, even one that the start symbol can't reach, time and memory grow with the square of its length: 10 s and 1 GB for 2,000 items.

Once a phrase could start and end almost anywhere, time grows with the cube of the number of positions, and memory between the square and the cube. A very ambiguous grammar does that, and so does ordinary arithmetic if any mark might be a digit, an operator or a bracket. A high cost doesn't spare the work of a guess, so leave out the hopeless ones, or parse a long input in pieces. Time can also grow with the square of the number of readings that are returned. A count above five starts with a small parse, to find the phrases that no reading uses, which adds up to a third to the time.

The grammar's size matters too:
- Each position can take time in step with it. The lexicon below takes 0.9 s if each word has a head of its own.
- `Grammar` can take time in step with its size for each link in a chain of rules that can be empty or have negative costs: 5 s for a chain of 50,000.
- A tree has a node for each use of an empty rule. So 40 rules that each double an empty symbol, as in `b = a a` and `c = b b`, make a tree that no memory can hold, and nothing refuses them.

| Grammar | Guesses for each mark | Marks | Readings | Time |
|-|-|-:|-:|-:|
| Arithmetic | Two, of one kind | 50,001 | 5 | 0.3 s |
| Arithmetic | Two, of one kind | 101 | 1,000 | 0.07 s |
| A list with a trailing comma | Two, of one kind | 50,000 | 5 | 0.2 s |
| A lexicon of 50,000 words | Two, of one kind | 5,000 | 5 | 0.03 s |
| Every bracketing is allowed | Two, of one kind | 200 | 5 | 0.6 s |
| Arithmetic | A digit, +, *, ( or ) | 201 | 5 | 0.3 s |
| Arithmetic | A digit, +, *, ( or ) | 401 | 5 | 3 s |
| Arithmetic | A digit, +, *, ( or ) | 801 | 5 | 20 s, and 1.8 GB |

test/large.stet runs all of these but the last two.

### The quick answer
A parse with prices starts with a plain parse. It returns that answer with no search for repairs just when both of these hold:
1. **The lattice is clean, or the plain readings take every unbroken path.** So asking for too many adds no wait if the recognizer was sure, or if there's a gap. But if too few paths fit the grammar and another doesn't, the search has to try repairing that one.
2. **No path's floor is under the cost that it has to beat.** That's its plain cost if it's one of the readings, and otherwise the last reading's.

A path's *floor* is the least that it could cost with one repair or more, in a *sketch* of the grammar. A sketch allows all that the grammar does and perhaps more, and is followed in one pass over the lattice and one along each reading. These are tried in turn, until one is enough:
- **The kinds may come in any order,** and each pays a share of the rules' costs. There are one or two of these, and they add little to a plain parse.
- **The kinds follow the rules, but nesting is forgotten.** When a phrase that can nest ends, it may go on as any use of its head does, so brackets needn't match. For arithmetic with every repair priced, the parse then takes two to five times as long as a plain one, and a larger grammar takes more.
- **Nesting is only forgotten at a repair,** or past 64 levels of the tree, or where guesses nest in thousands of ways. This is for a grammar where the same marks cost more in one nested phrase than in another, such as a call and an array. It can take 10 to 50 times a plain parse's time. So it's only tried if a price lets some rule's first symbol be supplied, or its last be skipped.
- **The last two, with a charge for unmatched brackets.** There are four such charges, if an opening bracket can be supplied or a closing one skipped.

`Repairer` makes the sketches, which takes up to 0.2 s for a lexicon of 50,000 words. If a repaired reading really is cheaper, they're all tried in vain, which can take as long again as a fast search.

A clean lattice can still wait for the search, even if that finds nothing cheaper, when:
- **Dozens of guesses fit their neighbors, but not the nesting,** and together save more than two or three repairs cost. That seldom causes a wait if they all leave brackets open, or all close too many.
- **A long stretch would cost less inside some other phrase,** by more than a repair's price.
- **The grammar is too large for its rules to be followed.** That's past some 5,000 symbols in its rules' bodies. A lexicon doesn't count if each word is one token.
- **A negative cost leaves no floor.** That can happen if its rule has only heads in its body, or if it outweighs the price of supplying a kind in that rule.

| Input, with any skip and four supplies priced | Marks | Readings | Time | With no prices |
|-|-:|-:|-:|-:|
| A sum | 6,001 | 3 | 0.025 s | 0.02 s |
| A sum with 500 pairs of brackets | 3,001 | 1 | 0.005 s | 0.004 s |
| A sum, with skips at only 2 and supplies at 1 | 50,001 | 3 | 0.3 s | 0.2 s |
| A sum with a cheaper smudge for each mark | 50,001 | 1 | 0.17 s | 0.13 s |
| A sum of two-digit numbers | 1,199 | 1 | 0.006 s | 0.0015 s |
| Subtractions, where a minus can also be a sign | 801 | 1 | 0.003 s | 0.001 s |
| A sum with eleven top guesses that don't fit | 1,201 | 1 | 0.007 s | 0.0015 s |
| A sum with one path, with two readings asked for | 801 | 1 | 0.002 s | 0.002 s |
| A sum with a gap | 1,201 | 0 | 0.002 s | 0.002 s |

test/large_clean.stet runs these.

### Which price lists are slow
Without the quick answer, the plain parse is followed by a search for repairs. There a repair costs time wherever it could be made, and a high price spares none of that work.
- **The fast repairs** are skipping kinds that are only here and there, such as a smudge or a full stop, and supplying kinds such as a digit, an operator or a stop. They take time and memory in step with the input's length.
- **Each level of lists that a repair can start** makes each mark take two to four times as long, as when the operators of many precedences can all be supplied.
- **Skips that allow long runs** take time and memory that grow at least with the square of a run's length. `other_skips` makes the whole input one run, and so does a skippable guess at every mark. A run of kinds that no rule mentions is cheap, however long it is.
- **Skipping a closing bracket** lets each pair stay open to the end. So time and memory grow with the number of pairs times the input's length, even for one stray bracket. If both brackets can be skipped, time grows with the cube of their number.
- **Supplying an opening bracket** lets a nested phrase start almost anywhere, so time and memory grow at least with the square of the input's length. With both brackets, time grows with the cube.
- **Supplying a closing bracket** is only fast while few are open at once. Time grows with the cube of the depth, even if just one is missing.
- **A right-recursive list** slows down as above if a skip or a supply hides whether it has ended. One that recurs through a second head, as `list = item rest` and `rest = , list` do, is also slow if a repair hides where its items end.
- **Supplying each word of a lexicon** gives each a head of its own. Supply the head that they share instead.
- **A count far above the number of readings** can still be slow where a phrase that no reading uses has countless paths, if those paths come from skips, or if a repair lets a list start almost anywhere.

So price only the repairs that you expect. For a long input, try a short price list first, and use a generous one on small pieces.

| Prices for a sum with brackets | Marks | Time |
|-|-:|-:|
| Skip a smudge, of which there are 100 | 50,101 | 0.15 s |
| Supply a digit, a + or a ) | 50,000 | 0.2 s |
| Skip anything, and supply a digit, a +, a ( or a ) | 100 | 0.02 s |
| The same | 401 | 2 s |
| The same | 1,201 | 70 s |
| Skip anything | 2,001 | 0.8 s |
| Skip anything | 8,001 | 20 s, and 2.5 GB |
| Supply a ( | 2,001 | 0.35 s, and 200 MB |
| Supply a ), of which 400 are missing | 1,201 | 1.4 s |
| Supply a ), of which one is missing from a nest 500 deep | 2,000 | 9 s |
| Skip a ), of which there's one too many after 1,000 pairs | 50,002 | 10 s, and 3.6 GB |

| Prices for other grammars, with one fault | Marks | Time |
|-|-:|-:|
| Skip a stop, in sentences of 19 words | 40,001 | 0.25 s, and 90 MB |
| The same | 400,001 | 3 s, and 740 MB |
| Supply a stop, in one long sentence | 40,000 | 0.4 s, and 120 MB |
| Supply a digit or a +, in one long product | 40,000 | 0.4 s, and 110 MB |
| Supply the operators of six precedences | 4,000 | 2 s |

These times are for lattices that aren't clean. test/large_repairs.stet runs the first three sums, the first stray stop, and the long sentence and product at a tenth of the length.

## What's proved, and what's tested
The claims are on `Grammar` and `Repairer` in uncertain.stet and on `Lattice.furthest_position` in src/tokens.stet, in terms that src/promises.stet and src/repair_promises.stet define. They're about calls that return or fail, so they don't rule out a panic or a call that never ends. They assume the claims of std, `graph` and `bitset`.

**Proved.** The rules about readings and `CostOverflow` rely on the checks below, because building a reading's tree isn't proved, and nor is choosing which work to leave out.
- **No cheaper reading is left out.** Take any unbroken path, with any tree that fits the grammar. Either that path is among the readings at no greater cost, or there are `count` readings and none costs more. So a reading is found if there is one and `count` isn't 0, and each has its path's cheapest tree.
- **With prices, no cheaper repaired reading is left out either.** That holds for the quick answer too.
- **A clean lattice gets the plain parse's answer,** unless that would leave out a cheaper repaired reading. It has the same paths, costs, trees, order and disagreements, and no repairs. Nothing is proved about how soon it comes.
- **The disagreements are exact,** with prices or without. A reading's token lies in one just if another reading lacks it. They're in order, and each runs from one position that all the readings pass to the next. Each lists every way across that they take, once, with just the readings that take it.
- **A lattice is refused** just when it ends before it starts, or has a token that doesn't move forward, with prices or without.
- **`CostOverflow`** is only reported if one of the `count` cheapest readings has a cost that doesn't fit in 64 bits, either in total or at one of its nodes.
- **A grammar is refused** with `:no_start_rule` just when no rule has the start symbol as its head. It's never refused with `:negative_loop` unless a rule has a negative cost, or with `:empty_cost_overflow` unless a rule has an empty body.
- **A price list is refused** with `NegativePrice` just when it has a negative price, and the kind that's named has one.
- **The furthest position** is reached by an unbroken path of tokens that move forward and don't pass the end, and no such path reaches further.

**Checked on every call.** Each `parse` checks its own answer, and panics if the check fails. It's proved that an answer which passes keeps these promises:
- Every reading follows one unbroken path from the lattice's start to its end.
- Its tree has the start symbol at the root and follows the rules, and every other node has just one parent. The leaves are the path's tokens, with just the listed repairs made to them, in order.
- Its cost is exactly the sum of its token costs, rule costs and repair prices.
- Each node's `cost`, `first` and `end` are right for what's under it. "Repairs" says how they treat skips and supplies.
- Each repair is one that you priced, at its lowest price, and each supply has the right position.
- There are at most `count` readings, cheapest first, and no two have the same token path, even if a guess was listed twice. Two can still spell the same words, if their tokens have different positions or kinds.

A parse also checks the work that it leaves out. It panics if an unfinished phrase that it drops isn't outdone by those that it keeps, or if a reading needs a phrase whose paths it didn't rank.

**Only tested.**
- That those checks always pass, that nothing else panics, and that every call ends.
- Everything about time and memory, including when the answer is quick.
- The order of readings that cost the same, which of two equally cheap copies of a guess is named, and the order of a disagreement's choices.
- Just which grammars with negative costs or empty rules are refused. That includes refusing every negative loop, which could otherwise keep a parse from ending.
- That a price list with no negative price is accepted, unless its supplies make a negative loop or an overflow.
- Which symbol a refusal names.
- That a path which costs the same unrepaired comes unrepaired, and that an empty price list gives the same trees and order as a plain parse. Both are proved only for a clean lattice that gets the plain answer.
- `tree_text`, `Lattice.text`, and how `Rule(…)` splits a body.

The tests compare the parser with a model that lists every path, on thousands of small random grammars and lattices, and with a second model on hundreds of lattices of up to 41 marks. Repairs are compared with both models, the first of which tries every set of tokens to skip. The small cases are run again with their costs scaled up to the edge of 64 bits. Large inputs are tested against costs that are known in advance. test/drawn_clean.stet and test/drawn_repairs.stet draw long inputs that must be answered within limits of time and memory, and test/large_counts.stet times the largest count.

To follow the main proof, start at src/proofs/best.stet. Beside it, phrases.stet shows that a chart which took every allowed step accounts for every tree, history.stet and chart.stet show that it took them, and enough.stet shows why a few paths for each span are enough. chains.stet shows why an unfinished phrase that's outdone can be dropped. For repairs, start at rivals.stet, and for the quick answer, at clean.stet.
