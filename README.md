# uncertain

This Stet package is for programs that read the output of a handwriting, scanning or speech recognizer. A recognizer may be unsure whether it saw a 1 or an l, or whether two marks were one symbol. You give the package all of those guesses, which together are called a *lattice*, and a grammar. Each guess and each rule has a cost.

The package returns the cheapest few readings that fit the grammar, with their trees and the places where they disagree. It never lists all the paths through the lattice to do so. If you give it a price list, it also repairs damaged input, and points out each repair.

## Finding the best readings
In your own project, run `stet add DIR local/uncertain`, where DIR is this folder. Then save this program as src/main.stet, and run it with `stet run src/main.stet`.

```stet
import local/uncertain { Grammar, Lattice, Rule, Token }

fn main() {
  grammar = Grammar("sum", [Rule("sum", "digit"), Rule("sum", "sum plus digit", cost: 2)])

  // The first mark may be an l, a 1 or a 7, or all three marks may be one 4.
  tokens: List<Token> = [
    Token { from: 0, to: 1, kind: "letter", text: "l", cost: 1 },
    Token { from: 0, to: 1, kind: "digit", text: "1", cost: 2 },
    Token { from: 0, to: 1, kind: "digit", text: "7", cost: 5 },
    Token { from: 1, to: 2, kind: "plus", text: "+", cost: 1 },
    Token { from: 2, to: 3, kind: "digit", text: "2", cost: 1 },
    Token { from: 0, to: 3, kind: "digit", text: "4", cost: 20 },
  ]

  lattice = Lattice { start: 0, end: 3, tokens }
  found = grammar.parse(lattice, 2)
  for reading in found.readings { Console.print("{reading.cost} {reading.tree_text(lattice)}") }
  for place in found.disagreements {
    choices = place.choices.map(choice => lattice.text(choice.path))
    Console.print("{place.from} to {place.to}: {choices.join(" or ")}")
  }
}
```
It prints the two best readings with their costs, and the one place where they disagree.
```text
6 [sum [sum 1] + 2]
9 [sum [sum 7] + 2]
0 to 1: 1 or 7
```

demo/main.stet is a longer program, which also walks each tree to work out its value.

## What goes in
- **A token** is a guess that the input between two positions says `text`. Positions are any whole numbers that rise through the input, such as pixels or milliseconds. A path is unbroken when each token starts exactly where the last one ended.
- **A rule** has a head and a body of symbols. A symbol is matched by a token of that `kind`, or by a rule with that head, so one token can stand for a whole phrase, even the start symbol. Any context-free grammar will do, including one that's ambiguous, left or right recursive, or has loops or empty bodies. For a symbol with a space in its name, write `Rule { head, body: ["a b"] }`.
- **A cost** is a whole number, which may be negative, and lower is better. For a probability p, use something like -1000 × ln p, rounded.

**Leave out a guess whose probability is 0.** If you give it the largest cost instead, it can fail the whole parse with `CostOverflow`, and you lose the good readings too.

## What comes out
`grammar.parse(lattice, count)` returns two lists.
- **`readings`** has the `count` cheapest, best first. There are fewer if fewer paths fit the grammar, and none if no path does.
  - `path` has the indexes of the reading's tokens in `lattice.tokens`.
  - `tree` is the cheapest tree for that path. It's a list of nodes with children before their parents, so the root is last.
  - Of two readings that cost the same, the first is the one whose token you listed earlier, at the point where their paths part.
- **`disagreements`** has each stretch where those readings take different tokens, from one position that they all pass through to the next. Each of its `choices` has the tokens taken, and the readings that take them.

| Failure | From | When |
|-|-|-|
| `:no_start_rule` | `Grammar` | No rule has the start symbol as its head. |
| `:negative_loop` | `Grammar` | Rules can be repeated without using a token, and get cheaper each time. It names the head of one. |
| `:empty_cost_overflow` | `Grammar` | The lowest cost for a symbol to match nothing doesn't fit in 64 bits. It names that symbol. |
| `:ends_before_start` | `parse` | The lattice's end is before its start. |
| `:not_forward` | `parse` | A token doesn't end after it starts. |
| `CostOverflow` | `parse` | The cost of a reading that would be returned, or of one of its nodes, doesn't fit in 64 bits. |

To get every reading, pass `Int.max_value()`, which in a plain parse takes about the time and memory of asking for just enough. A negative `count` is the caller's bug, and panics.

## Repairs
One speck of dirt or one missed bracket can leave no readings at all. To get some anyway, make a `Repairer` from a grammar and a price list, and parse with that.

```stet
import local/uncertain { Grammar, Lattice, Price, Prices, Repairer, Rule, Token }

fn main() {
  grammar = Grammar("sum", [Rule("sum", "digit"), Rule("sum", "sum plus digit", cost: 2)])
  prices = Prices { skips: [Price("smudge", 10)], supplies: [Price("digit", 7)] }
  repairer = Repairer(grammar, prices)

  // There's a smudge after the 1, and nothing after the plus.
  tokens: List<Token> = [
    Token { from: 0, to: 1, kind: "digit", text: "1", cost: 1 },
    Token { from: 1, to: 2, kind: "smudge", text: ".", cost: 1 },
    Token { from: 2, to: 3, kind: "plus", text: "+", cost: 1 },
  ]

  lattice = Lattice { start: 0, end: 3, tokens }
  for reading in repairer.parse(lattice, 2).readings {
    Console.print("{reading.cost} {reading.tree_text(lattice)}")
    for repair in reading.repairs {
      match repair.fix {
        :skip(token) => Console.print("skipped {tokens[token].text} for {repair.price}")
        :supply(kind, at) => Console.print("supplied a {kind} at {at} for {repair.price}")
      }
    }
  }
}
```
It prints the one reading, and the two repairs that it took.
```text
22 [sum [sum 1] + <digit>]
skipped . for 10
supplied a digit at 3 for 7
```

- **A skip** keeps a token on the path but out of the tree. The reading pays the token's own cost and the price. `other_skips` is one price for every kind that `skips` doesn't list.
- **A supply** puts a kind in the tree with no token for it, anywhere, and pays the price. The kind may be a rule's head, even the start symbol.
- What has no price isn't allowed. A price is a whole number, and may be zero. A kind that's listed twice has its lower price.

`repairer.parse(lattice, count)` ranks and fails as `grammar.parse` does. Each path comes once, repaired in its cheapest way, and unrepaired if that costs the same. Its readings are `RepairedReading`s:
- **`path`** includes the skipped tokens, and so do the disagreements.
- **`repairs`** are in order. A supply's position is the end of the kept token before it, or else the lattice's start, so between two kept tokens the supplies come before the skips.
- **`tree`** has nodes whose `source` is `:kept(token)`, `:supplied` or `:branch(rule, children)`. A node's `cost` counts the rules, kept tokens and supplies under it, and nothing for skips. Its `path[first..end]` runs from its first kept token to its last, and is empty if it has none.

**A supply's position is only one of its equally cheap places,** so it needn't be where the writer left the mark out. In `( 1 + 2`, the missing bracket may be supplied just after the 1, since that costs the same as at the end.

| Failure | From | When |
|-|-|-|
| `NegativePrice` | `Repairer` | A price is below zero. It names the kind, unless it's `other_skips`. |
| `:negative_loop`, `:empty_cost_overflow` | `Repairer` | The grammar would be refused for that, if it had an empty rule for each supply at its price. |

A lattice is *clean* if `grammar.parse` returns as many readings as you asked for. It then gets that answer in full, with no repairs, **unless that would leave out a cheaper repaired reading.** One that only ties with the last reading is left out, wherever its tokens were listed.

No repair bridges positions that no token joins. To find such a gap, call `lattice.furthest_position()`. It returns the furthest position that an unbroken path from the start reaches without passing the end.

## Slow inputs, and what to do about them
Time grows about in step with the input while the guesses leave its structure clear, as when each mark's `kind` is known and just its `text` is in doubt. Five readings of such a sum of 50,001 marks take about 0.3 seconds.

**Nothing limits a parse's work or a tree's size,** so the inputs below can use all the memory. If a grammar, a price list or a lattice comes from a stranger, make your calls inside `tasks.isolated`, with limits on time and memory.

### In any parse
- **A phrase that could start and end almost anywhere** takes time that grows with the cube of the input's length, and memory at least with the square. A very ambiguous grammar does that, and so does arithmetic if any mark might be a digit, an operator or a bracket: 801 such marks take 20 seconds and 1.8 GB. A high cost doesn't spare a guess's work, so leave out the hopeless ones, or parse in pieces.
- **A right-recursive list,** such as `list = item , list`, takes time and memory that grow with the square of its length if any rule, even an unreachable one, lets a comma follow it. Write `list = list , item` instead.
- **Many readings** can take time that grows with the square of their number. A count above five also starts with an extra parse, which can add well over a third: six readings of a sum of 50,001 marks took 0.62 seconds with it, and 0.43 without. Ask for five or fewer if that's enough.
- **A large grammar** can take time in step with its size at each position, so give a lexicon's words one shared head. A chain of 50,000 rules that can be empty or have negative costs takes `Grammar` 5 seconds, so make each grammar once.
- **Empty rules that double,** as `b = a a` and `c = b b` do for an empty `a`, double the tree too. Forty of them make a tree that no memory can hold, and nothing refuses them, so don't stack such rules.

### When faultless input waits for repairs
A parse with prices starts with a plain parse. If the lattice is clean, or the plain readings take every unbroken path, it then tries to rule out repairs without searching for them. This *quick answer* takes up to five times as long as a plain parse for arithmetic, longer for a larger grammar, and up to 50 times as long where the same marks cost more in one nested phrase than in another. Trying in vain can double the time of a fast search. Make each `Repairer` once, since that takes 0.2 seconds for a large lexicon.

The search can still run, even though it finds nothing cheaper, in these cases.
- **Too few paths fit the grammar, and another path doesn't fit.** Ask for fewer readings.
- **Dozens of guesses fit their neighbors but not the nesting,** and together save more than two or three repairs cost. Leave them out, or raise the prices.
- **A long stretch would cost less inside some other phrase,** by more than a repair's price. Raise the prices, or even out the rules' costs.
- **The rules' bodies have more than some 5,000 symbols.** Write each word of a lexicon as one token, since those rules don't count.
- **A rule has a negative cost,** and either has only heads in its body, or outweighs the price of supplying one of its kinds. Put the bonus on a rule with a token's kind in its body, and price that supply higher.

If you can do without a cheaper repaired reading, you can avoid all of these by calling `grammar.parse` first, and repairing only if that finds nothing.

### In a search for repairs
A repair costs time wherever it could be made, however high its price. So price only the repairs that you expect. For a long input, try a short price list first, and use a generous one on small pieces. With any skip and four supplies, a damaged sum takes 0.02 seconds at 100 marks, and 70 seconds at 1,201.

It's fast to skip a kind that's only here and there, such as a smudge or a full stop, and to supply a digit, an operator or a stop. These are slower.
- **Skips that allow long runs** take time and memory that grow at least with the square of a run's length. `other_skips` makes the whole input one run, and so does a skippable guess at every mark. List the kinds to skip instead. A run of kinds that no rule mentions is cheap.
- **Skipping a closing bracket** takes time and memory that grow with the number of pairs times the input's length. One stray bracket after 1,000 pairs in 50,002 marks takes 10 seconds and 3.6 GB. If both brackets can be skipped, time grows with the cube of their number. Price these skips only for short pieces.
- **Supplying an opening bracket** takes time and memory that grow at least with the square of the input's length, and with both brackets, time grows with the cube. Keep this for short pieces too.
- **Supplying a closing bracket** takes time that grows with the cube of the depth, even if just one is missing. A nest 500 deep takes 9 seconds, so leave this price out for deep nests.
- **Each level of lists that a repair can start** makes each mark take two to four times as long. Supply the operators of one or two precedences, and not of them all.
- **A right-recursive list** is slow if a repair hides whether it has ended. One that recurs through a second head, as `list = item rest` and `rest = , list` do, is also slow if a repair hides where its items end. Write it as `list = list , item`.
- **Supplying each word of a lexicon** gives each a head of its own. Supply the head that they share instead.
- **A count far above the number of readings** can be slow where a phrase that no reading uses has countless paths, if those come from skips, or if a repair lets a list start almost anywhere. Ask for only as many as you need.

## What's proved, and what's tested
The claims are on `Grammar` and `Repairer` in uncertain.stet and on `Lattice.furthest_position` in src/tokens.stet, in terms that src/promises.stet and src/repair_promises.stet define. The main promise is `is_returned_or_outranked`. The claims are about calls that return or fail, so they don't rule out a panic or a call that never ends. They assume the claims of std, `graph` and `bitset`.

**Proved.** The rules about readings and `CostOverflow` rely on the checks below, because building a reading's tree isn't proved, and nor is choosing which work to leave out.
- **No cheaper reading is left out.** Take any unbroken path, with any tree that fits the grammar. Either that path is among the readings at no greater cost, or there are `count` readings and none costs more. So a reading is found if there is one and `count` isn't 0, and each has its path's cheapest tree.
- **With prices, no cheaper repaired reading is left out either.** That holds for the quick answer too.
- **A clean lattice gets the plain parse's answer,** unless that would leave out a cheaper repaired reading. It has the same paths, costs, trees, order and disagreements, and no repairs. Nothing is proved about how soon it comes.
- **The disagreements are exact,** with prices or without. A reading's token lies in one just if another reading lacks it. They're in order, and each runs from one position that all the readings pass to the next. Each lists every way across that they take, once, with just the readings that take it.
- **A lattice is refused** just when it ends before it starts, or has a token that doesn't move forward, with prices or without.
- **`CostOverflow`** is only reported if one of the `count` cheapest readings has a cost that doesn't fit in 64 bits, either in total or at one of its nodes.
- **A grammar is refused** with `:no_start_rule` just when no rule has the start symbol as its head. It's never refused with `:negative_loop` unless a rule has a negative cost, or with `:empty_cost_overflow` unless a rule has an empty body.
- **A price list is refused** with `NegativePrice` just when it has a negative price, and the kind that's named has one.
- **The furthest position** is reached by an unbroken path of tokens that move forward and don't pass the end, and no such path reaches further.

**Checked on every call.** Each `parse` checks its own answer, and panics if the check fails. It's proved that an answer which passes keeps these promises:
- Every reading follows one unbroken path from the lattice's start to its end.
- Its tree has the start symbol at the root and follows the rules, and every other node has just one parent. The leaves are the path's tokens, with just the listed repairs made to them, in order.
- Its cost is exactly the sum of its token costs, rule costs and repair prices.
- Each node's `cost`, `first` and `end` are right for what's under it. "Repairs" says how they treat skips and supplies.
- Each repair is one that you priced, at its lowest price, and each supply has the right position.
- There are at most `count` readings, cheapest first, and no two have the same token path, even if a guess was listed twice. Two can still spell the same words, if their tokens have different positions or kinds.

A parse also checks the work that it leaves out. It panics if an unfinished phrase that it drops isn't outdone by those that it keeps, or if a reading needs a phrase whose paths it didn't rank.

**Only tested.** The tests check these, but no claim covers them in full.
- Those checks always pass, nothing else panics, and every call ends.
- Time and memory stay within limits on the large inputs in test/, some of which have to get the quick answer. The times given for slow inputs were measured by hand.
- Readings that cost the same, and a disagreement's choices, come in the right order. Of two equally cheap copies of a guess, the first is named.
- A grammar with negative costs or empty rules is refused just when it should be. That includes refusing every negative loop, which could otherwise keep a parse from ending.
- A price list with no negative price is accepted, unless its supplies make a negative loop or an overflow.
- A refusal names the right symbol, and each failure is shown in the right words.
- A path that costs the same unrepaired comes unrepaired, and an empty price list gives the same trees and order as a plain parse. These two are proved only for a clean lattice that gets the plain answer.
- `tree_text` and `Lattice.text` write the right text, and `Rule(…)` splits a body at its spaces.

The tests compare the parser with a model that lists every path, on thousands of small random grammars and lattices, and with a second model on hundreds of lattices of up to 41 marks. Repairs are compared with both models, the first of which tries every set of tokens to skip. The small cases are run again with their costs scaled up to the edge of 64 bits. Large inputs are tested against costs that are known in advance.

Run the proofs with `stet prove --thorough`, and the tests with `stet test --thorough --scripts`. AGENTS.md shows the way around the code, the proofs and the tests.
