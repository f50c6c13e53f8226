# Notes

## Open questions about the spec
None.

## Rules that must always hold
1. Every reading follows one unbroken path, from the lattice's start to its end. A path includes its skipped tokens, and no repair bridges a gap.
2. Every reading's nodes form one tree, which fits the grammar. Its leaves are the path, with just the listed repairs made to it.
3. A reading's cost is exactly the sum of its token costs, rule costs and repair prices.
4. Readings come cheapest first, and no cheaper reading is left out, repaired or not, however quickly the answer comes. A repaired reading that's strictly cheaper is never left out, even from a clean lattice.
5. The same token path is never returned twice, however many ways it can be repaired.
6. The disagreements show every place where the readings take different tokens, skipped or kept, and no other.
7. Each node's `first` and `end` run from its first kept token to its last. Its `cost` is that of the rules, kept tokens and supplies under it.
8. A grammar, a price list or a lattice is only refused for a reason that README.md lists, and the symbol, kind or token that's named has that fault.
9. Each repair is one that the caller priced, at the lowest price listed for it.
10. A path that costs the same unrepaired comes unrepaired.
11. A program that asks for no repairs needs no edit, and keeps its answers and its speed. An empty price list gives those answers too.
12. A lattice is *clean* if a plain parse returns as many readings as were asked for. Unless that would break rule 4, a clean lattice gets the plain parse's answer in full, with no repairs: the same paths, costs, trees, order and disagreements. The quick answer is always that answer.
13. Any other lattice gets the paths, costs, order and disagreements of a full search for repairs. Where the plain readings take every unbroken path, asking for more adds no wait.

## Other rules
- Tokens that differ only in cost are one token, and a path names the first of the cheapest.
- Disagreements are about tokens. Readings don't disagree where only their trees or their repairs differ.
- Costs and prices are whole numbers.
- The same words at different positions are different paths, so one sentence can fill the best few.
- A right-recursive list may be slow, and a parse's work and a tree's size have no limit, so long as README.md warns of both.
- Tokens that reach outside the lattice's start and end are ignored, but `parse` refuses one that doesn't move forward wherever it is.
- A token may have the kind of a rule's head, and then stands for that whole symbol, even the start symbol. So may a supply.
- A grammar is refused for a negative loop, or for an empty symbol whose cost overflows, even if the start symbol can't reach those rules.
- A grammar that has both a negative loop and an empty symbol whose cost overflows may be refused for either, even if it's the loop that makes that cost overflow.
- A negative price is refused before a loop is looked for, and even if no rule or token has its kind. If there are several, the first skip is named, or else the price for other skips, or else the first supply.
- A kind that's listed for a skip has that price, even if the price for other kinds is lower.
- Which tree and repairs are returned when a path has several at the same lowest cost is not specified, but it's the same on every run. In a parse with prices, it may differ with the count.
- A repaired node with no kept token has its empty stretch just after the kept token before it, or else at 0.
- On a clean lattice that gets the plain answer, a repaired reading that only ties with the last one is left out, even if its tokens were listed first. It then can't cause a `CostOverflow`. So a tie between a plain and a repaired reading can go differently with the count.
- A lattice whose plain parse fails with `CostOverflow` isn't clean.
- Asking for the furthest position never fails. It ignores a token that doesn't move forward, and a lattice that ends before it starts reaches only its start.
