# Notes

## Open questions about the spec
None.

## Rules that must always hold
1. Every reading follows one unbroken path, from the lattice's start to its end. A path includes its skipped tokens, and no repair bridges a gap.
2. Every reading's nodes form one tree, which fits the grammar. Its leaves are the path, with just the listed repairs made to it. Each node's `first` and `end` run from its first kept token to its last.
3. A reading's cost is exactly the sum of its token costs, rule costs and repair prices. A node's cost is that of the rules, kept tokens and supplies under it.
4. Readings come cheapest first, and no cheaper reading is left out, repaired or not, however quickly the answer comes.
   - A lattice is *clean* if a plain parse returns as many readings as were asked for, and so not if it fails with `CostOverflow`. Unless that would leave out a strictly cheaper repaired reading, a clean lattice gets the plain answer with no repairs: the same paths, costs, trees, order and disagreements.
   - A repaired reading that only ties with the last of those is left out, even if its tokens were listed first, and can't cause a `CostOverflow`. So such a tie can go differently with the count.
   - Any other lattice gets the paths, costs, order and disagreements of a full search for repairs. Where the plain readings take every unbroken path, asking for more adds no wait.
5. The same token path is never returned twice, however many ways it can be repaired.
6. The disagreements show every place where the readings take different tokens, skipped or kept, and no other. Different trees or repairs alone make no disagreement.
7. A grammar, a price list or a lattice is only refused for a reason that README.md lists, and the symbol, kind or token that's named has that fault.
8. Each repair is one that the caller priced, at the lowest price listed for its kind, even if the price for skipping other kinds is lower still.
9. A path that costs the same unrepaired comes unrepaired.
10. An empty price list gives the plain parse's answer, down to its trees.

## Other rules
- Tokens that differ only in cost are one token, and a path names the first of the cheapest.
- Tokens that reach outside the lattice's start and end are ignored, but `parse` refuses one that doesn't move forward wherever it is.
- A grammar is refused for a negative loop, or for an empty symbol whose cost overflows, even if the start symbol can't reach those rules. One that has both may be refused for either, even if it's the loop that makes that cost overflow.
- A negative price is refused before a loop is looked for, and even if no rule or token has its kind. If there are several, the first skip is named, or else the price for other skips, or else the first supply.
- Which tree and repairs are returned when a path has several at the same lowest cost is not specified, but it's the same on every run. In a parse with prices, it may differ with the count.
- A repaired node with no kept token has its empty stretch just after the kept token before it, or else at 0.
- Asking for the furthest position never fails. It ignores a token that doesn't move forward, and a lattice that ends before it starts reaches only its start.
