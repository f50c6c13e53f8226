// A reading and its tree, as the caller gets them.

import ./derivations { DerivationId, Derivations }
import ./outline { Outline }
import ./rules { Rule }
import ./tokens { Lattice, Token }

// `path` has the indexes of the reading's tokens in the lattice, from start to end. `tree` lists
// each node after its children, so the root is last. It's flat because a long input can have a tree
// that's too deep for recursion.
pub data Reading { cost: Int, path: List<Int>, tree: List<Node> }

// A symbol that matches `path[first..end]`. Its cost includes everything below it.
pub data Node { symbol: Text, first: Int, end: Int, cost: Int, source: Source }

// A leaf has the index of its token in the lattice. A branch has the index of its rule in the
// grammar, and the index in the tree of a child for each symbol in that rule's body.
pub type Source = leaf(Int) | branch(Int, List<Int>)

// The cost of a reading that would be returned, or of a part of its tree, doesn't fit in an Int.
pub data CostOverflow {}

CostOverflow is Shown {
  fn text(self) -> Text { "a reading's cost doesn't fit in 64 bits" }
}

pub type Visit = token(Int) | rule(Int)

// Lists a derivation's tokens and rules from left to right, with each rule after its body.
pub fn visits_of(derivations: Derivations, root: DerivationId) -> List<Visit> {
  var backward = List<Visit>(), pending: List<DerivationId> = [root]
  while pending.pop() is some(id) {
    match derivations.all[id] {
      :token(token) => backward.push(:token(token))
      :skipped => {}
      :joined(parts) => {
        if parts.rule is some(rule) { backward.push(:rule(rule)) }
        if parts.left is some(left) { pending.push(left) }
        if parts.right is some(right) { pending.push(right) }
      }
    }
  }

  backward.reversed()
}

pub fn reading_of(rules: [Rule], tokens: [Token], visits: [Visit]) -> Reading {
  var path = List<Int>(), tree = List<Node>(), parentless = List<Int>()
  for visit in visits {
    match visit {
      :token(index) => {
        Token { kind, cost, .. } = tokens[index]
        first = path.size
        path.push(index)
        tree.push(Node { symbol: kind, first, end: path.size, cost, source: :leaf(index) })
      }
      :rule(index) => {
        rule = rules[index]
        children = parentless.split_off(parentless.size - rule.body.size)
        first = if children.first() is some(child) { tree[child].first } else { path.size }
        cost = narrowed(children.sum(child => i128(tree[child].cost)) + rule.cost)
        source = Source.branch(index, children)
        tree.push(Node { symbol: rule.head, first, end: path.size, cost, source })
      }
    }

    parentless.push(tree.size - 1)
  }

  Reading { cost: tree[tree.size - 1].cost, path, tree }
}

// A cost that doesn't fit never reaches a caller. The audit adds it up again, and `parse` then
// fails.
fn narrowed(cost: i128) -> Int { Int.of(cost) else 0 }

// Writes the tree for people to read, as in "[sum [term 1] + [term 2]]".
pub fn Reading.tree_text(self, lattice: Lattice) -> Text {
  var outline = Outline(@tree.size - 1)
  while outline.next_node() is some(at) {
    match @tree[at].source {
      :leaf(token) => outline.add_leaf(lattice.tokens[token].text)
      :branch(_, children) => outline.add_branch(@tree[at].symbol, children)
    }
  }

  outline.text
}
