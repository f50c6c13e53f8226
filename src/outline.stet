// Writes a tree for people to read, as in "[sum [term 1] + [term 2]]". It asks for one node at a
// time, since a tree may be too deep for recursion.

type Piece = node(Int) | close

pub type Outline { pub readonly text: Text = "", pending: List<Piece> }

pub fn Outline.new(root: Int) -> Outline { Outline { pending: [:node(root)] } }

// Returns the node that has to be added next, or none if the text is finished.
pub fn Outline.next_node(edit self) -> Int? {
  loop {
    match try @pending.pop() {
      :close => @text.add("]")
      :node(at) => {
        if not @text.is_empty() { @text.add(" ") }
        return at
      }
    }
  }
}

pub fn Outline.add_leaf(edit self, text: Str) { @text.add(text) }

pub fn Outline.add_branch(edit self, symbol: Str, children: [Int]) {
  @text.add("[{symbol}")
  @pending.push(:close)
  for child in reverse children { @pending.push(:node(child)) }
}
