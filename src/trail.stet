// The pieces that led to each edge. Partial layouts share their beginnings, so they make a tree. A
// node needs no position, since each piece goes on the first bare square.

// A node is always after its parent.
type Node { parent: u32, shape: u32 }

// The end of a path: its latest shape, and the node for those before it. Most paths are beaten
// before they get another piece, and so never need a node of their own.
pub type Path { parent: u32, shape: u32 }

pub type Trail { nodes: List<Node> }

// The root is its own parent. It and the empty path have shapes that are never read.
const root: u32 = 0

pub fn Trail.new(capacity: Size) -> Trail {
  var nodes = List<Node>()
  nodes.reserve_exact(capacity)
  nodes.push(Node { parent: root, shape: 0 })
  Trail { nodes }
}

pub fn Path.empty() -> Path { Path { parent: root, shape: 0 } }

// A point from which paths can go on.
pub type Fork { node: u32 }

pub fn Trail.fork(edit self, path: Path) -> Fork {
  @nodes.push(Node { parent: path.parent, shape: path.shape })
  Fork { node: u32(@nodes.size - 1) }
}

pub fn Fork.then(self, shape: u32) -> Path { Path { parent: @node, shape } }

// Returns a path's shapes in the order that they were laid.
pub fn Trail.shapes(self, path: Path) -> List<u32> {
  var shapes = List<u32>(), node = Node { parent: path.parent, shape: path.shape }
  while node.parent != root {
    shapes.push(node.shape)
    node = @nodes[node.parent]
  }

  shapes.reverse()
  shapes
}

pub fn Trail.size(self) -> Size { @nodes.size }

// The nodes that are still needed, one bit for each. To collect the rest, pass every live path to
// `keep`, call `Trail.compact`, and then replace each path with what `renumbered` returns.
pub type Marks { words: List<u64> }

pub fn Trail.marks(self) -> Marks {
  Marks { words: List.filled(@nodes.size.ceil_div(64), u64(0)) }
}

pub fn Marks.keep(edit self, path: Path) { @mark(path.parent) }

fn Marks.mark(edit self, node: u32) { @words[node / 64] |= u64(1) << (node % 64) }

// A node's new number is the count of marks before it, so nodes need no forwarding address.
pub type Renumbering { words: List<u64>, marks_before: List<u32> }

pub fn Renumbering.renumbered(self, path: Path) -> Path {
  Path { ..path, parent: @new_number(path.parent) }
}

fn Renumbering.new_number(self, node: u32) -> u32 {
  below = (u64(1) << (node % 64)) - 1
  @marks_before[node / 64] + u32((@words[node / 64] & below).count_ones())
}

// Keeps only the marked nodes and their ancestors, in the same order.
pub fn Trail.compact(edit self, take marks: Marks) -> Renumbering {
  // Parents come first, so one pass backward finds every ancestor.
  marks.mark(root)
  for word in reverse 0..marks.words.size {
    var unvisited = marks.words[word]
    while unvisited != 0 {
      bit = unvisited.bit_width() - 1
      marks.mark(@nodes[64 * word + bit].parent)
      unvisited = marks.words[word] & ((u64(1) << bit) - 1)
    }
  }

  var renumbering = Renumbering {
    marks_before: List.filled(marks.words.size, u32(0)),
    words: take marks.words,
  }

  var kept = 0
  for word in 0..renumbering.words.size {
    renumbering.marks_before[word] = u32(kept)
    var unmoved = renumbering.words[word]
    while unmoved != 0 {
      node = @nodes[64 * word + unmoved.trailing_zeros()]
      @nodes[kept] = Node { ..node, parent: renumbering.new_number(node.parent) }
      kept += 1
      unmoved &= unmoved - 1
    }
  }

  @nodes.truncate(kept)
  renumbering
}
