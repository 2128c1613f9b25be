// The pieces that led to each edge. Partial layouts share their beginnings, so they make a tree. A
// node needs no position, since each piece goes on the first bare square.

// A node is always after its parent.
type Node { parent: u32, shape: u32 }

// The end of a path: its latest shape, and the node for those before it. Most paths are beaten
// before they get another piece, and so never need a node of their own.
pub type Path { parent: u32, shape: u32 }

pub type Trail { nodes: List<Node> }

// The root is its own parent. It and the empty path have shapes that are never read.
const root: u32 = 0

pub fn Trail.new() -> Trail { Trail { nodes: [Node { parent: root, shape: 0 }] } }

pub fn Path.empty() -> Path { Path { parent: root, shape: 0 } }

// A point from which paths can go on.
pub type Fork { node: u32 }

pub fn Trail.fork(edit self, path: Path) -> Fork {
  @nodes.push(Node { parent: path.parent, shape: path.shape })
  Fork { node: u32(@nodes.size - 1) }
}

pub fn Fork.then(self, shape: u32) -> Path { Path { parent: @node, shape } }

// Returns a path's shapes in the order that they were laid.
pub fn Trail.shapes(self, path: Path) -> List<u32> {
  var shapes = List<u32>(), node = Node { parent: path.parent, shape: path.shape }
  while node.parent != root {
    shapes.push(node.shape)
    node = @nodes[node.parent]
  }

  shapes.reverse()
  shapes
}
