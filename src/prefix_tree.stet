// Compiles patterns such as "+POS: #,#\r\n" into a prefix tree, and walks it as bytes arrive.
//
// A # stands for a decimal number, which may have a minus sign. Its value is worked out digit by
// digit during the walk, so no line is ever buffered.

// These only limit the table, and `compile` refuses one that exceeds them.
const max_nodes = 128
const max_numbers = 2

type NodeId = u8 where it < max_nodes
type Slot = u8 where it < max_numbers

// Every edge that no pattern uses leads to the dead end, so that a walk needs no test for one.
const dead_end: NodeId = 0
const root: NodeId = 1

// What a walk does on reaching a node. A slot says which of the pattern's numbers is being read.
type Node<Label: Plain> = dead | literal | minus(Slot) | digit(Slot) | leaf(Label)

// Each node has an edge for every byte, so that a step is one load. The table is shared by all
// walks, and a digit's node is the only one with an edge to itself.
pub type Tree<Label: Plain> {
  nodes: [Node<Label>; max_nodes],
  edges: [[NodeId; 256]; max_nodes],
  newest: NodeId,
}

pub type BadTable =
  | open_ended  // A pattern is empty or ends in a number, so nothing says when it's complete.
  | ambiguous   // Some input could be read in two ways.
  | too_many_numbers
  | too_many_nodes

pub fn compile<Label: Plain>(labels: [Label], pattern_of: fn(Label) -> Text) -> Tree<Label> {
  var tree = Tree<Label> {
    nodes: [:dead; max_nodes],
    edges: [[dead_end; 256]; max_nodes],
    newest: root,
  }

  for label in labels { tree.add_pattern(pattern_of(label), label) }
  tree
}

fn Tree.add_pattern(edit self, pattern: [u8], label: Label) {
  last = pattern.last() else fail BadTable.open_ended
  if last == '#' { fail BadTable.open_ended }

  var node = root, numbers = 0
  for byte in pattern[..pattern.size - 1] {
    if byte == '#' {
      node = @add_number(node, Slot.of(numbers) else fail BadTable.too_many_numbers)
      numbers += 1
    } else {
      node = @add_child(node, byte, :literal)
    }
  }

  _ = @add_child(node, last, :leaf(label))
}

// Returns the node that a walk is on once it has read a digit or more.
fn Tree.add_number(edit self, parent: NodeId, slot: Slot) -> NodeId {
  minus = @add_child(parent, '-', :minus(slot))
  digit = @add_child(parent, '0', :digit(slot))
  for source in [parent, minus, digit] {
    for byte in "0123456789".bytes {
      edit edge = @edges[source][byte]
      if edge != dead_end and edge != digit { fail BadTable.ambiguous }
      edge = digit
    }
  }

  digit
}

// Returns the child that a byte leads to, which is shared with any pattern that has added it
// already.
fn Tree.add_child(edit self, parent: NodeId, byte: u8, node: Node<Label>) -> NodeId {
  existing = @edges[parent][byte]
  if existing != dead_end {
    if not can_share(@nodes[existing], node) { fail BadTable.ambiguous }
    return existing
  }

  @newest = NodeId.of(@newest + 1) else fail BadTable.too_many_nodes
  @nodes[@newest] = node
  @edges[parent][byte] = @newest
  @newest
}

fn can_share<Label: Plain>(existing: Node<Label>, wanted: Node<Label>) -> Bool {
  match (existing, wanted) {
    (:literal, :literal) => true
    (:minus(a), :minus(b)) | (:digit(a), :digit(b)) => a == b
    else => false
  }
}

// A pattern's numbers in order. Those that it doesn't have are 0.
pub type Numbers = [Int; max_numbers]

pub type Progress<Label: Plain> = incomplete | matched(Label, Numbers) | mismatched

// A position in a tree, and the numbers that were read on the way there.
pub type Walk {
  node: NodeId = root,
  magnitudes: [u32; max_numbers] = [0; max_numbers],
  signs: [i8; max_numbers] = [1; max_numbers],
}

pub fn Walk.new() -> Walk { Walk {} }

// Reads up to the byte that completes a pattern or rules them all out, and then goes back to the
// root. Returns how many bytes were read, including that one. A number that needs more than 32 bits
// and a sign is a mismatch.
pub fn Walk.advance<Label: Plain>(
  edit self,
  tree: Tree<Label>,
  bytes: [u8],
) -> (Size, Progress<Label>) {
  claim min(1, bytes.size) <= result.0 <= bytes.size

  // It's the same as walking those bytes one at a time, and only the last can end the pattern.
  claim if bytes.size > 0 {
    (old self).after_incomplete(tree, bytes[..result.0 - 1]) is some(last)
      and identical((self, result.1), last.step(tree, bytes[result.0 - 1]))
  }

  spec start = self
  var node = @node
  for at, byte in bytes {
    invariant identical(start.after_incomplete(tree, bytes[..at]), some(Walk { ..self, node }))

    node = tree.edges[node][byte]
    match tree.nodes[node] {
      :literal => {}
      :minus(slot) => @signs[slot] = -1
      :digit(slot) => {
        longer = Int(@magnitudes[slot]) * 10 + Int(byte) - Int('0')
        @magnitudes[slot] = u32.of(longer) else return (at + 1, @restart(:mismatched))
      }
      :leaf(label) => return (at + 1, @restart(:matched(label, @numbers())))
      :dead => return (at + 1, @restart(:mismatched))
    }
  }

  @node = node
  (bytes.size, :incomplete)
}

fn Walk.numbers(self) -> Numbers {
  var numbers = [0; max_numbers]
  for slot in 0..max_numbers { numbers[slot] = Int(@signs[slot]) * Int(@magnitudes[slot]) }
  numbers
}

fn Walk.restart<Label: Plain>(edit self, ending: Progress<Label>) -> Progress<Label> {
  self = Walk {}
  ending
}

// The claim on `advance` is written in terms of these definitions.

// What one byte does to a walk.
pub spec fn Walk.step<Label: Plain>(self, tree: Tree<Label>, byte: u8) -> (Walk, Progress<Label>) {
  var next = Walk { ..self, node: tree.edges[@node][byte] }
  match tree.nodes[next.node] {
    :literal => {}
    :minus(slot) => next.signs[slot] = -1
    :digit(slot) => {
      longer = @magnitudes[slot] * 10 + byte - '0'
      if not 0 <= longer <= 0xffff_ffff { return (Walk {}, :mismatched) }
      next.magnitudes[slot] = u32(longer)
    }
    :leaf(label) => return (Walk {}, :matched(label, @numbers()))
    :dead => return (Walk {}, :mismatched)
  }

  (next, :incomplete)
}

// Where these bytes lead, or none if one of them completes a pattern or rules them all out.
pub spec fn Walk.after_incomplete<Label: Plain>(self, tree: Tree<Label>, bytes: [u8]) -> Walk? {
  byte = bytes.last() else return self
  (next, progress) = (try @after_incomplete(tree, bytes[..bytes.size - 1])).step(tree, byte)
  if progress is :incomplete { next } else { none }
}
