// What follows for all the nodes from the check on each one and the one before it.

part of trie

spec fn plain_rank(space: KeySpace, text: [u8], at: Int) -> Int {
  if not (0 <= at < text.size) { return -2 }
  if space is :paths(separator) and text[at] == separator { -1 } else { text[at] }
}

spec fn is_lower_at(space: KeySpace, a: [u8], b: [u8], at: Int) -> Bool {
  0 <= at <= a.size
    and at < b.size
    and (every i in 0..at { a[i] == b[i] })
    and plain_rank(space, a, at) < plain_rank(space, b, at)
}

spec fn precedes(space: KeySpace, a: [u8], b: [u8]) -> Bool {
  any at in 0..b.size { is_lower_at(space, a, b, at) }
}

// No prefix that's longer than `size` covers both.
spec fn part_by(space: KeySpace, a: [u8], b: [u8], size: Int) -> Bool {
  every start: Text {
    if space.is_cover_of(start, a) and space.is_cover_of(start, b) { start.size <= size }
  }
}

spec fn can_follow(space: KeySpace, previous: [u8], parent_size: Int, prefix: [u8]) -> Bool {
  opaque

  precedes(space, previous, prefix)
    and part_by(space, previous, prefix, parent_size)
    and (space is not :codes(_) or prefix.size == parent_size + 1)
}

spec fn is_listed(all: [Str], prefix: [u8]) -> Bool {
  any each in all { each.bytes == prefix }
}

// The path has the latest node at each depth, and all the nodes after it are deeper.
spec fn is_path(nodes: [Node], path: [Int]) -> Bool {
  every depth, at in path {
    0 <= at < nodes.size
      and nodes[at].depth == depth
      and every later in at + 1..nodes.size { nodes[later].depth > depth }
  }
}

// What a prefix covers is all together in the order.
proof fn covers_between(space: KeySpace, start: Text, a: Str, b: Str, c: Str) {
  require precedes(space, a, b), precedes(space, b, c)
  require space.is_cover_of(start, a), space.is_cover_of(start, c)
  claim space.is_cover_of(start, b)
}

proof fn nodes_are_in_order(space: KeySpace, nodes: [Node], earlier: Int, later: Int) {
  require is_tree(space, nodes), 0 <= earlier < later < nodes.size
  claim precedes(space, nodes[earlier].prefix, nodes[later].prefix)
  decreases later

  (previous, node) = (nodes[later - 1], nodes[later])
  unfold can_follow(space, previous.prefix, nodes[node.parent].prefix.size, node.prefix)
  if earlier < later - 1 { nodes_are_in_order(space, nodes, earlier, later - 1) }
}

// A prefix that covers a node and an earlier one also covers the node's parent. So the nodes that
// it covers are one subtree.
pub proof fn covers_parent(space: KeySpace, nodes: [Node], start: Text, earlier: Int, at: Int) {
  require is_tree(space, nodes), 0 <= earlier < at < nodes.size
  require space.is_cover_of(start, nodes[earlier].prefix),
    space.is_cover_of(start, nodes[at].prefix)
  claim start.size <= nodes[nodes[at].parent].prefix.size

  (previous, node) = (nodes[at - 1], nodes[at])
  if earlier < at - 1 {
    nodes_are_in_order(space, nodes, earlier, at - 1)

    // So it also covers the node just before, which is the one that was checked.
    covers_between(space, start, nodes[earlier].prefix, previous.prefix, node.prefix)
  }
}

pub proof fn nodes_differ(space: KeySpace, nodes: [Node], a: Int, b: Int) {
  require is_tree(space, nodes), 0 <= a < nodes.size, 0 <= b < nodes.size
  claim a == b or nodes[a].prefix.bytes != nodes[b].prefix.bytes

  if a != b { nodes_are_in_order(space, nodes, min(a, b), max(a, b)) }
}

// For codes, a node has a branch toward every node that starts with it.
pub proof fn has_branch(space: KeySpace, nodes: [Node], outer: Int, inner: Int) {
  require is_tree(space, nodes), space is :codes(_)
  require 0 <= outer < nodes.size, 0 <= inner < nodes.size

  spec size = nodes[outer].prefix.size

  require size < nodes[inner].prefix.size,
    space.is_cover_of(nodes[outer].prefix, nodes[inner].prefix)

  claim nodes[outer].branches.has(nodes[inner].prefix.bytes[size])

  decreases inner

  if inner == 0 {
    nodes_are_in_order(space, nodes, 0, outer)
  } else {
    parent: Int = nodes[inner].parent
    if size < nodes[parent].prefix.size {
      has_branch(space, nodes, outer, parent)
    } else {
      nodes_differ(space, nodes, outer, parent)
    }
  }
}
