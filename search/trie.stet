// Lays out the prefixes on which a cheapest table might need a rule, as a tree.
//
// For codes, those are all the prefixes of the listed ones, and the spare ones beside them. In the
// other key spaces they're only the listed prefixes and the forks between them. Any other prefix
// there is a key that wants what the node above it does, so its rule could move down to the next
// node, or go.

part proofs/trie_order

import ../key_space { KeySpace }

// `depth` counts the nodes above this one, and `branches` has the byte that leads to each child.
pub data Node { prefix: Str, depth: Int, parent: ProofOnly<Int>, branches: List<u8> = [] }

// Returns the root and the nodes that lead to `prefixes`, each followed by all that are below it.
internal fn nodes(space: KeySpace, prefixes: [Text]) -> List<Node> {
  proved require every prefix in prefixes { space.has_prefix(prefix) }
  claim is_tree(space, result) and has_codes(space, result, prefixes)

  all = node_prefixes(space, prefixes)
  var nodes = List<Node>(), path = List<Int>()
  for done, prefix in all {
    invariant nodes.size == done and every at, node in nodes { node.prefix == all[at] }
    invariant is_tree(space, nodes) and is_path(nodes, path)

    while path.last() is some(above) and not space.covers(nodes[above].prefix, prefix) {
      _ = path.pop()
    }

    if nodes.size > 0 {
      parent = path.last() else panic("the root covers every prefix")
      if not is_next(space, nodes[nodes.size - 1].prefix, nodes[parent].prefix.size, prefix) {
        panic("the prefixes don't make a tree")
      }

      branch = prefix[nodes[parent].prefix.size]
      nodes[parent].branches.push(branch)
    }

    nodes.push(Node { prefix, depth: path.size, parent: proof_only(path.last() else -1) })
    path.push(nodes.size - 1)
  }

  nodes
}

// Each node after the root is under its parent, and can come after the node before it.
pub spec fn is_tree(space: KeySpace, nodes: [Node]) -> Bool {
  every at, node in nodes {
    spec parent: Int = node.parent
    if at == 0 {
      node.depth == 0 and parent == -1
    } else {
      0 <= parent < at
        and node.depth == nodes[parent].depth + 1
        and nodes[parent].depth >= 0
        and (every between in parent + 1..at { nodes[between].depth >= node.depth })
        and space.is_cover_of(nodes[parent].prefix, node.prefix)
        and nodes[parent].prefix.size < node.prefix.size
        and nodes[parent].branches.has(node.prefix.bytes[nodes[parent].prefix.size])
        and can_follow(space, nodes[at - 1].prefix, nodes[parent].prefix.size, node.prefix)
    }
  }
}

// For codes, every listed prefix has a node, and some code starts with every node.
pub spec fn has_codes(space: KeySpace, nodes: [Node], prefixes: [Text]) -> Bool {
  if space is :codes(_) {
    (every node in nodes { space.has_prefix(node.prefix) }) and every prefix in prefixes {
      any node in nodes { node.prefix == prefix }
    }
  }
}

// Whether a prefix can be the next node, under a parent of some size. It has to be in order, with
// no node missing between it and its parent. Nothing proves that of `node_prefixes`, and without it
// the search could overlook a cheaper table.
fn is_next(space: KeySpace, previous: Str, parent_size: Int, prefix: Str) -> Bool {
  claim if result { can_follow(space, previous, parent_size, prefix) }

  at = previous.bytes.common_prefix(prefix).size
  rank(space, previous, at) < rank(space, prefix, at)
    and (at <= parent_size or shared_size(space, previous, prefix) <= parent_size)
    and (space is not :codes(_) or prefix.size == parent_size + 1)
}

// Returns the symbols that can follow a node's prefix in a code, but lead to none of its children.
pub fn Node.spare_symbols(self, space: KeySpace) -> List<u8> {
  claim @has_spares(space, result)

  :codes(codes) = space else return []
  if @prefix.size == codes.length { return [] }
  codes.alphabet.bytes.filter(symbol => not @branches.has(symbol))
}

pub spec fn Node.has_spares(self, space: KeySpace, symbols: [u8]) -> Bool {
  symbols.all_distinct(symbol => symbol) and every symbol in symbols {
    space is :codes(codes)
      and @prefix.size != codes.length
      and codes.alphabet.bytes.has(symbol)
      and not @branches.has(symbol)
  }
}

fn node_prefixes(space: KeySpace, prefixes: [Text]) -> List<Str> {
  claim if space is :codes(_) and every prefix in prefixes { space.has_prefix(prefix) } {
    (every each in result { space.has_prefix(each) }) and every prefix in prefixes {
      any each in result { each == prefix }
    }
  }

  var listed = prefixes.map(prefix => prefix[..])
  sort_as_tree(space, edit listed)
  if space is :codes(_) { return all_starts(space, listed) }

  var all: List<Str> = [""], previous: Str = ""
  for prefix in listed {
    all.push(prefix[..shared_size(space, previous, prefix)])
    all.push(prefix)
    previous = prefix
  }

  sort_as_tree(space, edit all)
  all.dedup()
  all
}

// Returns every prefix of some sorted prefixes of codes.
fn all_starts(space: KeySpace, listed: [Str]) -> List<Str> {
  claim every prefix in listed { is_listed(result, prefix) }
  claim if every prefix in listed { space.has_prefix(prefix) } {
    every start in result { space.has_prefix(start) }
  }

  spec are_prefixes = every prefix in listed { space.has_prefix(prefix) }
  var all: List<Str> = [""], previous: Str = ""
  for prefix in listed {
    invariant every size in 0..previous.size + 1 { is_listed(all, previous.bytes[..size]) }
    invariant if are_prefixes {
      every start in all { space.has_prefix(start) }
    }

    fork = shared_size(space, previous, prefix)
    for size in fork + 1..prefix.size + 1 { all.push(prefix[..size]) }

    previous = prefix
  }

  all
}

// The size of the longest prefix that covers both.
fn shared_size(space: KeySpace, a: Str, b: Str) -> Int {
  claim 0 <= result <= min(a.size, b.size) and a.bytes[..result] == b.bytes[..result]
  claim part_by(space, a, b, result)

  var size = a.bytes.common_prefix(b).size
  prove every start: Text {
    if space.is_cover_of(start, a) and space.is_cover_of(start, b) { a.is_boundary(start.size) }
  }

  while not (a.is_boundary(size) and space.can_cut(a, size) and space.can_cut(b, size)) {
    size -= 1
  }

  size
}

// Sorts so that all that a prefix covers comes straight after it. A separator has to count as the
// lowest byte, or "src.old" would come between "src" and "src/a".
fn sort_as_tree(space: KeySpace, edit prefixes: List<Str>) {
  if space is not :paths(_) { return prefixes.sort() }
  prefixes.sort_with((a, b) => {
    at = a.bytes.common_prefix(b).size
    rank(space, a, at) < rank(space, b, at)
  })
}

// Where a text's byte at some position comes in that order. The end of the text comes first.
fn rank(space: KeySpace, text: [u8], at: Int) -> Int {
  claim result == plain_rank(space, text, at)

  byte = text.get(at) else return -2
  if space is :paths(separator) and byte == separator { -1 } else { byte }
}
