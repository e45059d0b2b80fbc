// Lays out the prefixes on which a cheapest table might need a rule, as a tree.
//
// For codes, those are all the prefixes of the listed ones, and the spare ones beside them. In the
// other key spaces they're only the listed prefixes and the forks between them. Any other prefix
// there is a key that wants what the node above it does, so its rule could move down to the next
// node, or go.

import ../key_space { KeySpace }

// `depth` counts the nodes above this one, and `branches` has the byte that leads to each child.
pub data Node { prefix: Str, depth: Int, branches: List<u8> = [] }

// Returns the root and the nodes that lead to `prefixes`, each followed by all that are below it.
pub fn nodes(space: KeySpace, prefixes: [Text]) -> List<Node> {
  var nodes = List<Node>(), path = List<Int>()
  for prefix in node_prefixes(space, prefixes) {
    while path.last() is some(above) and not space.covers(nodes[above].prefix, prefix) {
      _ = path.pop()
    }

    if path.last() is some(parent) {
      branch = prefix[nodes[parent].prefix.size]
      nodes[parent].branches.push(branch)
    }

    nodes.push(Node { prefix, depth: path.size })
    path.push(nodes.size - 1)
  }

  nodes
}

// Returns the symbols that can follow a node's prefix in a code, but lead to none of its children.
pub fn Node.spare_symbols(self, space: KeySpace) -> List<u8> {
  :codes(codes) = space else return []
  if @prefix.size == codes.length { return [] }
  codes.alphabet.bytes.filter(symbol => not @branches.has(symbol))
}

fn node_prefixes(space: KeySpace, prefixes: [Text]) -> List<Str> {
  var listed = prefixes.map(prefix => prefix[..])
  sort_as_tree(space, edit listed)

  var all: List<Str> = [""], previous: Str = ""
  for prefix in listed {
    fork = shared_size(space, previous, prefix)
    if space is :codes(_) {
      for size in fork + 1..=prefix.size { all.push(prefix[..size]) }
    } else {
      all.push(prefix[..fork])
      all.push(prefix)
    }

    previous = prefix
  }

  if space is not :codes(_) {
    sort_as_tree(space, edit all)
    all.dedup()
  }

  all
}

// The size of the longest prefix that covers both.
fn shared_size(space: KeySpace, a: Str, b: Str) -> Int {
  var size = a.common_prefix(b).size
  while not (space.can_cut(a, size) and space.can_cut(b, size)) { size -= 1 }
  size
}

// Sorts so that all that a prefix covers comes straight after it. A separator has to count as the
// lowest byte, or "src.old" would come between "src" and "src/a".
fn sort_as_tree(space: KeySpace, edit prefixes: List<Str>) {
  :paths(separator) = space else return prefixes.sort()
  prefixes.sort_with((a, b) => {
    at = a.bytes.common_prefix(b).size
    rank(a.get(at), separator) < rank(b.get(at), separator)
  })
}

fn rank(byte: u8?, separator: u8) -> Int {
  value = byte else return -2
  if value == separator { -1 } else { value }
}
