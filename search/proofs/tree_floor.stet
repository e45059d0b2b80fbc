// Why no table at all has a lower price than the root's bill.
//
// Each of a rival's rules is charged to at most one node: the first that it covers, or else the one
// whose spare prefix it's under. Wherever the rival's outcome changes on the way down, the rule
// that changes it is charged there. So the finished subtrees' bills never come to more than their
// charges.

part of tree

spec fn Search.prefix(self, at: Int) -> [u8] {
  if @nodes.get(at) is some(node) { node.prefix.bytes } else { [] }
}

// The rival's outcome at a node. Above the root, at -1, there's no match.
spec fn Search.outcome(self, rival: Marking, at: Int) -> ValueId? {
  if at < 0 { none } else { rival.outcome(@index.space, @prefix(at)) }
}

spec fn Search.is_first_covered(self, start: Text, at: Int) -> Bool {
  @index.space.is_cover_of(start, @prefix(at))
    and every earlier in 0..at { not @index.space.is_cover_of(start, @prefix(earlier)) }
}

// The symbol by which a prefix leaves the tree at a node, if it does.
spec fn Search.exit(self, start: Text, at: Int) -> u8? {
  node = try @nodes.get(at)
  symbol = try start.bytes.get(node.prefix.size)
  is_exit = @index.space is :codes(_)
    and start.bytes.starts_with(node.prefix)
    and not node.branches.has(symbol)
  if is_exit { symbol } else { none }
}

// Whether a rule is charged to a node after `at`, or to one of some spare prefixes of that node.
spec fn Search.is_charged(self, start: Text, at: Int, spares: [u8]) -> Bool {
  (@exit(start, at) is some(symbol) and spares.has(symbol)) or any later in at + 1..@nodes.size {
    @is_first_covered(start, later) or @exit(start, later) is not none
  }
}

spec fn Search.charged(self, prefixes: [Text], at: Int, spares: [u8]) -> [Int?] {
  opaque

  claim every rule: Int {
    result.has(rule) == (0 <= rule < prefixes.size and @is_charged(prefixes[rule], at, spares))
  }

  last = prefixes.last() else return []
  earlier = @charged(prefixes[..prefixes.size - 1], at, spares)
  if @is_charged(last, at, spares) { earlier + [some(prefixes.size - 1)] } else { earlier }
}

spec fn Search.charges(self, rival: Marking, at: Int, spares: [u8]) -> Int {
  spent(@prices, rival.values, @charged(rival.prefixes, at, spares))
}

// A prefix that leaves the tree at a node covers no node, and leaves at no other.
proof fn exit_is_only_charge(search: Search, start: Text, at: Int, other: Int) {
  require search.exit(start, at) is not none, 0 <= other < search.nodes.size
  claim not search.index.space.is_cover_of(start, search.prefix(other))
  claim other == at or search.exit(start, other) is none

  (space, here, there) = (search.index.space, search.prefix(at), search.prefix(other))
  trie.nodes_differ(space, search.nodes, at, other)
  if here.size < there.size and space.is_cover_of(here, there) {
    trie.has_branch(space, search.nodes, at, other)
  }

  if there.size < here.size and space.is_cover_of(there, here) {
    trie.has_branch(space, search.nodes, other, at)
  }
}

// The prefix that wins a key is the one that wins a prefix of that key, unless it's longer.
proof fn winner_is_inherited(space: KeySpace, prefixes: [Text], outer: [u8], key: [u8]) {
  require space.is_cover_of(outer, key)

  spec winner = longest_match(space, prefixes, key)
  claim winner == longest_match(space, prefixes, outer)
    or (winner is some(at) and prefixes[at].size > outer.size)
}

// Some symbols, filled up to a whole code.
spec fn filled(codes: Codes, start: [u8]) -> [u8] {
  claim if KeySpace.codes(codes).has_prefix(start) {
    KeySpace.codes(codes).has_key(result) and result.starts_with(start) and is_utf8(result)
  }

  start + repeated_byte(codes.alphabet.bytes[0], codes.length - start.size)
}

// The codes under a spare prefix have the same demand as its node, since no listed prefix is there.
proof fn spare_has_demand(search: Search, at: Int, symbol: u8, code: Text) {
  require search.exit(code, at) == symbol
  claim search.index.winner(code) == search.index.winner(search.prefix(at))

  (space, prefixes) = (search.index.space, search.index.prefixes)
  if search.index.winner(code) is some(listed) and prefixes[listed].size > search.prefix(at).size {
    inner = search.nodes.find_where(node => node.prefix == prefixes[listed]) else 0
    trie.has_branch(space, search.nodes, at, inner)
  }
}

// `bill` is that of a spare prefix of a node.
spec fn Search.is_spare_bill(self, at: Int, bill: Bill) -> Bool {
  bill.is_best_for(@demands, Bill {}, demand_for(@index, @demands, @prefix(at)), @prices)
}

// A rival pays for a spare prefix by the rule that decides one of its codes.
proof fn spare_is_paid(
  search: Search,
  rival: Marking,
  at: Int,
  done: [u8],
  symbol: u8,
  bill: Bill,
) {
  require rival.meets(search.index, search.demands), 0 <= at < search.nodes.size
  require search.nodes[at].has_spares(search.index.space, [symbol]), not done.has(symbol)
  require search.is_spare_bill(at, bill)

  spec inherited = search.outcome(rival, at)
  claim bill.allows(inherited)
  claim search.charges(rival, at, done) + bill.under(search.demands, inherited)
    <= search.charges(rival, at, done + [symbol])

  space = search.index.space
  if space is :codes(codes) {
    prove space.has_prefix(search.prefix(at) + [symbol])
    code: Text = filled(codes, search.prefix(at) + [symbol])
    prove space.has_key(code) and search.exit(code, at) == symbol
    spare_has_demand(search, at, symbol, code)
    own = rival.outcome(space, code)
    prove demand_for(search.index, search.demands, search.prefix(at)).accepts(own)
    winner_is_inherited(space, rival.prefixes, search.prefix(at), code)
    prove inherited is none or own is not none
    prove bill.allows(inherited)
      and bill.under(search.demands, inherited) <= price_of_change(search.prices, inherited, own)

    added = if own == inherited { none } else { longest_match(space, rival.prefixes, code) }
    if added is some(rule) {
      start = rival.prefixes[rule]
      prove every other in at + 1..search.nodes.size {
        not search.is_first_covered(start, other) and search.exit(start, other) is none
      } by {
        exit_is_only_charge(search, start, at, other)
      }
    }

    before = search.charged(rival.prefixes, at, done)
    after = search.charged(rival.prefixes, at, done + [symbol])
    spent_on_one_more(search.prices, rival.values, before, after, added)
  }
}

proof fn spares_are_paid(search: Search, rival: Marking, at: Int, spares: [u8], bill: Bill) {
  require rival.meets(search.index, search.demands), 0 <= at < search.nodes.size
  require search.nodes[at].has_spares(search.index.space, spares), search.is_spare_bill(at, bill)

  spec inherited = search.outcome(rival, at)
  claim spares.size == 0 or bill.allows(inherited)
  claim search.charges(rival, at, []) + spares.size * bill.under(search.demands, inherited)
    <= search.charges(rival, at, spares)

  decreases spares.size

  if spares.last() is some(last) {
    front = spares[..spares.size - 1]
    spares_are_paid(search, rival, at, front, bill)
    spare_is_paid(search, rival, at, front, last, bill)
  }
}

// If the rival's outcome changes at a node, the rule that changes it is charged to that node.
proof fn change_is_paid(search: Search, rival: Marking, at: Int, spares: [u8]) {
  require rival.values.size == rival.prefixes.size, 0 <= at < search.nodes.size

  spec parent = search.nodes[at].parent
  spec (inherited, own) = (search.outcome(rival, parent), search.outcome(rival, at))
  claim inherited is none or own is not none
  claim search.charges(rival, at, spares) + price_of_change(search.prices, inherited, own)
    <= search.charges(rival, at - 1, [])

  space = search.index.space
  if at > 0 {
    winner_is_inherited(space, rival.prefixes, search.prefix(parent), search.prefix(at))
  }

  added = if own == inherited {
    none
  } else {
    longest_match(space, rival.prefixes, search.prefix(at))
  }

  if added is some(rule) {
    start = rival.prefixes[rule]
    prove every earlier in 0..at { not space.is_cover_of(start, search.prefix(earlier)) } by {
      trie.covers_parent(space, search.nodes, start, earlier, at)
    }

    prove every other in at..search.nodes.size { search.exit(start, other) is none } by {
      exit_is_only_charge(search, start, other, at)
    }
  }

  before = search.charged(rival.prefixes, at, spares)
  spent_on_one_more(
    search.prices,
    rival.values,
    before,
    search.charged(rival.prefixes, at - 1, []),
    added,
  )
}

// What a node adds to its children's bill is no more than what's charged to it.
spec fn Search.is_paid(self, rival: Marking, at: Int, children: Bill, bill: Bill) -> Bool {
  node = @nodes.get(at) else return false
  (inherited, own) = (@outcome(rival, node.parent), @outcome(rival, at))
  if children.allows(own) {
    bill.allows(inherited)
      and bill.under(@demands, inherited) - children.under(@demands, own)
        <= @charges(rival, at - 1, []) - @charges(rival, at, [])
  }
}

proof fn node_is_paid(
  search: Search,
  rival: Marking,
  at: Int,
  spares: [u8],
  children: Bill,
  one_spare: Bill,
  below: Bill,
  bill: Bill,
) {
  require rival.meets(search.index, search.demands), 0 <= at < search.nodes.size
  require search.nodes[at].has_spares(search.index.space, spares)
  require if spares.size == 0 {
    identical(below, children)
  } else {
    search.is_spare_bill(at, one_spare)
      and below.is_sum(search.demands, children, one_spare, spares.size)
  }

  spec demand = if search.index.space.has_key(search.prefix(at)) {
    demand_for(search.index, search.demands, search.prefix(at))
  } else {
    anything
  }

  require bill.is_best_for(search.demands, below, demand, search.prices)

  claim search.is_paid(rival, at, children, bill)

  if spares.size > 0 { spares_are_paid(search, rival, at, spares, one_spare) }

  change_is_paid(search, rival, at, spares)
}

// The parent of the nodes at some depth that come next from `at` on, or -1 if there's none.
spec fn above(nodes: [Node], at: Int, depth: Int) -> Int {
  claim -1 <= result < max(at, 0) and result < nodes.size
  claim result == -1 or nodes[result].depth == depth - 1
  claim at > nodes.size or every later in result + 1..at { nodes[later].depth != depth - 1 }
  decreases at

  if not (0 < at <= nodes.size) { return -1 }
  if nodes[at - 1].depth == depth - 1 { at - 1 } else { above(nodes, at - 1, depth) }
}

spec fn Search.handed_down(self, rival: Marking, at: Int, depth: Int) -> ValueId? {
  @outcome(rival, above(@nodes, at, depth))
}

// What the bills from some depth on come to, under the rival's outcomes at their parents.
spec fn Search.owed(self, rival: Marking, bills: [Bill], at: Int, depth: Int) -> Int {
  decreases bills.size - depth

  if not (0 <= depth < bills.size) { return 0 }
  bills[depth].under(@demands, @handed_down(rival, at, depth)) + @owed(rival, bills, at, depth + 1)
}

// The bills for the nodes from `at` on come to no more than what's charged to those nodes.
spec fn Search.are_paid(self, rival: Marking, bills: [Bill], at: Int) -> Bool {
  (every depth, bill in bills { bill.allows(@handed_down(rival, at, depth)) })
    and @owed(rival, bills, at, 0) <= @charges(rival, at - 1, [])
}

spec fn Search.are_paid_by_all(self, bills: [Bill], at: Int) -> Bool {
  every rival: Marking {
    if rival.meets(@index, @demands) { @are_paid(rival, bills, at) }
  }
}

// The bills for a node's children have been cleared, and only those and its own depth's differ.
spec fn is_moved_up(before: [Bill], after: [Bill], depth: Int) -> Bool {
  0 <= depth and after.size == max(before.size, depth + 2) and every other, bill in after {
    other == depth
      or identical(bill, if other == depth + 1 { Bill {} } else { before.get(other) else Bill {} })
  }
}

proof fn owed_changes(
  search: Search,
  rival: Marking,
  at: Int,
  before: [Bill],
  after: [Bill],
  start: Int,
) {
  require 0 <= at < search.nodes.size, start >= 0

  spec depth = search.nodes[at].depth

  require is_moved_up(before, after, depth)

  spec inherited = search.handed_down(rival, at, depth)
  spec added = after[depth].under(search.demands, inherited)
    - (before.get(depth) else Bill {}).under(search.demands, inherited)
  spec cleared =
    (before.get(depth + 1) else Bill {}).under(search.demands, search.outcome(rival, at))
  claim search.owed(rival, after, at, start)
    == search.owed(rival, before, at + 1, start)
      + (if start <= depth { added } else { 0 })
      - (if start <= depth + 1 { cleared } else { 0 })

  decreases after.size - start

  if start < after.size { owed_changes(search, rival, at, before, after, start + 1) }
}

proof fn bills_are_paid(
  search: Search,
  rival: Marking,
  at: Int,
  before: [Bill],
  children: Bill,
  bill: Bill,
  siblings: Bill,
  after: [Bill],
) {
  require search.are_paid(rival, before, at + 1), search.is_paid(rival, at, children, bill)

  spec depth = search.nodes[at].depth

  require is_moved_up(before, after, depth), after[depth].is_sum(search.demands, siblings, bill, 1)
  require identical(children, before.get(depth + 1) else Bill {})
  require identical(siblings, before.get(depth) else Bill {})

  claim search.are_paid(rival, after, at)

  parent: Int = search.nodes[at].parent
  prove above(search.nodes, at, depth) == parent

  owed_changes(search, rival, at, before, after, 0)
}

proof fn owed_at_the_root(search: Search, rival: Marking, bills: [Bill], depth: Int) {
  require 0 <= depth <= bills.size
  claim search.owed(rival, bills, 0, depth) == bills[depth..].sum(bill => bill.unmatched)
  decreases bills.size - depth

  if depth < bills.size { owed_at_the_root(search, rival, bills, depth + 1) }
}
