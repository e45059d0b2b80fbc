// Finds the longest of a list of prefixes that covers a key.

import ./key_space { Codes, KeySpace }

pub type Index {
  pub readonly space: KeySpace,
  pub readonly prefixes: List<Text>,
  // Where each prefix is first listed.
  positions: Map<List<u8>, Int>,
  // Whether there's a prefix of each size, so that a lookup needn't hash the key at the other
  // sizes.
  has_size: List<Bool>,
}
  claim every prefix in @prefixes { @space.has_prefix(prefix) }
  claim is_indexed(@prefixes, @positions, @has_size)

spec fn is_indexed(prefixes: [Text], positions: Map<List<u8>, Int>, has_size: [Bool]) -> Bool {
  (every prefix, at in positions { 0 <= at < prefixes.size and prefixes[at].bytes == prefix })
    and every at, prefix in prefixes {
      positions.get(prefix.bytes) is some(first)
        and first <= at
        and prefix.size < has_size.size
        and has_size[prefix.size]
    }
}

// The position of the longest prefix that covers a key, or of the first if it's listed twice.
pub spec fn longest_match(space: KeySpace, prefixes: [Text], key: [u8]) -> Int? {
  claim is_longest_match(space, prefixes, key, result)

  last = prefixes.last() else return none
  best = longest_match(space, prefixes[..prefixes.size - 1], key)
  is_longer = if best is some(at) { last.size > prefixes[at].size } else { true }
  if space.is_cover_of(last, key) and is_longer { prefixes.size - 1 } else { best }
}

pub spec fn is_longest_match(space: KeySpace, prefixes: [Text], key: [u8], winner: Int?) -> Bool {
  at = winner else return every prefix in prefixes { not space.is_cover_of(prefix, key) }
  0 <= at < prefixes.size
    and space.is_cover_of(prefixes[at], key)
    and every other, prefix in prefixes {
      if space.is_cover_of(prefix, key) {
        prefix.size < prefixes[at].size or (prefix.size == prefixes[at].size and at <= other)
      }
    }
}

pub spec fn Index.winner(self, key: [u8]) -> Int? { longest_match(@space, @prefixes, key) }

internal fn Index.new(take space: KeySpace, take prefixes: List<Text>) -> Index {
  proved require every prefix in prefixes { space.has_prefix(prefix) }
  claim result.space == old space and result.prefixes == old prefixes

  var positions = Map<List<u8>, Int>(), has_size = List<Bool>()
  for at, prefix in prefixes {
    if not positions.has(prefix.bytes) { positions[prefix.bytes] = at }
    has_size.grow_to(prefix.size + 1, false)
    has_size[prefix.size] = true
  }

  Index { space, prefixes, positions, has_size }
}

// Returns the position of the longest prefix that covers a key.
pub fn Index.find(self, key: [u8]) -> Int? {
  claim result == @winner(key)

  @find_shorter(key, key.size + 1)
}

// Returns the position of the next prefix out from the one at a position.
internal fn Index.parent(self, at: Int) -> Int? {
  proved require 0 <= at < @prefixes.size

  @find_shorter(@prefixes[at], @prefixes[at].size)
}

// As `find`, among the prefixes that are shorter than `limit`.
fn Index.find_shorter(self, key: [u8], limit: Int) -> Int? {
  claim if result is some(at) {
    0 <= at < @prefixes.size
      and @prefixes[at].size < limit
      and @space.is_cover_of(@prefixes[at], key)
  }

  claim every other, prefix in @prefixes {
    if prefix.size < limit and @space.is_cover_of(prefix, key) {
      result is some(at)
        and (prefix.size < @prefixes[at].size
          or (prefix.size == @prefixes[at].size and at <= other))
    }
  }

  for size in reverse 0..min(limit, @has_size.size) {
    if @find_sized(key, size) is some(at) { return at }
  }

  none
}

// Returns the position of the prefix of one size that covers a key.
fn Index.find_sized(self, key: [u8], size: Int) -> Int? {
  claim if result is some(at) {
    0 <= at < @prefixes.size
      and @prefixes[at].size == size
      and @space.is_cover_of(@prefixes[at], key)
  }

  claim every other, prefix in @prefixes {
    if prefix.size == size and @space.is_cover_of(prefix, key) {
      result is some(at) and at <= other
    }
  }

  if @has_size.get(size) != true or not @space.can_cut(key, size) { return none }
  @positions.get(key[..size])
}

pub fn Index.is_repeat(self, at: Int) -> Bool { @positions.get(@prefixes[at].bytes) != at }

// Returns a key that the prefix at a position wins, or none if it wins no key.
internal fn Index.own_key(self, at: Int) -> Text? {
  proved require 0 <= at < @prefixes.size
  claim if result is some(key) { @space.has_key(key) and @winner(key) == at }
  claim if result is some(key) { @space is :codes(_) or key == @prefixes[at] }
  claim if result is none {
    every key: Text {
      if @space.has_key(key) { @winner(key) != at }
    }
  }

  prefix = @prefixes[at]
  if @is_repeat(at) { return none }
  if @space is :codes(codes) { @free_code(codes, prefix) } else { prefix }
}

// Returns a code that starts with `start`, and with no listed prefix that's longer.
fn Index.free_code(self, codes: Codes, start: Str) -> Text? {
  proved require @space == :codes(codes) and @space.has_prefix(start)
  claim if result is some(code) {
    @space.has_key(code) and code.bytes.starts_with(start) and not @is_taken(code, start.size)
  }

  claim if result is none {
    every code: Text {
      if @space.has_key(code) and code.bytes.starts_with(start) { @is_taken(code, start.size) }
    }
  }

  decreases codes.length - start.size

  if start.size >= codes.length { return start }
  for done, symbol in codes.alphabet.bytes {
    invariant every code: Text {
      if @space.has_key(code)
          and code.bytes.starts_with(start)
          and codes.alphabet.bytes[..done].has(code.bytes[start.size]) {
        @is_taken(code, start.size)
      }
    }

    var longer = Text(start)
    longer.push(symbol)
    if @find_sized(longer, longer.size) is none and @free_code(codes, longer) is some(code) {
      return code
    }
  }

  none
}

// Whether a code starts with a listed prefix that's longer than `size`.
spec fn Index.is_taken(self, code: [u8], size: Int) -> Bool {
  any prefix in @prefixes { prefix.size > size and code.starts_with(prefix) }
}

// Lists the prefixes that are directly inside each one.
pub fn Index.exceptions(self) -> List<List<Text>> {
  claim result.size == @prefixes.size
  claim every at in 0..@prefixes.size {
    every key: Text {
      if not @is_repeat(at) {
        (@winner(key) == at) == @space.covers_except(@prefixes[at], result[at], key)
      }
    }
  }

  var inside = List.filled(@prefixes.size, List<Text>())
  for at, prefix in @prefixes {
    invariant @lists_children(inside, at)

    if not @is_repeat(at) and @parent(at) is some(parent) { inside[parent].push(prefix) }
  }

  prove every at in 0..@prefixes.size {
    every key: Text {
      if not @is_repeat(at)
          and @space.is_cover_of(@prefixes[at], key)
          and @winner(key) is some(winner)
          and winner != at {
        any child in inside[at] { @space.is_cover_of(child, key) }
      }
    }
  } by {
    child_covers(self, inside, at, @winner(key) else 0, key)
  }

  inside
}

// Each prefix before `done` is in its parent's list, and a list has only longer prefixes.
spec fn Index.lists_children(self, inside: [List<Text>], done: Int) -> Bool {
  inside.size == @prefixes.size
    and done <= @prefixes.size
    and (every at in 0..done {
      if not @is_repeat(at) and @parent(at) is some(parent) { inside[parent].has(@prefixes[at]) }
    })
    and every at, children in inside {
      every child in children { @prefixes.has(child) and child.size > @prefixes[at].size }
    }
}

// Going out from an inner prefix of a key, parent by parent, leads to a child of the outer one.
proof fn child_covers(index: Index, inside: [List<Text>], outer: Int, inner: Int, key: Text) {
  require index.lists_children(inside, index.prefixes.size)
  require 0 <= outer < index.prefixes.size and 0 <= inner < index.prefixes.size
  require not index.is_repeat(outer) and not index.is_repeat(inner)
  require index.space.is_cover_of(index.prefixes[outer], key)
    and index.space.is_cover_of(index.prefixes[inner], key)
  require index.prefixes[outer].size < index.prefixes[inner].size
  claim any child in inside[outer] { index.space.is_cover_of(child, key) }
  decreases index.prefixes[inner].size

  if index.parent(inner) is some(parent) and parent != outer {
    child_covers(index, inside, outer, parent, key)
  }
}
