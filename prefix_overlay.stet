// Lays two lists of prefixes over each other, so that two tables can be compared region by region.
//
// A region is the keys that have the same longest prefix among both lists. They also have the same
// one in each list, so it's enough to look up one of them.

import ./prefix_index { Index }

// There's a region for each prefix of `both` that wins some key.
pub type Overlay {
  pub readonly both: Index,
  pub readonly left: read Index,
  pub readonly right: read Index,
}
  claim includes(@both, @left) and includes(@both, @right)

// One key of a region, and the position of the prefix that wins all its keys in each list.
pub data Region { example: Text, left: Int?, right: Int? }

spec fn includes(whole: Index, part: Index) -> Bool {
  whole.space == part.space and every prefix in part.prefixes { whole.prefixes.has(prefix) }
}

internal fn Overlay.new(left: Index, right: Index) -> Overlay {
  proved require left.space == right.space
  claim identical(result.left, left) and identical(result.right, right)

  Overlay { both: Index.new(left.space, left.prefixes + right.prefixes), left, right }
}

// Returns the region of the prefix at a position in `both`, or none if that wins no key.
internal fn Overlay.region(self, at: Int) -> Region? {
  proved require 0 <= at < @both.prefixes.size
  claim if result is some(region) {
    @both.space.has_key(region.example) and @both.winner(region.example) == at
  }

  claim every key: Text {
    if @both.space.has_key(key) and @both.winner(key) == at {
      result is some(region)
        and @left.winner(key) == region.left
        and @right.winner(key) == region.right
    }
  }

  example = try @both.own_key(at)
  prove every key: Text {
    if @both.winner(key) == at {
      @left.winner(key) == @left.winner(example) and @right.winner(key) == @right.winner(example)
    }
  } by {
    same_winner(@both, @left, key, example)
    same_winner(@both, @right, key, example)
  }

  Region { left: @left.find(example), right: @right.find(example), example }
}

// Keys that one index can't tell apart can't be told apart by some of its prefixes either.
proof fn same_winner(whole: Index, part: Index, a: Text, b: Text) {
  require includes(whole, part)
  require whole.winner(a) == whole.winner(b)
  claim part.winner(a) == part.winner(b)

  prove every prefix in part.prefixes {
    part.space.is_cover_of(prefix, a) == part.space.is_cover_of(prefix, b)
  }
}
