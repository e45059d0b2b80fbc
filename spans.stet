// Cuts the line of Ints into spans, within each of which the same rule of a first-match list wins.

import ./range { Rule }

// The keys from `low` to `high`, inclusive, and something that holds for all of them.
pub data Span<T: Owned> { low: Int, high: Int, label: T }

// The position of the rule that decides a key, or none if no rule does.
pub type Winner = Int?

// The spans are in order, and hold every Int once.
pub spec fn is_tiling<T: Owned>(spans: [Span<T>]) -> Bool {
  spans.size > 0 and spans[spans.size - 1].high == Int.max_value() and is_unbroken(spans)
}

// The spans start at the lowest Int, and each goes on from the one before.
pub spec fn is_unbroken<T: Owned>(spans: [Span<T>]) -> Bool {
  every i, span in spans {
    span.low <= span.high
      and span.low == if i == 0 { Int.min_value() } else { spans[i - 1].high + 1 }
  }
}

// Of the rules from `start` up to `end`, `winner` is the first that covers the key.
pub spec fn wins<V: Owned>(
  rules: [Rule<V>],
  start: Int,
  end: Int,
  key: Int,
  winner: Winner,
) -> Bool {
  (every i in start..(winner else end) {
    not (0 <= i < rules.size and rules[i].low <= key <= rules[i].high)
  })
    and if winner is some(at) {
      0 <= start <= at < end <= rules.size and rules[at].low <= key <= rules[at].high
    }
}

// The spans give the winner for every key, among the rules from `start` up to `end`.
pub spec fn resolves<V: Owned>(
  spans: [Span<Winner>],
  rules: [Rule<V>],
  start: Int,
  end: Int,
) -> Bool {
  is_tiling(spans) and every span in spans {
    every key: Int {
      if span.low <= key <= span.high { wins(rules, start, end, key, span.label) }
    }
  }
}

// Returns the position of the span that holds a key.
internal fn locate<T: Owned>(spans: [Span<T>], key: Int) -> Int {
  proved require is_tiling(spans)
  claim 0 <= result < spans.size and spans[result].low <= key <= spans[result].high

  spans.partition_point(span => span.high < key)
}

// Cuts the line wherever either tiling does. Each span is labeled with the positions of the two
// that it lies in.
internal fn overlay(left: [Span<Winner>], right: [Span<Winner>]) -> List<Span<(Int, Int)>> {
  proved require is_tiling(left) and is_tiling(right)
  claim is_tiling(result)
  claim every span in result {
    lies_in(span, left, span.label.0) and lies_in(span, right, span.label.1)
  }

  var spans = List<Span<(Int, Int)>>(), low = Int.min_value(), i = 0, j = 0
  spans.reserve(left.size + right.size)
  loop {
    invariant 0 <= i < left.size and left[i].low <= low <= left[i].high
    invariant 0 <= j < right.size and right[j].low <= low <= right[j].high
    invariant is_unbroken(spans)
    invariant low == if spans.size == 0 { Int.min_value() } else { spans[spans.size - 1].high + 1 }
    invariant every span in spans {
      lies_in(span, left, span.label.0) and lies_in(span, right, span.label.1)
    }

    decreases left.size - i + right.size - j

    high = min(left[i].high, right[j].high)
    spans.push(Span { low, high, label: (i, j) })
    if high == Int.max_value() { return spans }
    if left[i].high == high { i += 1 }
    if right[j].high == high { j += 1 }
    low = high + 1
  }
}

pub spec fn lies_in(span: Span<(Int, Int)>, spans: [Span<Winner>], at: Int) -> Bool {
  0 <= at < spans.size and spans[at].low <= span.low and span.high <= spans[at].high
}

// Finds the winners among the rules from `start` up to `end`. It lays the first half over the
// second, so it takes n log n steps however the rules overlap.
internal fn resolve<V: Owned>(rules: [Rule<V>], start: Int, end: Int) -> List<Span<Winner>> {
  proved require 0 <= start <= end <= rules.size
  proved require every rule in rules { rule.low <= rule.high }
  claim resolves(result, rules, start, end)
  decreases end - start

  if start >= end {
    return [Span { low: Int.min_value(), high: Int.max_value(), label: none }]
  }

  if start + 1 == end { return resolve_one(rules, start) }

  middle = start + (end - start) / 2
  upper = resolve(rules, start, middle)
  lower = resolve(rules, middle, end)
  overlay(upper, lower).map(span => Span<Winner> {
    low: span.low,
    high: span.high,
    label: upper[span.label.0].label else lower[span.label.1].label,
  })
}

fn resolve_one<V: Owned>(rules: [Rule<V>], at: Int) -> List<Span<Winner>> {
  proved require 0 <= at < rules.size and rules[at].low <= rules[at].high
  claim resolves(result, rules, at, at + 1)

  low = rules[at].low
  high = rules[at].high
  var spans = List<Span<Winner>>()
  if low > Int.min_value() {
    spans.push(Span { low: Int.min_value(), high: low - 1, label: none })
  }

  spans.push(Span { low, high, label: at })
  if high < Int.max_value() {
    spans.push(Span { low: high + 1, high: Int.max_value(), label: none })
  }

  spans
}
