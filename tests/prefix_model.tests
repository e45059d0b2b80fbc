// Slow, plain versions of what prefix tables do, and small inputs to try them on.

import random { Rng }
import ../fewest { Action, Want }
import ../prefix { KeySpace, Rule }

// A small key space. Its prefixes are the texts of up to `depth` symbols.
pub data World { space: KeySpace, symbols: List<Text>, depth: Int }

// "é" and "è" share their first byte, and "." sorts before "/".
pub fn worlds() -> List<World> {
  [
    World { space: prefix.codes("01", 4), symbols: ["0", "1"], depth: 4 },
    World { space: prefix.codes("cab", 3), symbols: ["a", "b", "c"], depth: 3 },
    World { space: prefix.codes("x", 2), symbols: ["x"], depth: 2 },
    World { space: :text, symbols: ["a", "é", "è"], depth: 3 },
    World { space: :paths('/'), symbols: ["a", ".", "/"], depth: 3 },
  ]
}

// Deeper ones, and ones with the lowest and highest ASCII, long characters or another separator.
pub fn odd_worlds() -> List<World> {
  [
    World { space: prefix.codes("10", 5), symbols: ["0", "1"], depth: 5 },
    World { space: prefix.codes("\u{7f}\u{0}/", 3), symbols: ["\u{0}", "/", "\u{7f}"], depth: 3 },
    World { space: :text, symbols: ["\u{0}", "😀", "😁"], depth: 3 },
    World { space: :paths('/'), symbols: ["é", "è", "/"], depth: 3 },
    World { space: :paths('~'), symbols: ["\u{0}", "~"], depth: 5 },
  ]
}

fn World.texts(self, max_symbols: Int) -> List<Text> {
  if max_symbols == 0 { return [""] }
  [Text("")] + @texts(max_symbols - 1).flat_map(rest => @symbols.map(symbol => symbol + rest))
}

pub fn World.prefixes(self) -> List<Text> { @texts(@depth) }

// Every code, or else the prefixes and the texts that are one symbol longer.
pub fn World.keys(self) -> List<Text> {
  if @space is :codes(_) {
    @prefixes().filter(key => key.size == @depth)
  } else {
    @texts(@depth + 1)
  }
}

// For each prefix and key, those that are directly under it.
pub fn World.children(self) -> Map<Text, List<Text>> {
  texts = Set.of(@prefixes() + @keys())
  var children = Map.of(texts.keys(), text => (text, List<Text>()))
  for text in texts {
    for size in reverse 0..text.size {
      above = text.slice(0, size) else continue
      if @is_under(text, above) {
        children[above].push(text)
        break
      }
    }
  }

  children
}

// Up to `max_count` different prefixes, in any order. Short ones are likelier, so that they nest.
pub fn World.random_prefixes(self, edit rng: Rng, max_count: Int) -> List<Text> {
  var prefixes = List<Text>()
  for _ in 0..rng.between(0, max_count) {
    symbols = List.filled_by(rng.between(0, @depth), _ => @symbols[rng.below(@symbols.size)])
    prefixes.push_unique(symbols.join(""))
  }

  prefixes
}

pub fn World.random_rules(self, edit rng: Rng) -> List<Rule<Int>> {
  @random_prefixes(edit rng, 12).map(start => rule(start, rng.below(3)))
}

pub fn World.random_rules_and_bars(self, edit rng: Rng) -> List<Rule<Action<Int>>> {
  @random_rules(edit rng).map(each => {
    rule(each.prefix, if rng.chance(0.35) { Action<Int>.bar } else { :gives(each.value) })
  })
}

pub fn World.is_under(self, key: Str, start: Str) -> Bool {
  if @space is :paths(separator) and start != "" and start.bytes.last() != separator {
    key == start or key.starts_with("{start}{Char(separator)}")
  } else {
    key.starts_with(start)
  }
}

pub fn World.best_rule<V: Owned + Copy>(self, rules: [Rule<V>], key: Str) -> Rule<V>? {
  rules.filter(each => @is_under(key, each.prefix)).max_by(each => each.prefix.size)
}

pub fn World.resolve<V: Owned + Copy>(self, rules: [Rule<V>], key: Str) -> V? {
  @best_rule(rules, key)?.value
}

pub fn World.resolve_with_bars(self, rules: [Rule<Action<Int>>], key: Str) -> Int? {
  match try @resolve(rules, key) {
    :gives(value) => value
    :bar => none
  }
}

// Whether each rule decides some key. Of two with the same prefix, only one can.
pub fn World.is_all_used<V: Owned + Copy>(self, rules: [Rule<V>]) -> Bool {
  Set.of(@keys().filter_map(key => @best_rule(rules, key)?.prefix)).size == rules.size
}

// The same rules, as those of a table that may have bars.
pub fn as_actions<V: Owned + Copy>(rules: [Rule<V>]) -> List<Rule<Action<V>>> {
  rules.map(each => rule(each.prefix, Action<V>.gives(each.value)))
}

pub fn rule<V: Owned>(start: Str, take value: V) -> Rule<V> { Rule { prefix: start, value } }

pub fn exactly<V: Owned>(start: Str, take value: V) -> Rule<Want<V>> {
  Rule { prefix: start, value: :exactly(value) }
}

pub fn no_match(start: Str) -> Rule<Want<Text>> { Rule { prefix: start, value: :no_match } }

pub fn gives(start: Str, value: Str) -> Rule<Action<Text>> {
  Rule { prefix: start, value: :gives(value) }
}

pub fn bar(start: Str) -> Rule<Action<Text>> { Rule { prefix: start, value: :bar } }
