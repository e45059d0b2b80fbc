// Shows that wants with no obstacle can be met by some table.

part of prefix

// The want at a position isn't an obstacle: it takes a value, or it decides no key, or neither it
// nor any key above it needs a match.
spec fn is_clear<V: Owned + Equal>(wants: Table<Want<V>>, at: Int) -> Bool {
  rule = wants.rules.get(at) else return false
  rule.value.accepts_some_value()
    or not wants.decides_a_key(at)
    or (rule.value.accepts(none) and every outer in wants.index.prefixes {
      if wants.space().is_cover_of(outer, rule.prefix) { is_acceptable(wants.outcome(outer), none) }
    })
}

proof fn nothing_is_missed<V: Owned + Equal>(wants: Table<Want<V>>) {
  require every at in 0..wants.rules.size { is_clear(wants, at) }
  claim can_be_met(wants)

  prove every outer: Text {
    every inner: Text {
      if not is_acceptable(wants.outcome(outer), none)
          and wants.space().has_key(inner)
          and wants.space().is_cover_of(outer, inner) {
        wants.outcome(inner) is some(want) and want.accepts_some_value()
      }
    }
  } by {
    above = wants.decider(outer) else 0
    prove wants.decider(outer) == above
    prove wants.space().is_cover_of(wants.index.prefixes[above], inner)
    at = wants.decider(inner) else 0
    prove wants.decider(inner) == at and is_clear(wants, at)
    if wants.space() is :codes(_) {
      prove outer == inner
    } else {
      prove wants.space().is_cover_of(wants.index.prefixes[above], wants.index.prefixes[at])
      wins_its_prefix(wants.index, outer, above)
    }
  }
}

// The prefix that wins a key also wins itself.
proof fn wins_its_prefix(index: Index, key: Text, at: Int) {
  require index.winner(key) == at
  claim index.winner(index.prefixes[at]) == at
}

// A long but plain table for some wants, given as the value of the rule on each prefix. It has
// rules on whole codes or else on the listed prefixes, wherever a match can't be avoided.
spec fn plain_rule<V: Owned + Equal>(wants: Table<Want<V>>, start: Text) -> V? {
  has_place = wants.space() is :codes(_) or wants.index.prefixes.has(start)
  if not (has_place and is_bound_to_match(wants, start)) { return none }
  match try wants.outcome(start) {
    :exactly(value) | :one_of([value, ..]) | :no_match_or([value, ..]) => value
    else => none
  }
}

spec fn is_bound_to_match<V: Owned + Equal>(wants: Table<Want<V>>, key: Text) -> Bool {
  any outer: Text {
    wants.space().is_cover_of(outer, key) and not is_acceptable(wants.outcome(outer), none)
  }
}

// Whether the plain table has a rule that covers a key, with a prefix longer than `size`.
spec fn has_plain_match<V: Owned + Equal>(wants: Table<Want<V>>, key: Text, size: Int) -> Bool {
  any start: Text {
    start.size > size
      and wants.space().is_cover_of(start, key)
      and plain_rule(wants, start) is not none
  }
}

// If wants pass `can_be_met`, the plain table gives every key an acceptable outcome.
pub proof fn plain_table_meets<V: Owned + Equal>(wants: Table<Want<V>>, key: Text, start: Text) {
  require can_be_met(wants), wants.space().has_key(key)
  claim has_plain_match(wants, key, -1) or is_acceptable(wants.outcome(key), none)
  claim if wants.space().is_cover_of(start, key)
      and plain_rule(wants, start) is some(value)
      and not has_plain_match(wants, key, start.size) {
    is_acceptable(wants.outcome(key), value)
  }

  if wants.space() is not :codes(_) and wants.decider(key) is some(at) {
    own = wants.index.prefixes[at]
    wins_its_prefix(wants.index, key, at)
    prove is_acceptable(wants.outcome(key), none) or plain_rule(wants, own) is not none
    if wants.space().is_cover_of(start, key) and plain_rule(wants, start) is not none {
      prove every outer: Text {
        if wants.space().is_cover_of(outer, start) { wants.space().is_cover_of(outer, own) }
      }

      prove is_bound_to_match(wants, own)
      prove plain_rule(wants, own) is not none or wants.outcome(own) is some(:anything)
    }
  }
}
