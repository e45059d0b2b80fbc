#!/bin/sh
# A program whose own claims rest on the package's has to prove those again, for its type of value.
# This checks that it can, for the types that are given as arguments, or else for the usual ones.
# Run it from the package's folder. It takes about half a minute for each type.
set -e

package=$PWD
scratch=$(mktemp -d)
trap 'rm -rf "$scratch"' EXIT

stet new "$scratch/user" tool empty
cd "$scratch/user"
stet add "$package" local/fewest
rm -f src/main.tests

if [ $# = 0 ]; then
  set -- Text 'Text?' '(u8, Text)' Depot u8 i8 Duration \
    'Text where 1 <= it.size <= 40' 'Int where 0 <= it <= 47'
fi

for type in "$@"; do
  echo "Values of the type $type"
  cat > src/main.stet <<PROGRAM
import local/fewest { Want }
import local/fewest/prefix
import local/fewest/range

pub data Depot { number: Int, city: Text }
pub type V = $type

pub fn ranges(wants: range.Table<Want<V>>, loaded: range.Table<V>) -> range.Table<V> {
  claim if succeeds { range.meets(wants, result) }

  range.minimize_or_keep(wants, loaded).table()
}

pub fn barred_ranges(wants: range.Table<Want<V>>, loaded: range.BarTable<V>) -> range.BarTable<V> {
  claim if succeeds { result.meets(wants) }

  range.minimize_or_keep_with_bars(wants, loaded, 1).table()
}

pub fn prefixes(wants: prefix.Table<Want<V>>, loaded: prefix.Table<V>) -> prefix.Table<V> {
  claim if succeeds { prefix.meets(wants, result) }

  prefix.minimize_or_keep(wants, loaded).table()
}

pub fn barred_prefixes(
  wants: prefix.Table<Want<V>>,
  loaded: prefix.BarTable<V>,
) -> prefix.BarTable<V> {
  claim if succeeds { result.meets(wants) }

  prefix.minimize_or_keep_with_bars(wants, loaded, 1).table()
}

fn main() {
  _ = ranges(range.Table.new([]), range.Table.new([]))
  _ = barred_ranges(range.Table.new([]), range.BarTable.new([]))
  _ = prefixes(prefix.Table.new(:text, []), prefix.Table.new(:text, []))
  _ = barred_prefixes(prefix.Table.new(:text, []), prefix.BarTable.new(:text, []))
}
PROGRAM

  stet prove --thorough
done
