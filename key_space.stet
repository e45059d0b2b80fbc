// Says which texts are keys, and which keys a prefix covers.

pub type KeySpace =
  // Any text. A prefix covers every key that starts with it.
  | text
  // Any text, with names between this separator. A prefix only covers whole names, so "src" covers
  // "src" and "src/a", but not "src2".
  | paths(Ascii)
  // Codes of one length. They're finitely many, so a prefix can be split into its longer ones.
  | codes(Codes)

pub data Codes { alphabet: Alphabet, length: CodeLength }

// One or more ASCII characters, all different.
pub type Alphabet = Text
  where it.size > 0 and it.bytes.all(symbol => symbol < 128) and has_no_repeats(it)

// Looking for a code takes a stack frame for each of its symbols.
pub type CodeLength = Int where 0 <= it <= 1024

fn has_no_repeats(symbols: [u8]) -> Bool { Set.of(symbols).size == symbols.size }

// Whether some key starts with this.
pub fn KeySpace.is_prefix(self, prefix: [u8]) -> Bool {
  :codes(codes) = self else return true
  prefix.size <= codes.length and prefix.all(symbol => codes.alphabet.bytes.has(symbol))
}

pub fn KeySpace.is_key(self, key: [u8]) -> Bool {
  :codes(codes) = self else return true
  key.size == codes.length and @is_prefix(key)
}

// Whether the first `size` bytes of a key make a prefix that covers it.
pub fn KeySpace.can_cut(self, key: [u8], size: Int) -> Bool {
  if not (0 <= size <= key.size) { return false }
  :paths(separator) = self else return true
  size == 0 or size == key.size or key[size - 1] == separator or key[size] == separator
}

pub fn KeySpace.covers(self, prefix: [u8], key: [u8]) -> Bool {
  key.starts_with(prefix) and @can_cut(key, prefix.size)
}

pub spec fn KeySpace.covers_except(self, prefix: Text, exceptions: [Text], key: Text) -> Bool {
  @covers(prefix, key) and not any exception in exceptions { @covers(exception, key) }
}
