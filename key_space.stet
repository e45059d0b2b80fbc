// Says which texts are keys, and which keys a prefix covers.

pub type KeySpace =
  // Any text. A prefix covers every key that starts with it.
  | text
  // Any text, with names between this separator. A prefix only covers whole names, so "src" covers
  // "src" and "src/a", but not "src2".
  | paths(Ascii)
  // Codes of one length. They're finitely many, so a prefix can be split into its longer ones.
  | codes(Codes)

pub data Codes { alphabet: Alphabet, length: CodeLength }

// One or more ASCII characters, all different.
pub type Alphabet = Text
  where it.size > 0 and it.bytes.all(symbol => symbol < 128) and has_no_repeats(it)

// Looking for a code takes a stack frame for each of its symbols.
pub type CodeLength = Int where 0 <= it <= 1024

fn has_no_repeats(symbols: [u8]) -> Bool { Set.of(symbols).size == symbols.size }

// Whether some key starts with this.
pub fn KeySpace.is_prefix(self, prefix: [u8]) -> Bool {
  claim result == @has_prefix(prefix)

  :codes(codes) = self else return true
  prefix.size <= codes.length and prefix.all(symbol => codes.alphabet.bytes.has(symbol))
}

pub fn KeySpace.is_key(self, key: [u8]) -> Bool {
  claim result == @has_key(key)

  :codes(codes) = self else return true
  key.size == codes.length and @is_prefix(key)
}

// Whether the first `size` bytes of a key make a prefix that covers it.
pub fn KeySpace.can_cut(self, key: [u8], size: Int) -> Bool {
  claim result == @has_cut(key, size)

  if not (0 <= size <= key.size) { return false }
  :paths(separator) = self else return true
  size == 0 or size == key.size or key[size - 1] == separator or key[size] == separator
}

pub fn KeySpace.covers(self, prefix: [u8], key: [u8]) -> Bool {
  claim result == @is_cover_of(prefix, key)

  // A path's prefix is the whole key, or a folder that the key is in.
  claim result
    == if self is :paths(separator) and prefix.size > 0 and prefix.last() != separator {
      key == prefix or (prefix + [separator]).is_prefix_of(key)
    } else {
      prefix.is_prefix_of(key)
    }

  key.starts_with(prefix) and @can_cut(key, prefix.size)
}

// Claims use the words below, and not the code above. A slip in that code then can't change what
// they mean, and an importer's proofs needn't show that their texts are short enough for code.

pub spec fn KeySpace.has_prefix(self, prefix: [u8]) -> Bool {
  if self is :codes(codes) {
    prefix.size <= codes.length and every symbol in prefix { codes.alphabet.bytes.has(symbol) }
  }
}

pub spec fn KeySpace.has_key(self, key: [u8]) -> Bool {
  if self is :codes(codes) { key.size == codes.length and @has_prefix(key) }
}

pub spec fn KeySpace.has_cut(self, key: [u8], size: Int) -> Bool {
  0 <= size <= key.size
    and if self is :paths(separator) and 0 < size < key.size {
      key[size - 1] == separator or key[size] == separator
    }
}

pub spec fn KeySpace.is_cover_of(self, prefix: [u8], key: [u8]) -> Bool {
  key.starts_with(prefix) and @has_cut(key, prefix.size)
}

pub spec fn KeySpace.covers_except(self, prefix: Text, exceptions: [Text], key: Text) -> Bool {
  @is_cover_of(prefix, key) and not any exception in exceptions { @is_cover_of(exception, key) }
}
