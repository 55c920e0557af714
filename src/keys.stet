// The values of keys, and how they're spelled in the names of folders and files.

// An empty value is `:present([])`.
pub type Value = missing | present(List<u8>)

// How Hive, Spark and DuckDB spell a missing value.
pub const missing_mark: [u8] = "__HIVE_DEFAULT_PARTITION__".bytes

// The same word as a real value. Its first byte is escaped to keep the two apart.
const escaped_mark: [u8] = "%5F_HIVE_DEFAULT_PARTITION__".bytes

// These are the bytes that Hive escapes, and the comma, which ends a key in a file's name.
fn needs_escape(byte: u8) -> Bool {
  byte is 0..=31 | 127 | '"' | '#' | '%' | '\'' | '*' | ',' | '/' | ':' | '=' | '?'
    or byte is '[' | '\\' | ']' | '^' | '{'
}

fn hex_digit(number: u8) -> u8 {
  require number < 16

  if number < 10 { '0' + number } else { 'A' + (number - 10) }
}

fn hex_number(digit: u8) -> u8? {
  match digit {
    '0'..='9' => digit - '0'
    'A'..='F' => digit - 'A' + 10
    'a'..='f' => digit - 'a' + 10
    else => none
  }
}

fn escape(bytes: [u8]) -> List<u8> {
  claim result == escaped(bytes)

  var spelling = List<u8>()
  for byte in bytes {
    if needs_escape(byte) {
      spelling.extend(['%', hex_digit(byte / 16), hex_digit(byte % 16)])
    } else {
      spelling.push(byte)
    }
  }

  spelling
}

// As in Hive, a % that isn't followed by two hex digits stands for itself.
fn unescape(spelling: [u8]) -> List<u8> {
  claim result == unescaped(spelling)

  var bytes = List<u8>(), at: Size = 0
  while at < spelling.size {
    invariant at <= spelling.size and bytes + unescaped(spelling[at..]) == unescaped(spelling)

    if spelling[at] == '%'
        and at + 2 < spelling.size
        and hex_number(spelling[at + 1]) is some(high)
        and hex_number(spelling[at + 2]) is some(low) {
      bytes.push(high * 16 + low)
      at += 3
    } else {
      bytes.push(spelling[at])
      at += 1
    }
  }

  bytes
}

// Returns what follows the = in a name.
pub fn spell(value: Value) -> List<u8> {
  // A value can't add a folder to a path, or a key to a name.
  claim every byte in result { byte is not '/' | ',' | '=' | 0 }
  claim stands_for(result, value)

  proof if value is :present(bytes) { escaping_is_undone(bytes, []) }
  match value {
    :missing => copy missing_mark
    :present(bytes) => if bytes == missing_mark { copy escaped_mark } else { escape(bytes) }
  }
}

pub fn read_spelling(spelling: [u8]) -> Value {
  claim stands_for(spelling, result)

  if spelling == missing_mark { :missing } else { :present(unescape(spelling)) }
}

// Whether a reader takes this spelling to mean this value.
pub spec fn stands_for(spelling: [u8], value: Value) -> Bool {
  match value {
    :missing => spelling == missing_mark
    :present(bytes) => spelling != missing_mark and unescaped(spelling) == bytes
  }
}

pub fn of_text(text: Str) -> Value { :present(copy text.bytes) }

pub proof fn spelling_reads_back(value: Value) { claim read_spelling(spell(value)) == value }

// In particular, a missing value and an empty one aren't spelled alike.
pub proof fn spellings_differ(first: Value, second: Value) {
  require first != second

  claim spell(first) != spell(second)

  // Both would read back as the same value.
  spelling_reads_back(first)
  spelling_reads_back(second)  // But each reads back as itself.
}

spec fn escaped_byte(byte: u8) -> [u8] {
  if needs_escape(byte) { ['%', hex_digit(byte / 16), hex_digit(byte % 16)] } else { [byte] }
}

spec fn escaped(bytes: [u8]) -> [u8] {
  claim every byte in result { byte is not '/' | ',' | '=' | 0 }

  last = bytes.last() else return []
  escaped(bytes[..bytes.size - 1]) + escaped_byte(last)
}

spec fn unescaped(spelling: [u8]) -> [u8] {
  claim if not spelling.has('%') { result == spelling }

  first = spelling.first() else return []
  if first == '%'
      and spelling.size > 2
      and hex_number(spelling[1]) is some(high)
      and hex_number(spelling[2]) is some(low) {
    [u8(high * 16 + low)] + unescaped(spelling[3..])
  } else {
    [first] + unescaped(spelling[1..])
  }
}

proof fn escaping_is_undone(bytes: [u8], rest: [u8]) {
  claim unescaped(escaped(bytes) + rest) == bytes + unescaped(rest)

  if bytes.last() is some(last) {
    escaping_is_undone(bytes[..bytes.size - 1], escaped_byte(last) + rest)
  }
}
