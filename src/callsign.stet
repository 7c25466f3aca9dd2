// Callsigns, and what it means for two of them to be one edit apart.
must not panic

pub const max_size = 16

// The characters are followed by zeros, as they are in a spot record. Each callsign has just one
// such form, so calls compare and sort as their text does.
pub type Call { pub readonly padded: [u8; max_size] }
  claim is_padded_call(@padded)

Call is Ordered

Call is Shown {
  fn text(self) -> Text { @characters().utf8_lossy() }
}

fn is_call_character(byte: u8) -> Bool { byte is 'A'..='Z' | '0'..='9' | '/' }

// What README.md says that a call is. It shares nothing with the code's own test.
pub spec fn is_call(text: [u8]) -> Bool {
  1 <= text.size <= 16
    and every byte in text { 'A' <= byte <= 'Z' or '0' <= byte <= '9' or byte == '/' }
}

fn is_padded_call(padded: [u8; max_size]) -> Bool {
  claim result == any size in 0..=16 {
    is_call(padded[..size]) and every byte in padded[size..] { byte == 0 }
  }

  size = padded.find_or_end(0)
  size > 0 and padded[..size].all(is_call_character) and padded[size..].all(byte => byte == 0)
}

pub fn Call.from_padded(padded: [u8; max_size]) -> Call? {
  if is_padded_call(padded) { Call { padded } } else { none }
}

// Accepts 1 to 16 letters, digits and slashes, in either case.
pub fn Call.parse(text: [u8]) -> Call? {
  spec capitals = text.map(byte => byte.upper_ascii())
  claim (result is not none) == is_call(capitals)
  claim if result is some(call) { call.characters() == capitals }

  if text.size > max_size or text.has(0) { return none }
  var padded = [u8(0); max_size]
  for at, byte in text { padded[at] = byte.upper_ascii() }
  Call.from_padded(padded)
}

pub fn Call.characters(self) -> [u8] {
  claim result == @padded[..result.size] and not result.has(0)
  claim every at in result.size..max_size { @padded[at] == 0 }

  @padded[..@padded.find_or_end(0)]
}

// So a tie between two calls, or two busts, is settled in ASCII order.
pub proof fn calls_compare_as_text(a: Call, b: Call) {
  claim (a == b) == (a.characters() == b.characters())
  claim (a < b) == (a.characters() < b.characters())
}

// Whether changing, adding or dropping one character turns `a` into `b`.
pub spec fn one_edit_apart(a: [u8], b: [u8]) -> Bool {
  (any at in 0..a.size { changes_at(a, b, at) or drops_at(a, b, at) })
    or (any at in 0..b.size { drops_at(b, a, at) })
}

pub spec fn changes_at(a: [u8], b: [u8], at: Int) -> Bool {
  0 <= at < a.size == b.size
    and a[at] != b[at]
    and a[..at] == b[..at]
    and a[at + 1..] == b[at + 1..]
}

pub spec fn drops_at(a: [u8], b: [u8], at: Int) -> Bool {
  0 <= at < a.size == b.size + 1 and a[..at] == b[..at] and a[at + 1..] == b[at..]
}

pub fn Call.is_one_edit_from(self, other: Call) -> Bool {
  claim result == one_edit_apart(@characters(), other.characters())
  claim if result { self != other }

  is_one_edit(@characters(), other.characters())
}

// If one edit will do, it can be made at the first place where the two differ.
fn is_one_edit(a: [u8], b: [u8]) -> Bool {
  claim result == one_edit_apart(a, b)

  var at: Size = 0
  while at < a.size and at < b.size and a[at] == b[at] { at += 1 }
  match a.size - b.size {
    0 => at < a.size and a[at + 1..] == b[at + 1..]
    1 => a[at + 1..] == b[at..]
    -1 => b[at + 1..] == a[at..]
    else => false
  }
}
