// Takes text apart by its characters. Unlike the helpers in `unicode`, these claim just where they
// cut, so that the rules about stars can be proved from the typed text.
import unicode

// A Text is bytes to the prover, and a space may be several of those.
pub spec fn chars_of(text: [u8]) -> [Char] { utf8_chars(text).map(code => Char.of(code) else '?') }

pub fn chars_in(text: Str) -> List<Char> {
  claim result == chars_of(text)

  text.chars.list()
}

// Text that's pasted brings along no-break and zero-width spaces, byte order marks and marks of
// direction. The joiners U+200C and U+200D aren't blank, since they can change a letter's shape.
pub fn is_blank(character: Char) -> Bool {
  match character {
    '\u{200b}' | '\u{200e}' | '\u{200f}' | '\u{2060}' | '\u{feff}' => true
    '\u{202a}'..='\u{202e}' | '\u{2066}'..='\u{2069}' => true
    else => character.is_space()
  }
}

pub fn split_first(text: Str) -> (Char, Str)? {
  claim (result is none) == text.is_empty()
  claim if result is some((first, rest)) {
    chars_of(text) == [first] + chars_of(rest) and is_end_of(text, rest) and rest.size < text.size
  }

  first = try text.chars.first()
  (first, text[first.utf8_size()..])
}

pub fn split_last(text: Str) -> (Str, Char)? {
  claim (result is none) == text.is_empty()
  claim if result is some((rest, last)) {
    chars_of(text) == chars_of(rest) + [last] and rest.is_prefix_of(text) and rest.size < text.size
  }

  var chars = text.chars
  last = try chars.next_back()
  rest = text[..text.size - last.utf8_size()]
  proof chars_join(rest, text[rest.size..])
  (rest, last)
}

pub spec fn is_end_of(text: [u8], end: [u8]) -> Bool {
  end.size <= text.size and text[text.size - end.size..] == end
}

// The longest run that the text begins with, and then the rest.
pub fn split_start(text: Str, is_in_run: fn(Char) -> Bool) -> (Str, Str) {
  claim result.0 + result.1 == text
  claim chars_of(text) == chars_of(result.0) + chars_of(result.1)
  claim chars_of(result.0).all(is_in_run)
  claim if chars_of(result.1).first() is some(next) { not is_in_run(next) }

  var rest = text
  spec var run = chars_of("")
  while split_first(rest) is some((next, more)) and is_in_run(next) {
    // `rest` is always the end of the text.
    invariant is_end_of(text, rest)

    // `run` is what's been passed over.
    invariant chars_of(text) == run + chars_of(rest) and run.all(is_in_run)

    rest = more
    spec run = run + [next]
  }

  // So the run is the part before `rest`.
  proof chars_join(text[..text.size - rest.size], rest)
  (text[..text.size - rest.size], rest)
}

// The rest, and then the longest run that the text ends with.
pub fn split_end(text: Str, is_in_run: fn(Char) -> Bool) -> (Str, Str) {
  claim result.0 + result.1 == text
  claim chars_of(text) == chars_of(result.0) + chars_of(result.1)
  claim chars_of(result.1).all(is_in_run)
  claim if chars_of(result.0).last() is some(last) { not is_in_run(last) }

  var rest = text
  spec var run = chars_of("")
  while split_last(rest) is some((more, last)) and is_in_run(last) {
    invariant chars_of(text) == chars_of(rest) + run and run.all(is_in_run)

    rest = more
    spec run = [last] + run
  }

  (rest, text[rest.size..])
}

pub proof fn chars_join(one: [u8], other: [u8]) {
  require is_utf8(one)
  claim chars_of(one + other) == chars_of(one) + chars_of(other)
}

// An ASCII byte is never part of a longer character.
pub proof fn has_ascii(text: [u8], byte: u8) {
  require is_utf8(text) and byte < 128
  decreases text.size
  claim chars_of(text).has(Char(byte)) == text.has(byte)

  if text.size > 0 {
    utf8_rest(text)
    has_ascii(text[utf8_width(text[0])..], byte)
  }
}

// So text can be cut on either side of one.
pub proof fn around_ascii(text: [u8], at: Int) {
  require is_utf8(text) and 0 <= at < text.size and text[at] < 128
  claim is_utf8(text[..at]) and is_utf8(text[at + 1..])
  claim chars_of(text) == chars_of(text[..at]) + [Char(text[at])] + chars_of(text[at + 1..])

  utf8_chars_cut(text, at)
}

pub proof fn same_chars(one: [u8], other: [u8]) {
  require is_utf8(one) and is_utf8(other)
  claim (chars_of(one) == chars_of(other)) == (one == other)

  utf8_back(one, other)
  unicode.utf8_decodes_to_scalars(one)
}
