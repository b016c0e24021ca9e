// A note is a line that the writer keeps for herself and her moderator, and is no part of the
// paper.
import ../language/characters { chars_of, has_ascii, is_blank, split_start }
import ./opening { after_opening, opens_with, unindented }
import ./option_line { option_on }

pub table Kind | opening: Str {
  private      | "private:"
  explanation  | "explanation:"
  rationale    | "rationale:"
  why          | "why:"
  accepted     | "accepted:"
}

// This is the rule in README.md.
pub spec fn kind_on(line: [u8]) -> Kind? {
  opaque

  text = unindented(chars_of(line))
  if opens_with(text, "private:") { return :private }
  if opens_with(text, "explanation:") { return :explanation }
  if opens_with(text, "rationale:") { return :rationale }
  if opens_with(text, "why:") { return :why }
  if opens_with(text, "accepted:") { :accepted } else { none }
}

pub spec fn is_note(line: [u8]) -> Bool { kind_on(line) is not none }

pub type Note { pub readonly kind: Kind, pub readonly typed: Text }
  claim kind_on(@typed) == @kind and not @typed.has('\n')

pub fn Note.read(typed: Str) -> Note? {
  require not typed.has('\n')
  claim (result is not none) == is_note(typed)
  claim if result is some(note) { note.typed == typed }

  Note { kind: try kind_of(typed), typed }
}

// What follows the colon, without the spaces that it begins with.
pub fn Note.words(self) -> Str {
  claim @typed.cut(':').1 is some(rest) and chars_of(result) == unindented(chars_of(rest))

  split_start(@typed.cut(':').1 else panic("a note's opening has a colon"), is_blank).1
}

pub fn kind_of(typed: Str) -> Kind? {
  claim result == kind_on(typed)

  // Most lines end here, which matters since each is read again at every keystroke.
  proof has_ascii(typed, ':')
  if not typed.has(':') { return none }

  text = split_start(typed, is_blank).1
  Kind.all.first_where(kind => after_opening(kind.opening, text) is not none)
}

// Of the notes under an option, how many are its own. They come first.
pub fn own_count(below: [Note]) -> Int {
  claim 0 <= result <= below.size
  claim every i in 0..below.size { (i < result) == is_owned(below, i) }

  below.find_where(note => note.kind is not (:why | :accepted)) else below.size
}

// This is the rule in README.md: the note is in an unbroken run of these two kinds.
pub spec fn is_owned(below: [Note], i: Int) -> Bool {
  0 <= i < below.size and every above in 0..=i { below[above].kind is :why | :accepted }
}

// So no option is ever left out of the paper, however a shuffle letters it.
pub proof fn is_no_option(line: [u8]) {
  claim if is_note(line) { option_on(chars_of(line)) is none }
}
