// Takes one typed line apart, into its wording and the label and stars around that.
import ../language/characters {
  chars_join, chars_of, has_ascii, is_blank, is_end_of, same_chars, split_end, split_first,
  split_start,
}
import ./answer_shown
import ./option_line {
  has_one_cut, is_option, is_unseen, letter_at, needs_no_star, option_on, stop_at, takes_a_star,
  without_stars,
}
import ./question { Wording, option_lettered }
import ./spoiler { Spoiler }
import ./stray_star

part proofs/line

pub type Role = blank | prose | numbered(u32) | option(Int)

// In "*B. Paris", the lead is "*B. " and the wording is "Paris".
pub data Line { role: Role, lead: Text, wording: Wording, tail: Text }

const digits = ascii_set("0123456789")

pub fn Line.is_starred(self) -> Bool {
  claim result == (@lead + @tail).has('*')

  @lead.has('*') or @tail.has('*')
}

// Those within the wording don't count.
pub fn Line.star_count(self) -> Int {
  claim result == @lead.count_of('*') + @tail.count_of('*')

  (@lead + @tail).bytes.count(byte => byte == '*')
}

pub fn Line.typed(self) -> Text { @lead + @wording + @tail }

// The line without the spaces at either end.
pub fn Line.trimmed(self) -> Text {
  claim chars_of(result) == unspaced(chars_of(@bytes()))

  typed = @typed()
  split_end(split_start(typed, is_blank).1, is_blank).0
}

pub spec fn unspaced(line: [Char]) -> [Char] {
  start = line.find_where(it => not is_unseen(it)) else return []
  line[start..=(line.find_last_where(it => not is_unseen(it)) else start)]
}

// Why this line can't be printed as it was typed.
pub fn Line.spoiler(self) -> Spoiler? {
  spec line = chars_of(@lead + @wording + @tail)
  claim (result == :stray_star) == (@role is not :option(_) and stray_star.is_stray(line))
  claim (result is not none)
    == (@role is not :option(_) and (stray_star.is_stray(line) or answer_shown.shows_answer(line)))

  if @role is :option(_) { return none }
  typed = @typed()
  if stray_star.is_in(typed) { return :stray_star }
  if answer_shown.is_in(typed) { :answer_shown } else { none }
}

// Whether this is an option, cut where it should be.
pub spec fn Line.is_option(self) -> Bool {
  @role is :option(option)
    and is_option(option, chars_of(@lead), chars_of(@wording), chars_of(@tail))
}

pub spec fn Line.bytes(self) -> [u8] { @lead + @wording + @tail }

pub spec fn Line.chars(self) -> [Char] { chars_of(@lead) + chars_of(@wording) + chars_of(@tail) }

// Whether typing this line out and reading it would give the same line.
pub spec fn Line.reads_back(self) -> Bool {
  opaque

  if @role is :option(_) { return @is_option() }
  option_on(@chars()) is none and any typed: Text {
    typed == @bytes() and Line.read(typed) returns _ and Line.read(typed) == self
  }
}

pub spec fn Line.is_one_line(self) -> Bool {
  not @lead.has('\n') and not @wording.has('\n') and not @tail.has('\n')
}

// The line as it would be typed if it marked no answer. Any other star is left in.
pub spec fn Line.unstarred(self) -> [Char] {
  if @role is not :option(_) { return @chars() }
  without_stars(chars_of(@lead)) + chars_of(@wording) + without_stars(chars_of(@tail))
}

pub fn Line.read(typed: Str) -> Line {
  // Nothing that the writer typed is lost.
  claim result.typed() == typed

  claim (result.role is :option(_)) == (option_on(chars_of(typed)) is not none)
  claim if result.role is :option(_) { result.is_option() }

  // A blank line isn't printed, so it mustn't have any wording.
  claim if result.role == :blank { result.wording.is_empty() }

  (role, after_label) = read_label(typed)
  rest = split_start(after_label, is_padding).1
  (wording, tail) = split_end(rest, is_padding)
  lead = typed[..typed.size - rest.size]
  proof chars_join(lead, rest)
  Line { role, lead, wording, tail }
}

// No kind of space may hide a star at either end of the wording, where it would be printed.
fn is_padding(character: Char) -> Bool { character == '*' or is_blank(character) }

// Returns the line's role, and what follows its label.
fn read_label(typed: Str) -> (Role, Str) {
  spec line = chars_of(typed)
  claim is_end_of(typed, result.1)
  claim if result.0 is :option(option) {
    option_on(line) == option and chars_of(result.1) == line[stop_at(line) + 1..]
  } else {
    option_on(line) is none
  }

  if after_letter(typed) is some((option, rest)) { return (:option(option), rest) }
  start = split_start(typed, is_padding).1
  if after_number(start) is some((number, rest)) { return (:numbered(number), rest) }
  (if start.is_empty() { :blank } else { :prose }, start)
}

// Reads past "12.", "12)", "Q12." or "Question 12:".
fn after_number(text: Str) -> (u32, Str)? {
  claim if result is some((_, rest)) { is_end_of(text, rest) }

  label = text.trim_prefix("Question ").trim_prefix("Q")
  more = label.trim_start_chars(digits)
  number = try u32.of(try label[..label.size - more.size].to_int())
  (stop, rest) = try split_first(more)
  if ends_label(stop, rest) { (number, rest) } else { none }
}

// Reads past "B.", "b)", "(b)" or "B*.".
fn after_letter(typed: Str) -> (Int, Str)? {
  spec line = chars_of(typed)
  claim if result is some((option, rest)) {
    option_on(line) == option
      and chars_of(rest) == line[stop_at(line) + 1..]
      and is_end_of(typed, rest)
  } else {
    option_on(line) is none
  }

  label = skip_one(split_start(typed, is_padding).1, '(')
  prove chars_of(label) == line[letter_at(line)..]
  (letter, more) = try split_first(label)
  option = try option_lettered(letter)
  (stop, rest) = try split_first(skip_one(more, '*'))
  prove line[stop_at(line)] == stop and chars_of(rest) == line[stop_at(line) + 1..]

  // "B.*frog" is no more an option than "B.frog" is, or a star would change what Hunch is shown.
  next = split_start(rest, it => it == '*').1
  if ends_label(stop, next) { (option, rest) } else { none }
}

fn skip_one(text: Str, skipped: Char) -> Str {
  spec chars = chars_of(text)
  claim is_end_of(text, result)
  claim chars_of(result) == if chars.get(0) == skipped { chars[1..] } else { chars }

  if split_first(text) is some((first, rest)) and first == skipped { rest } else { text }
}

// A full stop needs a space after it, so that "3.5 kg" and "e.g." aren't labels.
fn ends_label(stop: Char, rest: Str) -> Bool {
  stop == ')' or (stop is '.' | ':' and is_padding(split_first(rest)?.0 else ' '))
}
