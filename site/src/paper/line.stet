// Takes one typed line apart, into its wording and the label and stars around that.
import unicode
import ../language/characters { chars_of }
import ./question { Wording, letters }
import ./stray_star

pub type Role = blank | prose | numbered(u32) | option(Int)

// In "*B. Paris", the lead is "*B. " and the wording is "Paris".
pub data Line { role: Role, lead: Text, wording: Wording, tail: Text }

const padding = ascii_set(" \t\r*")
const digits = ascii_set("0123456789")

// Word processors put these after a list's labels, and they come along in a paste.
const no_break_space = "\u{a0}"

pub fn Line.is_starred(self) -> Bool { @lead.has('*') or @tail.has('*') }

pub fn Line.typed(self) -> Text { @lead + @wording + @tail }

pub fn Line.has_stray_star(self) -> Bool {
  claim result
    == (@role is not :option(_) and stray_star.is_stray(chars_of(@lead + @wording + @tail)))

  @role is not :option(_) and stray_star.is_in(@typed())
}

pub fn Line.read(typed: Str) -> Line {
  // Nothing that the writer typed is lost.
  claim result.typed() == typed

  (role, label_end) = read_label(typed)
  start = label_end + unicode.split_prefix_where(typed[label_end..], is_outside_wording).0.size
  end = start + unicode.split_suffix_where(typed[start..], is_outside_wording).0.size
  Line { role, lead: typed[..start], wording: typed[start..end], tail: typed[end..] }
}

// No kind of space may hide a star at either end of the wording, where it would be printed.
fn is_outside_wording(character: Char) -> Bool { character == '*' or character.is_space() }

// Returns the line's role, and where its label ends.
fn read_label(typed: Str) -> (Role, Int) {
  start = skip_padding(typed)
  if start.is_empty() { return (:blank, typed.size) }
  if after_number(start) is some((number, rest)) {
    return (:numbered(number), typed.size - rest.size)
  }

  if after_letter(start) is some((option, rest)) {
    return (:option(option), typed.size - rest.size)
  }

  (:prose, typed.size - start.size)
}

// Reads past "12.", "12)", "Q12." or "Question 12:".
fn after_number(text: Str) -> (u32, Str)? {
  label = text.trim_prefix("Question ").trim_prefix("Q")
  rest = label.trim_start_chars(digits)
  number = try u32.of(try label[..label.size - rest.size].to_int())
  (number, try after_stop(rest))
}

// Reads past "B.", "b)", "(b)" or "B*.".
fn after_letter(text: Str) -> (Int, Str)? {
  label = text.trim_prefix("(")
  option = try letters.find(try label.first_bytes(1).upper_ascii().get(0))
  rest = label[1..].trim_prefix("*")

  // "B.*frog" is no more an option than "B.frog" is, or a star would change what Hunch is shown.
  if after_stop(rest.replace("*", "")) is none { return none }
  (option, try after_stop(rest))
}

// A full stop needs a space after it, so that "3.5 kg" and "e.g." aren't labels.
fn after_stop(text: Str) -> Str? {
  rest = try (text.strip_prefix(")") else text.strip_prefix(".") else text.strip_prefix(":"))
  wording = skip_padding(rest)
  if text.starts_with(")") or rest.is_empty() or wording.size < rest.size { wording } else { none }
}

fn skip_padding(text: Str) -> Str {
  var rest = text.trim_start_chars(padding)
  while rest.strip_prefix(no_break_space) is some(more) { rest = more.trim_start_chars(padding) }

  rest
}
