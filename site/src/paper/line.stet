// Takes one typed line apart, into its wording and the label and stars around that.
import ./question { Wording, letters }

pub type Role = blank | prose | numbered(u32) | option(Int)

// In "*B. Paris", the lead is "*B. " and the wording is "Paris".
pub data Line { role: Role, lead: Text, wording: Wording, tail: Text }

const padding = ascii_set(" \t\r*")
const digits = ascii_set("0123456789")

// Word processors put these after a list's labels, and they come along in a paste.
const no_break_space = "\u{a0}"

pub fn Line.is_starred(self) -> Bool { @lead.has('*') or @tail.has('*') }

pub fn Line.typed(self) -> Text { @lead + @wording + @tail }

pub fn Line.read(typed: Str) -> Line {
  // Nothing that the writer typed is lost.
  claim result.typed() == typed

  (role, start) = read_label(typed)
  end = start + drop_end_padding(typed[start..]).size
  Line { role, lead: typed[..start], wording: typed[start..end], tail: typed[end..] }
}

// Returns the line's role, and where its wording starts.
fn read_label(typed: Str) -> (Role, Int) {
  start = skip_padding(typed)
  if start.is_empty() { return (:blank, typed.size) }
  if after_number(start) is some((number, rest)) {
    return (:numbered(number), typed.size - rest.size)
  }

  if after_letter(start) is some((option, rest)) {
    return (:option(option), typed.size - rest.size)
  }

  (:prose, typed.size - start.size)
}

// Reads past "12.", "12)", "Q12." or "Question 12:".
fn after_number(text: Str) -> (u32, Str)? {
  label = text.trim_prefix("Question ").trim_prefix("Q")
  rest = label.trim_start_chars(digits)
  number = try u32.of(try label[..label.size - rest.size].to_int())
  (number, try after_stop(rest))
}

// Reads past "B.", "b)", "(b)" or "B*.".
fn after_letter(text: Str) -> (Int, Str)? {
  label = text.trim_prefix("(")
  option = try letters.find(try label.first_bytes(1).upper_ascii().get(0))
  (option, try after_stop(label[1..].trim_prefix("*")))
}

// A full stop needs a space after it, so that "3.5 kg" and "e.g." aren't labels.
fn after_stop(text: Str) -> Str? {
  rest = try (text.strip_prefix(")") else text.strip_prefix(".") else text.strip_prefix(":"))
  wording = skip_padding(rest)
  if text.starts_with(")") or rest.is_empty() or wording.size < rest.size { wording } else { none }
}

fn skip_padding(text: Str) -> Str {
  var rest = text.trim_start_chars(padding)
  while rest.strip_prefix(no_break_space) is some(more) { rest = more.trim_start_chars(padding) }

  rest
}

fn drop_end_padding(text: Str) -> Str {
  var rest = text.trim_end_chars(padding)
  while rest.strip_suffix(no_break_space) is some(more) { rest = more.trim_end_chars(padding) }

  rest
}
