// Any line but an option is printed as it was typed. If it was meant for an option, its star would
// show the candidates the answer.
import unicode

pub const label = "stray star"

pub const advice = "If a star marks an answer, put a space after each label, like “2. Where?” and “*B. Paris”, and keep "
  + "to the letters A to H. If not, delete it. A bullet or a footnote needs another mark, like • or †."

// A star is stray if it begins or ends such a line, or is in what looks like a letter's label.
pub fn is_in(typed: Str) -> Bool {
  text = unicode.trim(typed)
  text.starts_with("*") or text.ends_with("*") or has_starred_label(text)
}

// As in "B*.frog", "B.*frog", "(*b) frog" or "J. *frog". Without a stop, "a*b" is no label.
fn has_starred_label(text: Str) -> Bool {
  (before, rest) = unicode.split_prefix_where(text, it => it.is_space() or it is '(' | '*')
  (letters, more) = unicode.split_prefix_where(rest, unicode.is_letter)
  (after, _) = unicode.split_prefix_where(more, it => it.is_space() or it is '.' | ')' | ':' | '*')
  letters.char_count() == 1
    and after.find_in(ascii_set(".):")) is not none
    and (before.has('*') or after.has('*'))
}
