// Alphabetical order, for choosing among texts in a way that doesn't depend on where they stand.
import unicode

// Sorts by the letters alone, then by their accents, and then with capitals first. Only equal texts
// have equal keys.
pub fn alphabetical(text: Str) -> (List<Char>, Text, List<Bool>, Text) {
  lower = unicode.nfd(unicode.lower(text))
  letters = lower.chars.list().filter(it => unicode.mark_category(it) is none)
  (letters, lower, text.chars.list().map(it => not unicode.is_upper(it)), text)
}
