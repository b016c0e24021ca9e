// Finds the labels of options in stems and headings, as in "choose A". A shuffle never rewrites
// those lines, so it has to leave such options where they are.
import unicode
import ../language/characters { is_blank }
import ../language/words { word_set }
import ./phrase { Phrase, is_opening_quote }
import ./question { Question }

const choosing_words = word_set("choose select mark option choice")

// These make a list of two labels, as in "A or B" and "A to D".
const between_labels = word_set("and or through thru to")

// It has one of the question's own labels, or says something like "option b".
pub fn stem_names_an_option(asked: Question) -> Bool {
  var is_mid_sentence = false
  for wording in asked.stem {
    line = Phrase(wording)

    // Unlike an option, a stem may say "Choose the best answer. A cook…" and name nothing.
    if line.letters.any(i => line.is_after_option_word(i) and not line.is_opening_article(i)) {
      return true
    }

    for i in 0..line.words.size {
      option = label_at(line, i, is_mid_sentence) else continue
      if option < asked.options.size { return true }
    }

    // A line that's broken after "choose" goes on in the next.
    is_mid_sentence =
      line.words.last() is some(last) and last.end == wording.size and choosing_words.has(last.text)
  }

  false
}

// The options that a heading tells candidates to choose.
pub fn chosen_in(heading: Str) -> List<Int> {
  // Most lines of a long passage end here.
  lower = heading.lower_ascii()
  if not choosing_words.any(word => lower.contains(word)) { return [] }

  line = Phrase(heading)
  var chosen = List<Int>()
  for i in 1..line.words.size {
    if not choosing_words.has(line.word(i - 1)) { continue }
    option = label_at(line, i) else continue
    is_straight_after = line.gap_after(i - 1) is some(gap) and gap.chars.all(leads_to_a_label)
    if is_straight_after and not opens_list(line, i) { chosen.push(option) }
  }

  chosen
}

fn leads_to_a_label(character: Char) -> Bool {
  is_blank(character) or is_opening_quote(character) or character is ':' | '(' | '['
}

// The option that a word names, if it's a capital standing alone or a letter in parentheses.
fn label_at(line: Phrase, i: Int, is_mid_sentence: Bool = false) -> Int? {
  word = try line.words.get(i)
  option = try line.option_at(i)
  (before, after) = (line.text[..word.start], line.text[word.end..])
  if before.ends_with("(") and after.starts_with(")") { return option }
  if not word.is_capitalized or (before.ends_with("°") and word.text[..] is "c" | "f") {
    return none
  }

  if line.is_opening_article(i, is_mid_sentence) { none } else { option }
}

// As the A of "A, B or C", "(a) to (d)" or "A–D" does.
fn opens_list(line: Phrase, i: Int) -> Bool {
  gap = line.gap_after(i) else return false
  marks = gap.chars.list().filter(it => not is_blank(it) and not is_around_a_label(it))
  if between_labels.has(line.word(i + 1)) {
    marks.is_empty() and label_at(line, i + 2) is not none
  } else {
    marks.all(is_list_mark) and label_at(line, i + 1) is not none
  }
}

fn is_list_mark(character: Char) -> Bool {
  character is ',' | '/' | '&' or unicode.category(character) == :dash_punctuation
}

fn is_around_a_label(character: Char) -> Bool {
  is_opening_quote(character) or character is '”' | '’' | '»' | '(' | ')' | '[' | ']'
}
