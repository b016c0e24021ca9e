// Splits English into words, and finds the root that "conducts" and "conduction" share.
import unicode

// `text` is in lower case. `start` and `end` are offsets in the bytes that it was read from.
pub data Word { text: Text, root: Text, start: Int, end: Int, is_capitalized: Bool }

// These say nothing about a subject, or are just the language of exams.
const filler = word_set("""
  a about above after all also always am among an and another any are as at be because been before
  being below best between both but by call called can cannot choose correct could describe
  describes did do does during each either every example false few following for from give gives
  had has have he her here him his how i if in into is it its just known least less like likely
  made main make makes many may me mean means might more most much must my name neither never no
  none nor not of off often on one only or other others our out over own s same select shall she
  should so some statement statements such t take takes term than that the their them then there
  these they this those through to too true under until up us use used uses usually very was we
  were what when where which while who whom whose why will with within without would you your
  """)

// Longer endings come first, so that "ation" is tried before "ion".
const endings: List<Text> = [
  "ation", "ating", "ated", "ator", "ical", "ment", "ness", "ate", "ing", "ion", "ism", "ity",
  "ive", "al", "ed", "er", "ic", "ly", "or", "e", "y",
]

const shortest_root = 4

pub fn word_set(text: Str) -> Set<Text> { Set.of(text.words().list().map(word => Text(word))) }

// A capital A after the start of a line is a name, as in "vitamin A".
pub fn Word.has_meaning(self) -> Bool {
  not filler.has(@text) or (@text == "a" and @is_capitalized and @start > 0)
}

pub spec fn are_in_order(words: [Word], end: Int) -> Bool {
  every i, word in words {
    0 <= word.start < end and every earlier in 0..i { words[earlier].start < word.start }
  }
}

pub fn words_in(text: Str) -> List<Word> {
  claim are_in_order(result, text.size)

  var found = List<Word>(), start = 0
  for (at, character) in unicode.char_indices(text) {
    invariant are_in_order(found, start)

    if is_in_word(character) or is_inside_number(text, at) { continue }
    if start < at { found.push(word_at(text, start, at)) }
    start = at + character.utf8_size()
  }

  if start < text.size { found.push(word_at(text, start, text.size)) }
  found
}

fn is_in_word(character: Char) -> Bool { character.is_digit() or unicode.is_letter(character) }

// This keeps "3.5" and "1,000" whole.
fn is_inside_number(text: Str, at: Int) -> Bool {
  text[at] is '.' | ','
    and 0 < at < text.size - 1
    and text[at - 1].is_digit()
    and text[at + 1].is_digit()
}

fn word_at(source: Str, start: Int, end: Int) -> Word {
  claim result.start == start

  text = unicode.lower(source[start..end])
  is_capitalized = source[start..end].chars.first() is some(first) and unicode.is_upper(first)
  Word { root: root_of(text), text, start, end, is_capitalized }
}

fn root_of(word: Str) -> Text {
  var root = singular_of(word)
  for ending in endings {
    if root.ends_with(ending) and root.size - ending.size >= shortest_root {
      root.truncate(root.size - ending.size)
    }
  }

  root
}

// Returns the word itself unless it looks like a regular plural.
pub fn singular_of(word: Str) -> Text {
  if word.size <= 3 or ["ss", "us", "is"].any(ending => word.ends_with(ending)) { return word }
  if word.size > 4 and word.strip_suffix("ies") is some(start) { return "{start}y" }
  takes_es = ["sses", "xes", "ches", "shes", "gases"].any(ending => word.ends_with(ending))
  word.trim_suffix(if takes_es { "es" } else { "s" })
}
