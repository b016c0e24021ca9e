// Papers usually give a full name in an option, and just its last word in a stem.
import ../language/words { Word }
import ./reading { Passage }

// "O'Neill" and "Day-Lewis" have two parts each.
pub type Surname { pub readonly parts: List<Text> }

// A name is two or more words, parted by spaces, that each begin with a capital.
pub fn Surname.of(option: Passage) -> Surname? {
  var parts = List<Text>(), count = 0
  for i, word in option.words {
    if i == 0 or option.text[option.words[i - 1].end..word.start].chars.any(it => it.is_space()) {
      if not word.is_capitalized { return none }
      parts = [word.text]
      count += 1
    } else if word.text != "s" {
      parts.push(word.text)
    }
  }

  if count >= 2 { Surname { parts } } else { none }
}

// This doesn't go by roots, since "turning" isn't Turner.
pub fn Surname.words_in(self, passage: Passage) -> List<Word> {
  var found = List<Word>()
  for i, word in passage.words {
    if word.text != @parts[0] or not may_be_name(word) { continue }
    run = passage.words[i..].first_items(@parts.size)
    if run.map(it => it.text) == @parts { found.extend(run) }
  }

  found
}

pub fn Surname.is_in(self, passage: Passage) -> Bool { not @words_in(passage).is_empty() }

// The roots of a stem's other meaningful words.
pub fn Surname.other_terms(self, stem: [Passage]) -> List<Text> {
  stem.flat_map(line => line.words.filter_map(word => {
    if word.has_meaning() and not @parts.has(word.text) { word.root } else { none }
  }))
}

// A word like "more" or "may" is only a name with its capital, and an article never is.
fn may_be_name(word: Word) -> Bool {
  word.has_meaning() or (word.is_capitalized and word.text != "a")
}
