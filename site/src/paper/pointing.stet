// The words that point at other options, as "above" does. This has the whole rule for "previous"
// and its like, which are as often about the subject.
import ../language/words { word_set }
import ./phrase { Phrase }

// "The previous" points at other options, but "The previous owner" has a subject of its own.
pub type Pointing = nowhere | unless_subject | surely

pub const sweeping_words = word_set("all any both either neither none")

const placing_words = word_set("above aforementioned aforesaid below following foregoing preceding")
const earlier_words = word_set("earlier former latter previous prior")

pub fn opens_sweepingly(option: Phrase) -> Bool { sweeping_words.has(option.word(0)) }

pub fn pointing(word: Str, option: Phrase) -> Pointing {
  if placing_words.has(word) { return :surely }
  if not earlier_words.has(word) { return :nowhere }

  // "All of the previous reasons" counts as "All of the preceding reasons" does. "Former" and
  // "latter" mean one of a pair, so they can't stand for "preceding".
  is_like_preceding = opens_sweepingly(option) and word is not ("former" | "latter")
  if is_like_preceding { :surely } else { :unless_subject }
}

// "Previous" can also count options, as "first" does, in "The previous answer" or "Both of the
// previous two". But "All of the previous answers" counts nothing.
pub fn is_counting_previous(option: Phrase, i: Int) -> Bool {
  option.word(i) == "previous"
    and not (pointing(option.word(i), option) == :surely and option.word(i + 1).ends_with("s"))
}
