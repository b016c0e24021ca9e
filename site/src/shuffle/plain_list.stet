// Whether the letters in an option can be put in order without changing what it means. "C and A"
// can be tidied to "A and C", but "C but not A" and "C and B, or A" can't. Leaving them is always
// safe.
import ../language/words { word_set, words_in }
import ../paper/phrase { Mention, option_words }

// A reason may tell the letters apart too, as in "because the former melts".
const telling_apart = word_set("because but except is not false incorrect since wrong")

pub fn is_plain_list(wording: Str, mentions: [Mention]) -> Bool {
  words = words_in(wording).map(word => word.text)
  mixes = words.has("or") and (words.has("and") or wording.has('&'))
  if mixes or words.any(word => telling_apart.has(word)) { return false }
  if mentions.size < 2 { return true }

  gaps =
    List.filled_by(mentions.size - 1, i => Text(wording[mentions[i].at + 1..mentions[i + 1].at]))
  links = gaps.map(gap => link_in(gap))
  last = links[links.size - 1]
  earlier = links[..links.size - 1]

  // A bracket may close after every letter, but "(A, B) or C" has two groups.
  last[..] is "" | "and" | "or" | "nor"
    and (earlier.all(link => link == last) or earlier.all(link => link.is_empty()))
    and gaps.all(gap => gap.has(')') == gaps[0].has(')'))
}

// The words that join one letter to the next.
fn link_in(gap: Str) -> Text {
  words = words_in(gap.replace("&", " and ")).map(word => word.text)
  words.filter(word => not option_words.has(word)).join(" ")
}
