// Rules of thumb for how a phrase sounds, and whether it's plural.
import ./words { Word, singular_of, word_set }

const silent_starts: List<Text> = ["hour", "honest", "honor", "honour", "heir"]

const you_starts: List<Text> = [
  "eu", "ewe", "uni", "ubi", "uk", "ura", "ure", "uri", "usa", "use", "usu", "ute", "uti", "uto",
]

const negative_starts: List<Text> = ["unid", "unim", "unin"]

const odd_plurals = word_set("""
  algae alveoli atria bacteria bronchi children criteria feet fungi geese larvae men mice
  mitochondria nuclei people phenomena radii stimuli stomata teeth vertebrae villi women
  """)
const odd_singulars = word_set("atlas bias canvas chaos diabetes lens news pancreas series species")
const modifier_starts = word_set("at between by for from in of on that to which who with")

// Whether a phrase that starts with this word takes "an". The word is as it was typed.
pub fn has_vowel_sound(typed: Str) -> Bool {
  word = typed.lower_ascii()
  first = word.get(0) else return false
  if first.is_digit() {
    return first == '8' or word.cut(',').0.cut('.').0 is "11" | "18"
  }

  if is_spelled_out(typed) { return "aefhilmnorsx".has(first) }
  if starts_with_any(word, silent_starts) or starts_with_any(word, negative_starts) { return true }
  "aeiou".has(first) and word is not "one" | "once" and not starts_with_any(word, you_starts)
}

// As in "an X-ray" or "an MRI scan".
fn is_spelled_out(typed: Str) -> Bool {
  typed.size == 1 or (typed.size <= 3 and typed == typed.upper_ascii())
}

fn starts_with_any(word: Str, starts: [Text]) -> Bool {
  starts.any(start => word.starts_with(start))
}

// This goes by the main noun, which in "layers of rock" is "layers".
pub fn is_plural(phrase: [Word]) -> Bool {
  core = phrase[..(phrase.find_where(word => modifier_starts.has(word.text)) else phrase.size)]
  if core.any(word => word.text == "and") { return true }
  noun = core.last()?.text else return false
  if odd_singulars.has(noun) or noun.ends_with("ics") { return false }
  odd_plurals.has(noun) or singular_of(noun) != noun
}
