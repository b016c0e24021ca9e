// Finds the options that go by the places of others. Some pick out particular ones, as "The first
// two" does, so every option has to stay where it is. Others, like "None of the above", only need
// the same options on each side.
import unicode
import ../language/characters { is_blank }
import ../language/words { Word, word_set, words_in }
import ./phrase { Phrase, is_joining, option_words }
import ./pointing { is_counting_previous, opens_sweepingly, pointing, sweeping_words }

// The three lists below share these. Only `ordinals` goes past "fourth", so "The fifth option" is
// missed, but adding a word to any of them would change the keys of papers that are in print.
const common_places = "first second third fourth last"

// These make a list on their own, as in "The first and the fifth", so each is a fixed place.
const ordinals = word_set("{common_places} fifth sixth seventh eighth")

// These count options before "two", "three" or a word like "answer", whatever else the option says.
const counting_words = word_set("{common_places} next")

// These single out some of the options that are pointed at, as in "One of the latter". They only do
// so if the option has no subject, so "The latter two years" is plain wording.
const picking_words = word_set("{common_places} next former latter")

const between_places = word_set("also one ones plus through to with")

// These take in every option, as the sweeping words do, but only if no subject follows.
const gathering_words = word_set("anything each everything nothing")

// These add no subject to "All three apply" or "None given".
const subjectless_words = word_set("two three four five apply applies given listed mentioned")

// As in "The first two", "The previous answer" or "Options 1 and 2".
pub fn counts_options(option: Phrase) -> Bool {
  for i, word in option.words {
    is_counted = option_words.has(word.text) or word.text[..] is "two" | "three"
    if is_counted and is_counting(option, i - 1) { return true }
    if word.text[0].is_digit() and option.is_after_option_word(i) { return true }
  }

  false
}

fn is_counting(option: Phrase, i: Int) -> Bool {
  counting_words.has(option.word(i)) or is_counting_previous(option, i)
}

// As in "Same as above", "The latter" or "The two above".
pub fn picks_options(option: Phrase) -> Bool {
  if option.says("as above") or option.says("as the above") { return true }
  is_any_of_them = option.has_any(sweeping_words)
    or option.has_any(gathering_words)
    or option.words.any(it => it.text[..] is "of" | "no" | "not")
  only_points(option) and (option.has_any(picking_words) or not is_any_of_them)
}

// As in "All three" or "Everything above", but not "All living things".
pub fn gathers_options(option: Phrase) -> Bool {
  if not opens_sweepingly(option) and not gathering_words.has(option.word(0)) { return false }

  option.words.size > 1 and option.words[1..].all(word => names_no_subject(word, option))
}

pub fn points_at_options(option: Phrase) -> Bool {
  option.says("the above") or option.says("of these")
}

// As in "Two of the above", "None of these", "Not listed above" or just "Neither".
pub fn depends_on_position(option: Phrase) -> Bool {
  if points_at_options(option) or only_points(option) { return true }
  if pointing(option.word(option.words.size - 1), option) == :surely { return true }
  option.has_any(sweeping_words)
    and (option.words.all(is_joining)
      or option.words.any(it => pointing(it.text, option) == :surely))
}

// Whether it says where, and not what, as "Two of the previous" does.
fn only_points(option: Phrase) -> Bool {
  option.words.size > 1
    and option.words.all(word => names_no_subject(word, option))
    and option.words.any(word => pointing(word.text, option) != :nowhere)
}

fn names_no_subject(word: Word, option: Phrase) -> Bool {
  not word.has_meaning()
    or is_joining(word)
    or pointing(word.text, option) != :nowhere
    or counting_words.has(word.text)
    or subjectless_words.has(word.text)
}

// Whether it's nothing but two places or more, and words that join them. The numbers from 1 to
// `highest` are places too, unless there's a sign, as in "1/2".
pub fn lists_places(wording: Str, highest: Int) -> Bool {
  // Otherwise "1,3" would be one number.
  words = words_in(wording.replace(",", " "))
  places = words.filter(word => not is_joining(word) and not between_places.has(word.text))
  places.size >= 2 and places.all(word => {
    ordinals.has(word.text) or (is_number_up_to(highest, word) and wording.chars.all(is_in_a_list))
  })
}

fn is_number_up_to(highest: Int, word: Word) -> Bool {
  word.text.size == 1 and word.text.to_int() is some(number) and 1 <= number <= highest
}

fn is_in_a_list(character: Char) -> Bool {
  unicode.is_letter(character)
    or character.is_digit()
    or is_blank(character)
    or character is ',' | ';' | '.' | '&' | '(' | ')' | '[' | ']'
}
