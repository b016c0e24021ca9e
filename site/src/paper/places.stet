// Finds an option that picks out others by counting them, as "Both the first and the third" does.
import unicode
import ../language/characters { is_blank }
import ../language/words { Word, word_set, words_in }
import ./phrase { is_joining }

const ordinals = word_set("first second third fourth fifth sixth seventh eighth last")
const linking_words = word_set("also one ones plus through to with")

// Whether it's nothing but two places or more, and words that join them. The numbers from 1 to
// `highest` are places too, unless there's a sign, as in "1/2".
pub fn lists_places(wording: Str, highest: Int) -> Bool {
  // Otherwise "1,3" would be one number.
  words = words_in(wording.replace(",", " "))
  places = words.filter(word => not is_joining(word) and not linking_words.has(word.text))
  places.size >= 2 and places.all(word => {
    ordinals.has(word.text) or (is_number_up_to(highest, word) and wording.chars.all(is_in_a_list))
  })
}

fn is_number_up_to(highest: Int, word: Word) -> Bool {
  word.text.size == 1 and word.text.to_int() is some(number) and 1 <= number <= highest
}

fn is_in_a_list(character: Char) -> Bool {
  unicode.is_letter(character)
    or character.is_digit()
    or is_blank(character)
    or character is ',' | ';' | '.' | '&' | '(' | ')' | '[' | ']'
}
