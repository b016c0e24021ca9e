// Tells the word "A" from the letter. There are two rules, since a mistake costs different things.
//
// The letters of a Phrase may be rewritten, and that would spoil "A wire and a bulb". So for those,
// `is_article` takes an "a" for the word in either case and anywhere, if a noun could follow it.
//
// A label in a stem or a heading only keeps a question in order, but missing the one in "choose A
// if it's right" would spoil a key. So there, `is_opening_article` takes a capital for the word
// only where a sentence opens. A sentence may go on in more ways than an option does, as in "A plus
// sign" and "A ____ is a fruit", so that rule asks less of what follows.
part of phrase

const never_after_article =
  word_set("above alone and are as because but if is nor only or plus since to when with")

// "A is the midpoint" opens with a letter.
const never_after_opening_article = word_set("and if is nor or")

pub fn Phrase.is_article(self, i: Int) -> Bool { @word(i) == "a" and @has_room_for_article(i) }

// Whether this word would be taken for an article, if it were "a".
pub fn Phrase.has_room_for_article(self, i: Int) -> Bool {
  @gap_after(i) == " "
    and not @is_after_option_word(i)
    and not never_after_article.has(@word(i + 1))
}

// `is_mid_sentence` is for a line that goes on from the one above.
pub fn Phrase.is_opening_article(self, i: Int, is_mid_sentence: Bool = false) -> Bool {
  @may_be_opening_article(i) and if i == 0 { not is_mid_sentence } else { @opens_sentence(i) }
}

fn Phrase.may_be_opening_article(self, i: Int) -> Bool {
  after = @text[@words[i].end..]
  is_next_to_word = @gap_after(i) is some(gap) and gap.chars.all(is_blank)
  @word(i) == "a"
    and @words[i].is_capitalized
    and after.chars.first() is some(next)
    and is_blank(next)
    and not (is_next_to_word and never_after_opening_article.has(@word(i + 1)))
}

// Or a quotation. The word isn't its line's first.
fn Phrase.opens_sentence(self, i: Int) -> Bool {
  gap = @gap_after(i - 1) else panic("there's a word on each side")

  // As in "(ii) A frog" or "(2 marks) A frog".
  is_after_tag = i <= 2 and gap.has(')')
  is_after_tag
    or gap.chars.any(it => it is '.' | '?' | '!' | ':' | '…')
    or (split_last(gap) is some((_, last)) and is_opening_quote(last))
}

pub fn is_opening_quote(character: Char) -> Bool { character is '"' | '\'' | '“' | '‘' | '«' | '„' }
