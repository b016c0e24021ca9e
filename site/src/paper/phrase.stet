// Some wording, and the words in it that might be the letters of options.
import unicode
import ../language/characters { is_blank, split_end, split_last, split_start }
import ../language/words { Word, are_in_order, word_set, words_in }
import ./option_line { option_named }
import ./question { option_lettered }

part article

// `letters` has indexes in `words`.
pub type Phrase {
  pub readonly text: Text,
  pub readonly words: List<Word>,
  pub readonly letters: List<Int> = [],
}
  claim are_in_order(@words, @text.size)
  claim every k, i in @letters {
    every earlier in 0..k { @letters[earlier] < i }
  }

// A letter, read as an option's index. `at` is its offset in the wording.
pub data Mention { option: Int, at: Int }

// Each is a letter of the wording that names its option, and none is listed twice.
pub spec fn are_mentions_in(mentions: [Mention], wording: [u8]) -> Bool {
  every k, mention in mentions {
    0 <= mention.at < wording.size
      and option_named(wording[mention.at]) == mention.option
      and every earlier in 0..k { mentions[earlier].at < mention.at }
  }
}

pub const option_words = word_set("option options answer answers choice choices")

const joining_words = word_set("""
  all alone and are as both but correct either except false incorrect is neither none nor not of
  only or other others right same the them these true wrong
  """)

const algebra_signs: List<Text> = ["+", "-", "*", "/", "=", "<", ">", "^", "×", "−"]

pub fn Phrase.new(text: Str) -> Phrase {
  claim result.text == text

  var phrase = Phrase { text, words: words_in(text) }
  is_algebra = phrase.is_algebra()
  for i in 0..phrase.words.size {
    if phrase.is_letter(i, is_algebra) { phrase.letters.push(i) }
  }

  phrase
}

pub fn Phrase.mentions(self) -> List<Mention> {
  claim result.size == @letters.size and are_mentions_in(result, @text)

  @letters.map(i => Mention {
    option: option_of(@words[i], @text) else panic("each of the letters names an option"),
    at: @words[i].start,
  })
}

// This is empty before the first word and after the last.
pub fn Phrase.word(self, i: Int) -> Str {
  if 0 <= i < @words.size { @words[i].text } else { "" }
}

// The option that a word would name, if it were a letter.
pub fn Phrase.option_at(self, i: Int) -> Int? { option_of(try @words.get(i), @text) }

// What lies between a word and the next.
pub fn Phrase.gap_after(self, i: Int) -> Str? {
  @text[(try @words.get(i)).end..(try @words.get(i + 1)).start]
}

pub fn Phrase.has_any(self, wanted: Set<Text>) -> Bool { @words.any(word => wanted.has(word.text)) }

// Whether it has these words in a row. They're in lower case, with a space between them.
pub fn Phrase.says(self, run: Str) -> Bool {
  " {@words.map(word => word.text).join(" ")} ".contains(" {run} ")
}

// As the B of "option B" is. Punctuation between the two makes no difference.
pub fn Phrase.is_after_option_word(self, i: Int) -> Bool { option_words.has(@word(i - 1)) }

// Whether it's nothing but two or more of a question's labels, as "a + c" and "A-B-C" are.
pub fn Phrase.is_chain_of_labels(self, option_count: Int) -> Bool {
  if @words.size < 2 or @words[0].start > 0 or @words[@words.size - 1].end < @text.size {
    return false
  }

  for i, word in @words {
    option = option_of(word, @text) else return false
    if option >= option_count or (@gap_after(i) is some(gap) and not is_link(gap)) { return false }
  }

  true
}

fn is_link(gap: Str) -> Bool {
  gap.chars.any(is_plus_or_dash) and gap.chars.all(it => is_plus_or_dash(it) or is_blank(it))
}

// A minus sign looks just like a dash.
fn is_plus_or_dash(character: Char) -> Bool {
  character is '+' | '＋' | '−' or unicode.category(character) == :dash_punctuation
}

// Whether a sign is attached to one of its letters, as in "C++" or "B−".
pub fn Phrase.has_signed_letter(self) -> Bool {
  // Outside quotes, an apostrophe is a prime.
  is_quoted =
    @text.chars.list().count(is_single_quote) == 2 and is_single_quote(@text.chars.first() else ' ')
  @letters.any(i => {
    before = @gap_after(i - 1) else @text[..@words[i].start]
    after = @gap_after(i) else @text[@words[i].end..]
    attached =
      split_end(before, it => not is_blank(it)).1 + split_start(after, it => not is_blank(it)).0
    attached.chars.any(it => if is_single_quote(it) { not is_quoted } else { is_sign(it) })
  })
}

fn is_single_quote(character: Char) -> Bool { character is '\'' | '‘' | '’' }

// A hyphen may be a minus, so it's no ordinary punctuation.
fn is_sign(character: Char) -> Bool {
  character is not ('.' | ',' | ';' | ':' | '!' | '?' | '…' | '—' | '&' | '"')
    and unicode.category(character) is not (:open_punctuation | :close_punctuation
      | :initial_punctuation | :final_punctuation)
}

pub fn is_joining(word: Word) -> Bool {
  joining_words.has(word.text) or option_words.has(word.text)
}

fn Phrase.is_letter(self, i: Int, is_algebra: Bool) -> Bool {
  if option_of(@words[i], @text) is none { return false }
  is_abbreviation = @gap_after(i) == "." or @gap_after(i - 1) == "."
  is_variable = not @words[i].is_capitalized and is_algebra and not @is_label(i)
  not (is_abbreviation or is_variable or @is_article(i))
}

// As in "(a) + (c)", but not "f(a)".
fn Phrase.is_label(self, i: Int) -> Bool {
  word = @words[i]
  @text[..word.start].ends_with("(")
    and @text[word.end..].starts_with(")")
    and @gap_after(i - 1) != "("
}

fn Phrase.is_algebra(self) -> Bool {
  algebra_signs.any(sign => @text.contains(sign)) and not @words.any(is_joining)
}

fn option_of(word: Word, text: Str) -> Int? {
  if word.end - word.start == 1 { option_lettered(Char(text[word.start])) } else { none }
}
