// Finds the options that talk about other options, such as "Both A and C" or "None of the above".
// Letters can mean other things too, as in "Vitamins A and C". Rewriting one of those would spoil
// the question, so any doubt is reported as `unclear`. The rules of thumb for letters are here,
// and those for places are in places.stet.
import ../language/words { singular_of, word_set }
import ./phrase { Mention, Phrase, are_mentions_in, is_joining, option_words }
import ./places {
  counts_options, depends_on_position, gathers_options, picks_options, points_at_options,
}
import ./question { Question }

pub type Reference = plain | by_letter(List<Mention>) | by_position | unclear

const lettered_things =
  word_set("class figure grade group hepatitis line note point sample section type vitamin zone")

pub fn Reference.mentions(self) -> List<Mention> {
  claim if self is :by_letter(found) { result == found } else { result.is_empty() }

  if self is :by_letter(found) { found } else { [] }
}

// Has an item for each option.
pub fn references(asked: Question) -> List<Reference> {
  claim result.size == asked.options.size

  // What's found are letters in the wording, and each names an option that names no others.
  claim every i, reference in result {
    are_mentions_in(reference.mentions(), asked.options[i])
      and every mention in reference.mentions() { result.get(mention.option) == Reference.plain }
  }

  // What the clues know to be about other options, a shuffle never takes for plain wording.
  claim every i, option in asked.options {
    if speaks_of_others(option) returns true { result[i] != :plain }
  }

  // "a + c" may be algebra, but a kept order costs little and a wrong key costs a lot.
  found = asked.options.map(wording => {
    option = Phrase(wording)
    if option.is_chain_of_labels(asked.options.size) { :unclear } else { reference_in(option) }
  })

  List.filled_by(found.size, i => match found[i] {
    :by_letter(mentions) if not name_options(mentions, asked, found) => :unclear
    :by_letter(mentions) if may_be_variables(mentions, asked.options[i], asked) => :unclear
    else => found[i]
  })
}

// This goes by the option's wording alone. A shuffle has to be wary of "octave above" and "element
// of B" too, but those open with a subject of their own.
pub fn speaks_of_others(wording: Str) -> Bool {
  option = Phrase(wording)
  if counts_options(option) or points_at_options(option) or gathers_options(option) { return true }
  reference_in(option) != :plain and not is_subject(option, 0)
}

// Letters are probably the subject of the question if its stem has them all, or if they'd name an
// option that's missing or is only letters itself, as when the options are blood groups.
fn name_options(mentions: [Mention], asked: Question, found: [Reference]) -> Bool {
  claim if result {
    every mention in mentions { found.get(mention.option) == Reference.plain }
  }

  in_stem = letters_in_stem(asked)
  named = mentions.map(mention => mention.option)
  named.any(option => not in_stem.has(option))
    and named.all(option => found.get(option) == :plain and not is_initial(asked.options[option]))
}

// As "a and b" are under "y = ax + b". Capitals and "(a)" are more like labels.
fn may_be_variables(mentions: [Mention], wording: Str, asked: Question) -> Bool {
  small = mentions.filter(it => wording[it.at] is 'a'..='z' and wording.get(it.at + 1) != ')')
  small.any(mention => {
    asked.stem.any(line => line.has('=')) or letters_in_stem(asked).has(mention.option)
  })
}

fn letters_in_stem(asked: Question) -> List<Int> {
  asked.stem.flat_map(line => Phrase(line).mentions().map(mention => mention.option))
}

fn is_initial(text: Str) -> Bool { text.size == 1 and not text[0].is_digit() }

fn reference_in(option: Phrase) -> Reference {
  claim if result is :by_letter(mentions) { are_mentions_in(mentions, option.text) }

  if counts_options(option) or picks_options(option) { return :unclear }
  is_positional = depends_on_position(option)
  if may_name_options(option) {
    can_be_rewritten = not is_positional and is_only_a_list(option) and not is_like_a_noun(option)
    return if can_be_rewritten { :by_letter(option.mentions()) } else { :unclear }
  }

  if is_positional or gathers_options(option) { return :by_position }
  if may_hide_letter(option) { :unclear } else { :plain }
}

// This is false of "100 °C", "C major" and "Points A and B".
fn may_name_options(option: Phrase) -> Bool {
  if option.letters.any(i => option.is_after_option_word(i)) { return true }
  first = option.letters.first() else return false
  if option.words.size == 1 or lettered_things.has(singular_of(option.word(first - 1))) {
    return false
  }

  option.letters.any(i => {
    option.letters.has(i + 2) or not (is_subject(option, i - 1) or is_subject(option, i + 1))
  })
}

fn is_subject(option: Phrase, i: Int) -> Bool {
  word = option.words.get(i) else return false
  word.has_meaning() and not is_joining(word) and not option.letters.has(i)
}

// The A of "Only A correct" or "A right" may be a letter, and a shuffle may have put it there.
fn may_hide_letter(option: Phrase) -> Bool {
  var has_article = false
  for i in 0..reason_start(option) {
    if option.is_article(i) {
      has_article = true
    } else if not option.letters.has(i) and not is_joining(option.words[i]) {
      return false
    }
  }

  has_article and not is_like_a_noun(option)
}

// "A true answer" is plain wording, so a shuffle mustn't make it out of "B true answer".
fn is_like_a_noun(option: Phrase) -> Bool {
  (option.is_article(0) or option.letters.has(0))
    and option.has_room_for_article(0)
    and option_words.has(option.word(reason_start(option) - 1))
}

fn reason_start(option: Phrase) -> Int {
  option.words.find_where(it => it.text[..] is "because" | "since") else option.words.size
}

// Whether there's nothing but letters and joining words, up to any "because".
fn is_only_a_list(option: Phrase) -> Bool {
  end = reason_start(option)
  for i in 0..end {
    if not option.letters.has(i) and not is_joining(option.words[i]) { return false }
    gap = option.gap_after(i) else ""
    if not gap.trim_chars(ascii_set(" ,&()")).is_empty() { return false }
  }

  option.letters.all(i => i < end) and not option.has_signed_letter()
}
