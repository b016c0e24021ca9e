// A stem that leads into its options, as in "is called an", may rule out all but one of them.
import ./clue { Clue, Span, sole }
import ../language/characters { is_blank, split_end }
import ../language/english { has_vowel_sound, is_plural }
import ./reading { Passage, Reading }
import ../language/words { Word }
import ../paper/references { speaks_of_others }

type Need = vowel | consonant | singular | plural

// The word in the stem that needs something of the options.
type Cue { need: Need, span: Span, quote: Text }

// Of the options that are about the subject, just this one agrees with the stem.
pub spec fn alone_agrees(asked: Reading, option: Int) -> Bool {
  cue = cue_in(asked.stem) else return false
  0 <= option < asked.options.size and every i, other in asked.options {
    (i == option)
      == (fits(other, cue.need) returns _
        and fits(other, cue.need)
        and not speaks_of_others(other.text))
  }
}

pub fn find(asked: Reading) -> Clue? {
  claim every option: Int { (result?.option == option) == alone_agrees(asked, option) }

  cue = try cue_in(asked.stem)
  option = try sole(asked.options.map(it => fits(it, cue.need) and not speaks_of_others(it.text)))

  answer = asked.options[option]
  fitting = if cue.need is :vowel | :consonant {
    answer.span(try answer.words.first())
  } else {
    answer.whole_span()
  }

  Clue {
    kind: :grammar,
    option,
    reason: "No other option agrees with {cue.quote}.",
    evidence: [cue.span, fitting],
  }
}

fn cue_in(stem: [Passage]) -> Cue? {
  gap_line = stem.find_where(it => gap_in(it) is not none) else (stem.size - 1)
  line = try stem.get(gap_line)
  cue_before_gap(line) else cue_in_question(line)
}

fn Cue.new(need: Need, line: Passage, word: Word) -> Cue {
  Cue { need, span: line.span(word), quote: line.quote(word) }
}

// The gap is a row of underscores or dots, or else the end of an unfinished sentence.
fn cue_before_gap(line: Passage) -> Cue? {
  lead_in = split_end(
    line.text[..gap_in(line) else line.text.size].trim_suffix("..."),
    it => is_blank(it) or it is ':' | '-' | '–' | '—' | '…',
  ).0
  before = line.words.filter(word => word.end <= lead_in.size)
  last = try before.last()
  if last.end < lead_in.size { return none }

  at = try before.find_last_where(
    it => it.text[..] is not "called" | "named" | "termed" | "known" | "as" | "the"
  )
  word = before[at]
  if offers_both_forms(line, at) { return none }
  match word.text[..] {
    "an" if word == last => Cue(:vowel, line, word)
    "a" if word == last and not word.has_meaning() => Cue(:consonant, line, word)
    "is" | "was" => Cue(:singular, line, word)
    // A bare "are" may just as well lead to an adjective.
    "are" | "were" if word != last => Cue(:plural, line, word)
    "two" | "three" | "several" | "many" => Cue(:plural, line, word)
    else => none
  }
}

// Three dots in the middle of a line are more likely to be part of a series or a quotation.
fn gap_in(line: Passage) -> Int? {
  ["__", "....", "……"].filter_map(gap => line.text.bytes.find_bytes(gap)).min()
}

// Whether this word ends a pair like "a/an" or "is or are".
fn offers_both_forms(line: Passage, at: Int) -> Bool {
  word = line.words[at]
  previous = line.words.get(at - 1) else return false
  is_slashed = line.text[previous.end..word.start].has('/')
  if not is_slashed and previous.text != "or" { return false }
  other = line.words.get(if is_slashed { at - 1 } else { at - 2 }) else return false
  [word.text, other.text].sorted().join("/")[..] is "a/an" | "are/is" | "was/were"
}

// As in "Which of these are mammals?"
fn cue_in_question(line: Passage) -> Cue? {
  verb = try line.words.first_where(word => word.text[..] is "are" | "were")
  opening = line.text[..verb.start].trim().lower_ascii()
  if opening[..] is "which of these" | "which of the following" {
    Cue(:plural, line, verb)
  } else {
    none
  }
}

fn fits(option: Passage, need: Need) -> Bool {
  first = option.words.first() else return false
  can_take_article = first.text[..] is not "a" | "an" | "the" and not is_plural(option.words)
  is_vowel = has_vowel_sound(option.text[first.start..first.end])
  match need {
    :vowel => can_take_article and is_vowel
    :consonant => can_take_article and not is_vowel
    :singular => not is_plural(option.words)
    :plural => is_plural(option.words)
  }
}
