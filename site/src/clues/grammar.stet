// A stem that leads into its options, as in "is called an", may rule out all but one of them.
import ./clue { Clue, Span, sole }
import ../language/english { has_vowel_sound, is_plural }
import ./reading { Passage, Reading }
import ../language/words { Word }
import ../paper/references { speaks_of_others }

type Need = vowel | consonant | singular | plural

// The word in the stem that needs something of the options.
type Cue { need: Need, span: Span, quote: Text }

pub fn find(asked: Reading) -> Clue? {
  gap_line = asked.stem.find_where(it => it.text.contains("__")) else (asked.stem.size - 1)
  line = try asked.stem.get(gap_line)
  cue = try (cue_before_gap(line) else cue_in_question(line))
  option = try sole(asked.options.map(it => fits(it, cue.need)))

  answer = asked.options[option]
  fitting = if cue.need is :vowel | :consonant {
    answer.span(try answer.words.first())
  } else {
    answer.whole_span()
  }

  Clue {
    kind: :grammar,
    option,
    reason: "No other option agrees with {cue.quote}.",
    evidence: [cue.span, fitting],
  }
}

fn Cue.new(need: Need, line: Passage, word: Word) -> Cue {
  Cue { need, span: line.span(word), quote: line.quote(word) }
}

// The gap is a row of underscores, or else the end of an unfinished sentence.
fn cue_before_gap(line: Passage) -> Cue? {
  lead_in =
    line.text.cut_text("__").0.trim_suffix("...").trim_suffix("…").trim_end_chars(ascii_set(" :-"))
  before = line.words.filter(word => word.end <= lead_in.size)
  last = try before.last()
  if last.end < lead_in.size or lead_in.ends_with("a/an") or lead_in.ends_with("a or an") {
    return none
  }

  if last.text == "an" { return Cue(:vowel, line, last) }
  if last.text == "a" and not last.has_meaning() { return Cue(:consonant, line, last) }

  word = try before.last_where(
    it => it.text[..] is not "called" | "named" | "termed" | "known" | "as" | "the"
  )
  match word.text[..] {
    "is" | "was" => Cue(:singular, line, word)
    // A bare "are" may just as well lead to an adjective.
    "are" | "were" if word != last => Cue(:plural, line, word)
    "two" | "three" | "several" | "many" => Cue(:plural, line, word)
    else => none
  }
}

// As in "Which of these are mammals?"
fn cue_in_question(line: Passage) -> Cue? {
  verb = try line.words.first_where(word => word.text[..] is "are" | "were")
  opening = line.text[..verb.start].trim().lower_ascii()
  if opening[..] is "which of these" | "which of the following" {
    Cue(:plural, line, verb)
  } else {
    none
  }
}

fn fits(option: Passage, need: Need) -> Bool {
  first = option.words.first() else return false
  can_take_article = first.text[..] is not "a" | "an" | "the" and not is_plural(option.words)
  is_vowel = has_vowel_sound(option.text[first.start..first.end])
  match need {
    :vowel => can_take_article and is_vowel and not speaks_of_others(option.text)
    :consonant => can_take_article and not is_vowel and not speaks_of_others(option.text)
    :singular => not is_plural(option.words)
    :plural => is_plural(option.words)
  }
}
