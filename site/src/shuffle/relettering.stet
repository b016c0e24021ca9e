// Writes a question's options out in a new order, with their labels and references brought up to
// date.
import ../language/characters { around_ascii, chars_of }
import ../paper/line { Line }
import ../paper/option_line { are_alike, option_named, takes_new_letters }
import ../paper/phrase { Mention, are_mentions_in }
import ../paper/question { Wording }
import ./order { Choice, Order }
import ./plain_list { is_plain_list }

const label_letters = ascii_set("ABCDEFGHabcdefgh")

// Each letter in `mentions` is now the letter of the option in `names`, in the same case, and the
// rest of the wording is as it was. A plain list has its letters sorted, and no other may.
pub spec fn is_renamed(before: Str, after: Str, mentions: [Mention], names: [Int]) -> Bool {
  opaque

  claim if result { after.size == before.size }

  if not differs_only_in(before, after, mentions) { return false }
  written = mentions.map(mention => option_named(after[mention.at]) else -1)
  written == if is_plain_list(before, mentions) { names.sorted() } else { names }
}

pub proof fn has_one_renaming(
  before: Str,
  one: Str,
  other: Str,
  mentions: [Mention],
  names: [Int],
) {
  require is_renamed(before, one, mentions, names) and is_renamed(before, other, mentions, names)
  claim one == other
}

spec fn differs_only_in(before: [u8], after: [u8], mentions: [Mention]) -> Bool {
  after.size == before.size
    and (every mention in mentions {
      0 <= mention.at < before.size and is_same_case(before[mention.at], after[mention.at])
    })
    and every at in 0..before.size {
      after[at] == before[at] or any mention in mentions { mention.at == at }
    }
}

pub spec fn is_starred_alike(one: Line, other: Line) -> Bool {
  one.lead.count_of('*') == other.lead.count_of('*') and one.tail == other.tail
}

spec fn is_same_case(one: u8, other: u8) -> Bool {
  (one is 'A'..='H' and other is 'A'..='H') or (one is 'a'..='h' and other is 'a'..='h')
}

// `mentions` has the letters by which each option names others.
pub fn reletter(options: [Line], mentions: [List<Mention>], new_order: Order) -> List<Line> {
  require options.size == mentions.size and options.size == new_order.sources.size
  proved require every i in 0..options.size { are_mentions_in(mentions[i], options[i].wording) }
  proved require every option in options { option.is_option() and option.is_one_line() }
  claim result.size == options.size

  // Each line has the label of its new place, and would be read that way.
  claim every place, line in result {
    line.role == :option(place) and line.is_option() and line.is_one_line()
  }

  // Each option arrives with its star.
  claim every i in 0..options.size { is_starred_alike(options[i], result[new_order.places[i]]) }

  // It has the same wording, but its letters give the places that their options have gone to.
  claim every i in 0..options.size {
    is_renamed(
      options[i].wording,
      result[new_order.places[i]].wording,
      mentions[i],
      new_names(mentions[i], new_order),
    )
  }

  choices = List.filled_by(options.size, i => {
    Choice { line: options[i], names: mentions[i].map(mention => mention.option) }
  })

  moved = new_order.apply(choices)
  prove every i in 0..options.size {
    identical(moved[new_order.places[i]].names, new_names(mentions[i], new_order))
  }

  List.filled_by(
    moved.size,
    place => written(moved[place], place, mentions[new_order.sources[place]]),
  )
}

pub spec fn new_names(mentions: [Mention], new_order: Order) -> [Int] {
  mentions.map(mention => new_order.places.get(mention.option) else -1)
}

fn written(choice: Choice, place: Int, mentions: [Mention]) -> Line {
  proved require are_mentions_in(mentions, choice.line.wording)
    and choice.names.size == mentions.size
  proved require choice.line.is_option() and choice.line.is_one_line()
  claim result.role == :option(place) and result.is_option() and result.is_one_line()
  claim is_starred_alike(choice.line, result)
  claim is_renamed(choice.line.wording, result.wording, mentions, choice.names)

  line = choice.line
  lead = relabeled(line.lead, place)
  wording = if mentions.is_empty() { copy line.wording } else { renamed(choice, mentions) }
  spec option = if line.role is :option(it) { it } else { 0 }
  proof takes_new_letters(
    option,
    chars_of(line.lead),
    chars_of(line.wording),
    chars_of(line.tail),
    place,
    chars_of(lead),
    chars_of(wording),
  )
  Line { role: :option(place), lead, wording, tail: line.tail }
}

fn relabeled(lead: Str, option: Int) -> Text {
  claim result.count_of('*') == lead.count_of('*')
  claim result.has('\n') == lead.has('\n') and are_alike(chars_of(lead), chars_of(result))
  claim chars_of(result).any(it => option_named(Int(it)) == option)

  at = lead.find_in(label_letters) else panic("an option's label has a letter")
  with_letter(lead, at, option)
}

fn renamed(choice: Choice, mentions: [Mention]) -> Wording {
  proved require are_mentions_in(mentions, choice.line.wording)
    and choice.names.size == mentions.size
  claim is_renamed(choice.line.wording, result, mentions, choice.names)
  claim result.has('\n') == choice.line.wording.has('\n')
  claim are_alike(chars_of(choice.line.wording), chars_of(result))

  names = if is_plain_list(choice.line.wording, mentions) {
    choice.names.sorted()
  } else {
    copy choice.names
  }

  var wording: Text = choice.line.wording
  for i, mention in mentions {
    invariant every done in 0..i { option_named(wording[mentions[done].at]) == names[done] }

    wording = with_letter(wording, mention.at, names[i])
  }

  wording
}

// The new letter has the case of the one that it replaces.
fn with_letter(text: Str, at: Int, option: Int) -> Text {
  proved require 0 <= at < text.size and option_named(text[at]) is not none
  claim result.size == text.size and result == text[..at] + [result[at]] + text[at + 1..]
  claim option_named(result[at]) == option and is_same_case(text[at], result[at])
  claim result.has('\n') == text.has('\n') and are_alike(chars_of(text), chars_of(result))
  claim chars_of(result).has(Char(result[at]))

  alphabet = if text[at] is 'a'..='z' { "abcdefgh" } else { question.letters }
  changed = text[..at] + alphabet[option..option + 1] + text[at + 1..]
  proof around_ascii(text, at)
  changed
}
