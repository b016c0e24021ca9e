// Writes a question's options out in a new order, with their labels and references brought up to
// date.
import ../paper/line { Line }
import ../paper/phrase { Mention }
import ../paper/question { Wording }
import ./order { Choice, Order }
import ./plain_list { is_plain_list }

const label_letters = ascii_set("ABCDEFGHabcdefgh")

// `mentions` has the letters by which each option names others.
pub fn reletter(options: [Line], mentions: [List<Mention>], new_order: Order) -> List<Line> {
  require options.size == mentions.size and options.size == new_order.sources.size
  claim result.size == options.size

  // Each option arrives with its star, and with the same wording unless that has letters to update.
  claim every i in 0..options.size {
    result[new_order.places[i]].is_starred() == options[i].is_starred()
  }

  claim every i in 0..options.size {
    if mentions[i].is_empty() { result[new_order.places[i]].wording == options[i].wording }
  }

  choices = List.filled_by(options.size, i => {
    Choice { line: options[i], names: mentions[i].map(mention => mention.option) }
  })

  moved = new_order.apply(choices)
  List.filled_by(
    moved.size,
    place => written(moved[place], place, mentions[new_order.sources[place]]),
  )
}

fn written(choice: Choice, place: Int, mentions: [Mention]) -> Line {
  claim result.is_starred() == choice.line.is_starred()
  claim if mentions.is_empty() { result.wording == choice.line.wording }

  Line {
    role: :option(place),
    lead: relabeled(choice.line.lead, place),
    wording: if mentions.is_empty() { choice.line.wording } else { renamed(choice, mentions) },
    tail: choice.line.tail,
  }
}

fn relabeled(lead: Str, option: Int) -> Text {
  claim result.has('*') == lead.has('*')

  at = lead.find_in(label_letters) else panic("an option's label has a letter")
  with_letter(lead, at, option)
}

fn renamed(choice: Choice, mentions: [Mention]) -> Wording {
  names = if is_plain_list(choice.line.wording, mentions) {
    choice.names.sorted()
  } else {
    copy choice.names
  }

  var wording: Text = choice.line.wording
  for i, mention in mentions { wording = with_letter(wording, mention.at, names[i]) }

  wording
}

// The new letter has the case of the one that it replaces.
fn with_letter(text: Str, at: Int, option: Int) -> Text {
  alphabet = if text[at] is 'a'..='z' { "abcdefgh" } else { question.letters }
  text[..at] + alphabet[option..option + 1] + text[at + 1..]
}
