// Shuffles the options of a whole paper, and leaves every other line as it was typed.
import random { Rng }
import ../paper/entry { Entry }
import ../paper/line { Line }
import ../paper/paper { Paper }
import ../paper/phrase { Phrase }
import ../paper/references { Reference, references }
import ./order { Order }
import ./relettering { reletter }

// A short paper often comes out as it was, which would look as if nothing had happened.
const most_tries = 20

pub fn shuffled(typed: Paper, seed: Int) -> Text {
  var rng = random.new(seed), lines = copy typed.lines
  for _ in 0..most_tries {
    for asked in typed.entries {
      if asked.key() is :faulty(_) or is_unclear(asked) { continue }
      for i, option in shuffled_options(asked, edit rng) { lines[asked.options[i].at] = option }
    }

    if lines != typed.lines { break }
  }

  lines.map(it => it.typed()).join("\n")
}

// Such a question isn't shuffled, since that might change its meaning.
pub fn is_unclear(asked: Entry) -> Bool {
  references(asked.question()).has(:unclear)
    or asked.stem.any(row => Phrase(row.line.wording).says_option())
}

pub fn why_unmoved(questions: Str) -> Text {
  "{questions} kept the order that you typed, since the wording may depend on it."
}

fn shuffled_options(asked: Entry, edit rng: Rng) -> List<Line> {
  referring = references(asked.question())
  mentions = referring.map(it => it.mentions())
  reletter(
    asked.options.map(row => row.line),
    mentions,
    Order.at_random(groups(referring), edit rng),
  )
}

// "None of the above" stays where it is, and nothing moves past it. "Both A and C" only changes
// places with its own kind, so that it doesn't come before the options that it names.
fn groups(referring: [Reference]) -> List<Int> {
  List.filled_by(referring.size, i => {
    section = referring[..i].count(it => it == :by_position)
    kind = match referring[i] {
      :plain | :unclear => 0
      :by_letter(_) => 1
      :by_position => 2
    }

    3 * section + kind
  })
}
