// The paper as candidates get it, in several orders, each with its key.
import ./language/characters { chars_of }
import ./paper/entry { Entry }
import ./paper/paper { Paper }
import ./paper/question { Wording }
import ./paper/stray_star
import ./shuffle/shuffle { shuffled }

// `added_number` is for a question that was typed without one.
pub type Block =
  | heading(Text)
  | question(added_number: Int?, stem: List<Text>, options: List<Wording>)

// Whatever makes a candidates' copy has to show that no line of it has a stray star.
pub type Version { pub readonly blocks: List<Block>, pub readonly answers: List<Int> }
  claim every block in @blocks { not shows_stray_star(block) }

spec fn shows_stray_star(block: Block) -> Bool {
  match block {
    :heading(text) => stray_star.is_stray(chars_of(text))
    :question(_, stem, _) => any text in stem { stray_star.is_stray(chars_of(text)) }
  }
}

// This changes with the text. It seeds the shuffles, so that no two papers are shuffled alike, and
// it's printed on each sheet, so that a key from another draft can be told apart.
pub fn draft_code(text: Str) -> Int {
  var code = 0
  for byte in text.bytes { code = (code * 257 + byte) % 999_983 }

  code
}

// Version 1 is in the order that was typed.
pub fn version(typed: Paper, number: Int) -> Version? {
  if number == 1 { return as_typed(typed) }
  as_typed(Paper.read(shuffled(typed, draft_code(typed.typed()) * 10 + number)))
}

fn as_typed(typed: Paper) -> Version? {
  // A paper can be printed just when every question has its one answer and no star is stray. The
  // key gives those answers.
  claim (result is not none)
    == (typed.entries.all(asked => asked.key() is :answer(_)) and not typed.has_stray_star())
  claim if result is some(printed) {
    printed.answers.size == typed.entries.size
      and every i in 0..typed.entries.size { typed.entries[i].key() == :answer(printed.answers[i]) }
  }

  if typed.has_stray_star() { return none }
  var answers = List<Int>()
  for asked in typed.entries {
    :answer(answer) = asked.key() else return none
    answers.push(answer)
  }

  Version { blocks: blocks_of(typed), answers }
}

fn blocks_of(typed: Paper) -> List<Block> {
  var blocks = List<Block>()
  for at, line in typed.lines {
    if typed.entries.first_where(it => it.has_line(at)) is some(asked) {
      if asked.first_line() == at { blocks.push(block_of(asked)) }
    } else if line.role == :prose {
      blocks.push(:heading(line.typed()))
    }
  }

  blocks
}

fn block_of(asked: Entry) -> Block {
  added_number = if asked.stem[0].line.role is :numbered(_) { none } else { some(asked.number) }
  :question(added_number, asked.stem.map(row => row.line.typed()), asked.question().options)
}
