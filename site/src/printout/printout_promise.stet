// What the printed versions promise, for the proofs. None of this is built.
part of printout

spec fn questions_in(blocks: [Block]) -> [Block] {
  blocks.filter(block => block is :question(_, _, _))
}

spec fn Block.options(self) -> [Wording] {
  if self is :question(_, _, options) { options } else { [] }
}

// The block has the question's number, and every line of its stem, with its spaces and gaps.
spec fn Block.asks(self, asked: Entry) -> Bool {
  :question(added_number, stem, _) = self else return false
  is_numbered = asked.stem.first()?.line.role is some(:numbered(_))
  added_number == (if is_numbered { none } else { some(asked.number) })
    and is_prose_of(stem, asked.stem)
}

// And it has the options in the order that they were typed.
spec fn Block.shows(self, asked: Entry) -> Bool {
  @asks(asked) and @options() == asked.options.map(row => row.line.wording)
}

// Or in any order, with the right answer at `answer`.
spec fn Block.is_version_of(self, asked: Entry, answer: Int) -> Bool {
  (@shows(asked) and asked.has_answer(answer))
    or (@asks(asked) and is_reordering(asked, @options(), answer))
}

// Or with each option, and so the right answer, at its place in this order.
spec fn Block.is_placed_by(self, order: Order, asked: Entry, answer: Int) -> Bool {
  is_reordering_by(order, asked, references(asked.question()), @options(), answer)
}

// With no order, the question is as it was typed.
spec fn Version.follows_order(self, question: Int, asked: Entry, drawn: Order?) -> Bool {
  block = questions_in(@blocks).get(question) else return false
  answer = @answers.get(question) else return false
  order = drawn else return block.shows(asked) and asked.has_answer(answer)
  block.is_placed_by(order, asked, answer)
}

// The two have the same key, and the same options in the same order.
pub spec fn are_marked_alike(one: Version, other: Version) -> Bool {
  one.answers == other.answers and option_lists(one.blocks) == option_lists(other.blocks)
}

pub spec fn option_lists(blocks: [Block]) -> [[Wording]] {
  questions_in(blocks).map(it => it.options())
}

spec fn shows_all(blocks: [Block], entries: [Entry]) -> Bool {
  questions_in(blocks).size == entries.size
    and every i, asked in entries { questions_in(blocks)[i].shows(asked) }
}

// It's word for word what was starred, unless that names other options by their letters.
spec fn is_starred_wording(wording: Str, asked: Entry) -> Bool {
  every i, row in asked.options {
    if row.line.is_starred() {
      wording == row.line.wording or references(asked.question())[i] is :by_letter(_)
    }
  }
}

spec fn are_three_letters(asked: Entry, second: Int, third: Int) -> Bool {
  second != third and not asked.has_answer(second) and not asked.has_answer(third)
}

spec fn is_printable(paper: Paper) -> Bool {
  (every asked in paper.entries { has_an_answer(asked) }) and have_no_spoiler(paper.lines)
}

spec fn have_no_spoiler(lines: [Line]) -> Bool {
  every line in lines { line.role is :option(_) or not is_spoiler(line.bytes()) }
}

spec fn has_spoiler(block: Block) -> Bool {
  match block {
    :heading(line) => is_spoiler(line.text)
    :question(_, stem, _) => any line in stem { is_spoiler(line.text) }
  }
}

spec fn has_note(block: Block) -> Bool {
  match block {
    :heading(line) => is_note(line.text)
    :question(_, stem, _) => any line in stem { is_note(line.text) }
  }
}

spec fn is_spoiler(line: [u8]) -> Bool {
  stray_star.is_stray(chars_of(line)) or answer_shown.shows_answer(chars_of(line))
}
