// The paper as candidates get it, in several orders, each with its key.
import ./language/characters { chars_of }
import ./paper/answer_shown
import ./paper/entry { Entry }
import ./paper/layout { are_read_alike, differ_only_in_layout }
import ./paper/line { Line }
import ./paper/note { is_note }
import ./paper/paper { Paper, has_one_content }
import ./paper/prose { Prose, is_prose_of, prose_in }
import ./paper/question { Wording }
import ./paper/references { references }
import ./paper/stray_star
import ./shuffle/kept_order { layout_changes_no_leeway, must_stay }
import ./shuffle/order { Order }
import ./shuffle/shuffle_promise {
  are_many_and_plain, has_an_answer, is_rewritten_by, is_reordering, is_reordering_by,
  is_same_question, is_shuffle_of, plain_options_move,
}
import ./shuffle/relettering { has_one_renaming, new_names }
import ./shuffle/rings { are_steps, orders_for }
import ./shuffle/shuffle { reordered }

part proofs/printout

// `added_number` is for a question that was typed without one.
pub type Block =
  | heading(Prose)
  | question(added_number: Int?, stem: List<Prose>, options: List<Wording>)

// Whatever makes a candidates' copy has to show that no line of it has a stray star, shows an
// answer or is a note.
pub type Version { pub readonly blocks: List<Block>, pub readonly answers: List<Int> }
  claim every block in @blocks { not has_spoiler(block) }
  claim every block in @blocks { not has_note(block) }
  // The key has a letter for each question on the sheet, and that question has such an option.
  claim @answers.size == questions_in(@blocks).size
    and every i, answer in @answers { 0 <= answer < questions_in(@blocks)[i].options().size }

spec fn questions_in(blocks: [Block]) -> [Block] {
  blocks.filter(block => block is :question(_, _, _))
}

spec fn Block.options(self) -> [Wording] {
  if self is :question(_, _, options) { options } else { [] }
}

// The block has the question's number, and every line of its stem, with its spaces and gaps.
spec fn Block.asks(self, asked: Entry) -> Bool {
  :question(added_number, stem, _) = self else return false
  is_numbered = asked.stem.first()?.line.role is some(:numbered(_))
  added_number == (if is_numbered { none } else { some(asked.number) })
    and is_prose_of(stem, asked.stem)
}

// And it has the options in the order that they were typed.
spec fn Block.shows(self, asked: Entry) -> Bool {
  @asks(asked) and @options() == asked.options.map(row => row.line.wording)
}

// Or in any order, with the right answer at `answer`.
spec fn Block.is_version_of(self, asked: Entry, answer: Int) -> Bool {
  (@shows(asked) and asked.has_answer(answer))
    or (@asks(asked) and is_reordering(asked, @options(), answer))
}

// Or with each option, and so the right answer, at its place in this order.
spec fn Block.is_placed_by(self, order: Order, asked: Entry, answer: Int) -> Bool {
  is_reordering_by(order, asked, references(asked.question()), @options(), answer)
}

// With no order, the question is as it was typed.
spec fn Version.follows_order(self, question: Int, asked: Entry, drawn: Order?) -> Bool {
  block = questions_in(@blocks).get(question) else return false
  answer = @answers.get(question) else return false
  order = drawn else return block.shows(asked) and asked.has_answer(answer)
  block.is_placed_by(order, asked, answer)
}

// The two have the same key, and the same options in the same order.
pub spec fn are_marked_alike(one: Version, other: Version) -> Bool {
  one.answers == other.answers and options_in(one.blocks) == options_in(other.blocks)
}

spec fn options_in(blocks: [Block]) -> [[Wording]] { questions_in(blocks).map(it => it.options()) }

spec fn shows_all(blocks: [Block], entries: [Entry]) -> Bool {
  questions_in(blocks).size == entries.size
    and every i, asked in entries { questions_in(blocks)[i].shows(asked) }
}

spec fn has_spoiler(block: Block) -> Bool {
  match block {
    :heading(line) => is_spoiler(line.text)
    :question(_, stem, _) => any line in stem { is_spoiler(line.text) }
  }
}

spec fn has_note(block: Block) -> Bool {
  match block {
    :heading(line) => is_note(line.text)
    :question(_, stem, _) => any line in stem { is_note(line.text) }
  }
}

spec fn is_spoiler(line: [u8]) -> Bool {
  stray_star.is_stray(chars_of(line)) or answer_shown.shows_answer(chars_of(line))
}

// This is printed on each sheet, so that a key from another draft can be told apart. It goes by the
// versions too, since a later release of the page may shuffle the same text in another way.
pub fn draft_number(paper: Paper, versions: [Version]) -> Int {
  options = versions.flat_map(printed => printed.all_options())
  checksum((paper.content() + options).join("\n"))
}

fn Version.all_options(self) -> List<Text> {
  claim result.map(it => it.bytes)
    == options_in(@blocks).flat_map(it => it.map(option => option.bytes))

  @blocks.flat_map(block => if block is :question(_, _, options) {
    options.map(it => Text(it))
  } else {
    []
  })
}

// This seeds the rings too, so that no two papers are shuffled alike.
fn checksum(text: Str) -> Int {
  var code = 0
  for byte in text.bytes { code = (code * 257 + byte) % 999_983 }

  code
}

pub fn version(paper: Paper, number: Int) -> Version? {
  // Either every version can be printed, or none can.
  claim (result is not none) == is_printable(paper)

  // Each has the questions that were typed, and its key follows their stars.
  claim if result is some(printed) {
    printed.answers.size == paper.entries.size and every i, asked in paper.entries {
      questions_in(printed.blocks)[i].is_version_of(asked, printed.answers[i])
    }
  }

  // Version 1 is in the order that was typed.
  claim if number == 1 and result is some(printed) { shows_all(printed.blocks, paper.entries) }

  // A question that keeps its order is as typed in every version.
  claim if result is some(printed) {
    every i, asked in paper.entries {
      if must_stay(paper, i) { questions_in(printed.blocks)[i].shows(asked) }
    }
  }

  // A candidate who picks the wording that the writer starred is never marked wrong.
  claim if result is some(printed) {
    every i, asked in paper.entries {
      is_starred_wording(questions_in(printed.blocks)[i].options()[printed.answers[i]], asked)
    }
  }

  // The others are in the orders that were drawn for them.
  claim if number != 1 and result is some(printed) {
    every i, asked in paper.entries { printed.follows_order(i, asked, orders_in(paper, number)[i]) }
  }

  source = if number == 1 {
    copy paper
  } else {
    Paper.read(reordered(paper, orders_in(paper, number)))
  }

  // A shuffle adds no fault and no spoiler, and takes none away.
  prove is_printable(source) == is_printable(paper)
  printed = try as_typed(source)
  prove every i, asked in paper.entries {
    questions_in(printed.blocks)[i].is_version_of(asked, printed.answers[i])
      and is_starred_wording(questions_in(printed.blocks)[i].options()[printed.answers[i]], asked)
  } by {
    keeps_the_answer(questions_in(printed.blocks)[i], printed.answers[i], source.entries[i], asked)
  }

  prove every i, asked in paper.entries {
    if number != 1 { printed.follows_order(i, asked, orders_in(paper, number)[i]) }
  } by {
    if number != 1 and orders_in(paper, number)[i] is some(order) {
      keeps_the_order(
        questions_in(printed.blocks)[i],
        printed.answers[i],
        source.entries[i],
        asked,
        order,
      )
    }
  }

  printed
}

fn orders_in(paper: Paper, number: Int) -> List<Order?> {
  orders = orders_for(paper, checksum(paper.content().join("\n")))
  if number == 2 { orders.second } else { orders.third }
}

// Every option that may move does, as README.md says.
pub proof fn options_change_letters(paper: Paper, second: Version, third: Version) {
  require version(paper, 2) returns _ and identical(version(paper, 2), some(second))
  require version(paper, 3) returns _ and identical(version(paper, 3), some(third))
  claim every i, asked in paper.entries {
    any one: Order? {
      any two: Order? {
        are_steps(one, two, paper, i)
          and second.follows_order(i, asked, one)
          and third.follows_order(i, asked, two)
      }
    }
  }

  // Copying a neighbor who's right earns nothing, in a question of three plain options or more.
  claim every i, asked in paper.entries {
    if not must_stay(paper, i) and references(asked.question()) returns referring {
      if are_many_and_plain(referring) {
        are_three_letters(asked, second.answers[i], third.answers[i])
      }
    }
  }

  prove every i, asked in paper.entries {
    if not must_stay(paper, i) and references(asked.question()) returns referring {
      if are_many_and_plain(referring) {
        are_three_letters(asked, second.answers[i], third.answers[i])
      }
    }
  } by {
    if not must_stay(paper, i) and references(asked.question()) returns referring {
      if are_many_and_plain(referring)
          and orders_in(paper, 2)[i] is some(one)
          and orders_in(paper, 3)[i] is some(two) {
        takes_three_letters(paper, i, second, third, one, two)
      }
    }
  }
}

proof fn takes_three_letters(
  paper: Paper,
  i: Int,
  second: Version,
  third: Version,
  one: Order,
  two: Order,
) {
  require 0 <= i < paper.entries.size and not must_stay(paper, i) and are_steps(one, two, paper, i)
  require second.follows_order(i, paper.entries[i], one)
    and third.follows_order(i, paper.entries[i], two)
  require references(paper.entries[i].question()) returns _
  require are_many_and_plain(references(paper.entries[i].question()))
  claim are_three_letters(paper.entries[i], second.answers[i], third.answers[i])

  asked = paper.entries[i]
  plain_options_move(one, two, references(asked.question()))

  // Each key has the place that the starred option has gone to.
  prove every answer in 0..asked.options.size {
    if asked.has_answer(answer) {
      one.places[answer] == second.answers[i] and two.places[answer] == third.answers[i]
    }
  }
}

spec fn are_three_letters(asked: Entry, second: Int, third: Int) -> Bool {
  second != third and not asked.has_answer(second) and not asked.has_answer(third)
}

// The indexes of the questions whose key has some letter twice, where copying may still pay.
fn repeated_letters(paper: Paper, versions: [Version]) -> List<Int> {
  require versions.all(printed => printed.answers.size == paper.entries.size)
  claim every question: Int {
    result.has(question)
      == (0 <= question < paper.entries.size and any one in 0..versions.size {
        any other in 0..one {
          versions[one].answers[question] == versions[other].answers[question]
        }
      })
  }

  List.filled_by(paper.entries.size, i => Int(i)).filter(question => {
    has_repeat(versions.map(printed => printed.answers[question]))
  })
}

fn has_repeat(answers: [Int]) -> Bool {
  claim result == any one in 0..answers.size {
    any other in 0..one { answers[one] == answers[other] }
  }

  for i, answer in answers {
    if answers[..i].has(answer) { return true }
  }

  false
}

pub fn copying_warning(paper: Paper, versions: [Version]) -> Text? {
  questions = repeated_letters(paper, versions)
  verb = if questions.size == 1 { "has" } else { "have" }
  "{try paper.name_each(questions)} {verb} the same right letter in two versions or more."
}

spec fn is_printable(paper: Paper) -> Bool {
  (every asked in paper.entries { has_an_answer(asked) }) and have_no_spoiler(paper.lines)
}

spec fn have_no_spoiler(lines: [Line]) -> Bool {
  every line in lines { line.role is :option(_) or not is_spoiler(line.bytes()) }
}

// It's word for word what was starred, unless that names other options by their letters.
spec fn is_starred_wording(wording: Str, asked: Entry) -> Bool {
  every i, row in asked.options {
    if row.line.is_starred() {
      wording == row.line.wording or references(asked.question())[i] is :by_letter(_)
    }
  }
}

proof fn keeps_the_answer(block: Block, answer: Int, moved: Entry, asked: Entry) {
  require is_same_question(moved, asked) and block.shows(moved) and moved.has_answer(answer)
  claim block.is_version_of(asked, answer) and is_starred_wording(block.options()[answer], asked)

  prove every other in 0..moved.options.size {
    if moved.has_answer(other) { other == answer }
  }

  prove identical(block.options(), moved.options.map(row => row.line.wording))
}

proof fn keeps_the_order(block: Block, answer: Int, moved: Entry, asked: Entry, order: Order) {
  require is_rewritten_by(order, asked, moved.option_lines()) and has_an_answer(asked)
  require block.shows(moved) and moved.has_answer(answer)
  claim block.is_placed_by(order, asked, answer)
}

fn as_typed(paper: Paper) -> Version? {
  // A paper can be printed just when every question has its one answer and no line is a spoiler.
  claim (result is not none) == is_printable(paper)

  // The sheet has every question, once and in order, and the key has its starred option.
  claim if result is some(printed) { shows_all(printed.blocks, paper.entries) }
  claim if result is some(printed) {
    printed.answers.size == paper.entries.size
      and every i, asked in paper.entries { asked.has_answer(printed.answers[i]) }
  }

  if paper.has_spoiler() { return none }
  var answers = List<Int>()
  for asked in paper.entries {
    :answer(answer) = asked.key() else return none
    answers.push(answer)
  }

  Version { blocks: blocks_of(paper), answers }
}

fn blocks_of(paper: Paper) -> List<Block> {
  claim shows_all(result, paper.entries)
  claim every block in result { not has_note(block) }
  claim if have_no_spoiler(paper.lines) {
    every block in result { not has_spoiler(block) }
  }

  var blocks = List<Block>()
  for i, asked in paper.entries {
    invariant shows_all(blocks, paper.entries[..i])
    invariant every block in blocks { not has_note(block) }
    invariant if have_no_spoiler(paper.lines) {
      every block in blocks { not has_spoiler(block) }
    }

    blocks.append(headings_above(paper, i))
    blocks.push(block_of(asked))
  }

  blocks + headings_above(paper, paper.entries.size)
}

fn headings_above(paper: Paper, question: Int) -> List<Block> {
  claim questions_in(result).is_empty()
  claim every block in result { not has_note(block) }
  claim if have_no_spoiler(paper.lines) {
    every block in result { not has_spoiler(block) }
  }

  prose_in(paper.headings_above(question)).map(line => :heading(line))
}

fn block_of(asked: Entry) -> Block {
  claim result.shows(asked)
  claim if every row in asked.stem { not is_note(row.line.bytes()) } { not has_note(result) }
  claim if every row in asked.stem { not is_spoiler(row.line.bytes()) } { not has_spoiler(result) }

  :question(asked.added_number(), prose_in(asked.stem), asked.question().options)
}
