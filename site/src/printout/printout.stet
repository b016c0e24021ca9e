// The paper as candidates get it, in several orders, each with its key.
import ../language/characters { chars_of }
import ../paper/answer_shown
import ../paper/entry { Entry }
import ../paper/layout { are_read_alike, differ_only_in_layout }
import ../paper/line { Line }
import ../paper/note { is_note }
import ../paper/paper { Paper, has_one_content }
import ../paper/prose { Prose, is_prose_of, prose_in }
import ../paper/question { Wording }
import ../paper/references { references }
import ../paper/stray_star
import ../shuffle/kept_order { layout_changes_no_leeway, must_stay }
import ../shuffle/order { Order }
import ../shuffle/shuffle_promise {
  are_many_and_plain, has_an_answer, is_rewritten_by, is_reordering, is_reordering_by,
  is_same_question, is_shuffle_of, plain_options_move,
}
import ../shuffle/relettering { has_one_renaming, new_names }
import ../shuffle/rings { are_steps, orders_for }
import ../shuffle/shuffle { reordered }
import ./checksum { checksum }

part printout_promise
part proofs/printout

// `added_number` is for a question that was typed without one.
pub type Block =
  | heading(Prose)
  | question(added_number: Int?, stem: List<Prose>, options: List<Wording>)

// Whatever makes a candidates' copy has to show that no line of it has a stray star, shows an
// answer or is a note.
pub type Version { pub readonly blocks: List<Block>, pub readonly answers: List<Int> }
  claim every block in @blocks { not has_spoiler(block) }
  claim every block in @blocks { not has_note(block) }
  // The key has a letter for each question on the sheet, and that question has such an option.
  claim @answers.size == questions_in(@blocks).size
    and every i, answer in @answers { 0 <= answer < questions_in(@blocks)[i].options().size }

pub fn version(paper: Paper, number: Int) -> Version? {
  // Either every version can be printed, or none can.
  claim (result is not none) == is_printable(paper)

  // Each has the questions that were typed, and its key follows their stars.
  claim if result is some(printed) {
    printed.answers.size == paper.entries.size and every i, asked in paper.entries {
      questions_in(printed.blocks)[i].is_version_of(asked, printed.answers[i])
    }
  }

  // Version 1 is in the order that was typed.
  claim if number == 1 and result is some(printed) { shows_all(printed.blocks, paper.entries) }

  // A question that keeps its order is as typed in every version.
  claim if result is some(printed) {
    every i, asked in paper.entries {
      if must_stay(paper, i) { questions_in(printed.blocks)[i].shows(asked) }
    }
  }

  // A candidate who picks the wording that the writer starred is never marked wrong.
  claim if result is some(printed) {
    every i, asked in paper.entries {
      is_starred_wording(questions_in(printed.blocks)[i].options()[printed.answers[i]], asked)
    }
  }

  // The others are in the orders that were drawn for them.
  claim if number != 1 and result is some(printed) {
    every i, asked in paper.entries { printed.follows_order(i, asked, orders_in(paper, number)[i]) }
  }

  source = if number == 1 {
    copy paper
  } else {
    Paper.read(reordered(paper, orders_in(paper, number)))
  }

  // A shuffle adds no fault and no spoiler, and takes none away.
  prove is_printable(source) == is_printable(paper)
  printed = try as_typed(source)
  prove every i, asked in paper.entries {
    questions_in(printed.blocks)[i].is_version_of(asked, printed.answers[i])
      and is_starred_wording(questions_in(printed.blocks)[i].options()[printed.answers[i]], asked)
  } by {
    keeps_the_answer(questions_in(printed.blocks)[i], printed.answers[i], source.entries[i], asked)
  }

  prove every i, asked in paper.entries {
    if number != 1 { printed.follows_order(i, asked, orders_in(paper, number)[i]) }
  } by {
    if number != 1 and orders_in(paper, number)[i] is some(order) {
      keeps_the_order(
        questions_in(printed.blocks)[i],
        printed.answers[i],
        source.entries[i],
        asked,
        order,
      )
    }
  }

  printed
}

// The paper's own words are the seed, so that no two papers are shuffled alike.
fn orders_in(paper: Paper, number: Int) -> List<Order?> {
  orders = orders_for(paper, checksum(paper.content().join("\n")))
  if number == 2 { orders.second } else { orders.third }
}

fn as_typed(paper: Paper) -> Version? {
  // A paper can be printed just when every question has its one answer and no line is a spoiler.
  claim (result is not none) == is_printable(paper)

  // The sheet has every question, once and in order, and the key has its starred option.
  claim if result is some(printed) { shows_all(printed.blocks, paper.entries) }
  claim if result is some(printed) {
    printed.answers.size == paper.entries.size
      and every i, asked in paper.entries { asked.has_answer(printed.answers[i]) }
  }

  if paper.has_spoiler() { return none }
  var answers = List<Int>()
  for asked in paper.entries {
    :answer(answer) = asked.key() else return none
    answers.push(answer)
  }

  Version { blocks: blocks_of(paper), answers }
}

fn blocks_of(paper: Paper) -> List<Block> {
  claim shows_all(result, paper.entries)
  claim every block in result { not has_note(block) }
  claim if have_no_spoiler(paper.lines) {
    every block in result { not has_spoiler(block) }
  }

  var blocks = List<Block>()
  for i, asked in paper.entries {
    invariant shows_all(blocks, paper.entries[..i])
    invariant every block in blocks { not has_note(block) }
    invariant if have_no_spoiler(paper.lines) {
      every block in blocks { not has_spoiler(block) }
    }

    blocks.append(headings_above(paper, i))
    blocks.push(block_of(asked))
  }

  blocks + headings_above(paper, paper.entries.size)
}

fn headings_above(paper: Paper, question: Int) -> List<Block> {
  claim questions_in(result).is_empty()
  claim every block in result { not has_note(block) }
  claim if have_no_spoiler(paper.lines) {
    every block in result { not has_spoiler(block) }
  }

  prose_in(paper.headings_above(question)).map(line => :heading(line))
}

fn block_of(asked: Entry) -> Block {
  claim result.shows(asked)
  claim if every row in asked.stem { not is_note(row.line.bytes()) } { not has_note(result) }
  claim if every row in asked.stem { not is_spoiler(row.line.bytes()) } { not has_spoiler(result) }

  :question(asked.added_number(), prose_in(asked.stem), asked.question().options)
}
