part of printout

// Every option that may move does, as README.md says.
pub proof fn options_change_letters(paper: Paper, second: Version, third: Version) {
  require version(paper, 2) returns _ and identical(version(paper, 2), some(second))
  require version(paper, 3) returns _ and identical(version(paper, 3), some(third))
  claim every i, asked in paper.entries {
    any one: Order? {
      any two: Order? {
        are_steps(one, two, paper, i)
          and second.follows_order(i, asked, one)
          and third.follows_order(i, asked, two)
      }
    }
  }

  // Copying a neighbor who's right earns nothing, in a question of three plain options or more.
  claim every i, asked in paper.entries {
    if not must_stay(paper, i) and references(asked.question()) returns referring {
      if are_many_and_plain(referring) {
        are_three_letters(asked, second.answers[i], third.answers[i])
      }
    }
  }

  prove every i, asked in paper.entries {
    if not must_stay(paper, i) and references(asked.question()) returns referring {
      if are_many_and_plain(referring) {
        are_three_letters(asked, second.answers[i], third.answers[i])
      }
    }
  } by {
    if not must_stay(paper, i) and references(asked.question()) returns referring {
      if are_many_and_plain(referring)
          and orders_in(paper, 2)[i] is some(one)
          and orders_in(paper, 3)[i] is some(two) {
        takes_three_letters(paper, i, second, third, one, two)
      }
    }
  }
}

proof fn takes_three_letters(
  paper: Paper,
  i: Int,
  second: Version,
  third: Version,
  one: Order,
  two: Order,
) {
  require 0 <= i < paper.entries.size and not must_stay(paper, i) and are_steps(one, two, paper, i)
  require second.follows_order(i, paper.entries[i], one)
    and third.follows_order(i, paper.entries[i], two)
  require references(paper.entries[i].question()) returns _
  require are_many_and_plain(references(paper.entries[i].question()))
  claim are_three_letters(paper.entries[i], second.answers[i], third.answers[i])

  asked = paper.entries[i]
  plain_options_move(one, two, references(asked.question()))

  // Each key has the place that the starred option has gone to.
  prove every answer in 0..asked.options.size {
    if asked.has_answer(answer) {
      one.places[answer] == second.answers[i] and two.places[answer] == third.answers[i]
    }
  }
}

proof fn keeps_the_answer(block: Block, answer: Int, moved: Entry, asked: Entry) {
  require is_same_question(moved, asked) and block.shows(moved) and moved.has_answer(answer)
  claim block.is_version_of(asked, answer) and is_starred_wording(block.options()[answer], asked)

  prove every other in 0..moved.options.size {
    if moved.has_answer(other) { other == answer }
  }

  prove identical(block.options(), moved.options.map(row => row.line.wording))
}

proof fn keeps_the_order(block: Block, answer: Int, moved: Entry, asked: Entry, order: Order) {
  require is_rewritten_by(order, asked, moved.option_lines()) and has_an_answer(asked)
  require block.shows(moved) and moved.has_answer(answer)
  claim block.is_placed_by(order, asked, answer)
}

pub proof fn layout_changes_no_version(
  one: Paper,
  other: Paper,
  number: Int,
  first: Version,
  second: Version,
) {
  require differ_only_in_layout(one, other)
  require version(one, number) returns _ and identical(version(one, number), some(first))
  require version(other, number) returns _ and identical(version(other, number), some(second))
  claim are_marked_alike(first, second)

  if number != 1 { layout_changes_no_order(one, other, number) }
  prove every i, asked in one.entries {
    first.answers[i] == second.answers[i]
      and questions_in(first.blocks)[i].options() == questions_in(second.blocks)[i].options()
  } by {
    drawn = if number == 1 { none } else { orders_in(one, number)[i] }
    has_one_outcome(i, drawn, asked, first, other.entries[i], second)
  }
}

proof fn layout_changes_no_order(one: Paper, other: Paper, number: Int) {
  require differ_only_in_layout(one, other)
  require orders_in(one, number) returns _ and orders_in(other, number) returns _
  claim identical(orders_in(one, number), orders_in(other, number))

  has_one_content(one, other)
  layout_changes_no_leeway(one, other)
}

proof fn has_one_outcome(
  i: Int,
  drawn: Order?,
  one: Entry,
  first: Version,
  other: Entry,
  second: Version,
) {
  require are_read_alike(one, other) and has_an_answer(one)
  require first.follows_order(i, one, drawn) and second.follows_order(i, other, drawn)
  claim first.answers[i] == second.answers[i]
  claim questions_in(first.blocks)[i].options() == questions_in(second.blocks)[i].options()

  prove identical(one.question(), other.question())

  if drawn is some(order) {
    prove every option, row in one.options {
      row.line.is_starred() == other.options[option].line.is_starred()
    }

    (these, those) =
      (questions_in(first.blocks)[i].options(), questions_in(second.blocks)[i].options())
    prove every place, source in order.sources { these[place] == those[place] } by {
      mentions = references(one.question())[source].mentions()
      has_one_renaming(
        one.options[source].line.wording,
        these[place],
        those[place],
        mentions,
        new_names(mentions, order),
      )
    }
  }
}
