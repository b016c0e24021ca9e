part of printout

pub proof fn layout_changes_no_version(
  one: Paper,
  other: Paper,
  number: Int,
  first: Version,
  second: Version,
) {
  require differ_only_in_layout(one, other)
  require version(one, number) returns _ and identical(version(one, number), some(first))
  require version(other, number) returns _ and identical(version(other, number), some(second))
  claim are_marked_alike(first, second)

  if number != 1 { layout_changes_no_order(one, other, number) }
  prove every i, asked in one.entries {
    first.answers[i] == second.answers[i]
      and questions_in(first.blocks)[i].options() == questions_in(second.blocks)[i].options()
  } by {
    drawn = if number == 1 { none } else { orders_in(one, number)[i] }
    has_one_outcome(i, drawn, asked, first, other.entries[i], second)
  }
}

proof fn layout_changes_no_order(one: Paper, other: Paper, number: Int) {
  require differ_only_in_layout(one, other)
  require orders_in(one, number) returns _ and orders_in(other, number) returns _
  claim identical(orders_in(one, number), orders_in(other, number))

  has_one_content(one, other)
  layout_changes_no_leeway(one, other)
}

proof fn has_one_outcome(
  i: Int,
  drawn: Order?,
  one: Entry,
  first: Version,
  other: Entry,
  second: Version,
) {
  require are_read_alike(one, other) and has_an_answer(one)
  require first.follows_order(i, one, drawn) and second.follows_order(i, other, drawn)
  claim first.answers[i] == second.answers[i]
  claim questions_in(first.blocks)[i].options() == questions_in(second.blocks)[i].options()

  prove identical(one.question(), other.question())

  if drawn is some(order) {
    prove every option, row in one.options {
      row.line.is_starred() == other.options[option].line.is_starred()
    }

    (these, those) =
      (questions_in(first.blocks)[i].options(), questions_in(second.blocks)[i].options())
    prove every place, source in order.sources { these[place] == those[place] } by {
      mentions = references(one.question())[source].mentions()
      has_one_renaming(
        one.options[source].line.wording,
        these[place],
        those[place],
        mentions,
        new_names(mentions, order),
      )
    }
  }
}

pub proof fn layout_changes_no_draft(
  one: Paper,
  other: Paper,
  first: [Version],
  second: [Version],
) {
  require differ_only_in_layout(one, other)
  require first.size == second.size
    and every i, printed in first { are_marked_alike(printed, second[i]) }
  claim if draft_number(one, first) returns code {
    if draft_number(other, second) returns again { code == again }
  }

  has_one_content(one, other)
  prove every i, printed in first {
    if printed.all_options() returns these and second[i].all_options() returns those {
      identical(these, those)
    }
  }
}
