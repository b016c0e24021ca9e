part of shuffle

// These say what's true of the new lines, before they're typed out and read again.
spec fn are_shuffled(lines: [Line], paper: Paper) -> Bool {
  differ_in_options(lines, paper.lines)
    and every i in 0..paper.entries.size { is_shuffled_in(lines, paper, i) }
}

spec fn differ_in_options(lines: [Line], before: [Line]) -> Bool {
  lines.size == before.size and are_as_read(lines) and every at, line in before {
    lines[at].role == line.role and (line.role is :option(_) or lines[at] == line)
  }
}

spec fn options_in(lines: [Line], asked: Entry) -> [Line] {
  asked.options.map(row => lines.get(row.at) else row.line)
}

spec fn is_unmoved_in(lines: [Line], asked: Entry) -> Bool {
  options_in(lines, asked) == asked.option_lines()
}

spec fn is_shuffled_in(lines: [Line], paper: Paper, question: Int) -> Bool {
  asked = paper.entries.get(question) else return false
  is_unmoved_in(lines, asked)
    or (not must_stay(paper, question) and are_reordered(options_in(lines, asked), asked))
}

spec fn are_reordered(options: [Line], asked: Entry) -> Bool {
  any answer in 0..options.size {
    is_answer_among(options, answer)
      and is_reordering(asked, options.map(line => line.wording), answer)
  }
}

proof fn reads_as_a_shuffle(after: Paper, paper: Paper) {
  require are_shuffled(after.lines, paper)
  claim is_shuffle_of(after, paper)
  claim every i, asked in paper.entries {
    if must_stay(paper, i) { after.entries[i] == asked }
  }

  roles_settle_the_outline(after, paper)
  prove every i, asked in paper.entries {
    after.entries[i].stem == asked.stem
      and identical(after.entries[i].option_lines(), options_in(after.lines, asked))
  }

  prove every i, asked in paper.entries { is_same_question(after.entries[i], asked) } by {
    if not is_unmoved_in(after.lines, asked) { keeps_the_question(after.entries[i], asked) }
  }
}

proof fn keeps_the_question(moved: Entry, asked: Entry) {
  require moved.number == asked.number and moved.stem == asked.stem
  require moved.has_stray_line == asked.has_stray_line
  require has_an_answer(asked) and are_reordered(moved.option_lines(), asked)
  claim is_same_question(moved, asked)
}

spec fn are_orders_of(orders: [Order], lines: [Line], paper: Paper) -> Bool {
  orders.size == paper.entries.size
    and every i, asked in paper.entries { is_moved_by(orders[i], asked, options_in(lines, asked)) }
}

proof fn reads_in_its_orders(after: Paper, paper: Paper, orders: [Order]) {
  require are_shuffled(after.lines, paper) and are_orders_of(orders, after.lines, paper)
  claim after.entries.size == paper.entries.size and every i, asked in paper.entries {
    is_moved_by(orders[i], asked, after.entries[i].option_lines())
  }

  has_its_options(after, paper)
}

proof fn has_its_options(after: Paper, paper: Paper) {
  require differ_in_options(after.lines, paper.lines)
  claim after.entries.size == paper.entries.size and every i, asked in paper.entries {
    identical(after.entries[i].option_lines(), options_in(after.lines, asked))
  }

  // No line has changed its role, so each question's options are on the same lines.
  roles_settle_the_outline(after, paper)
}

proof fn reads_with_its_notes(after: Manuscript, written: Manuscript, orders: [Order]) {
  require are_shuffled(after.paper.lines, written.paper)
  require are_orders_of(orders, after.paper.lines, written.paper)
  require keeps_other_notes(after.notes, written)
  require every i, asked in written.paper.entries {
    notes_follow(orders[i], asked, after.notes, written.notes)
  }

  claim is_shuffle_with_notes(after, written) and are_orders_with_notes(orders, after, written)

  reads_as_a_shuffle(after.paper, written.paper)
  reads_in_its_orders(after.paper, written.paper, orders)
}
