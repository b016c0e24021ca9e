part of kept_order

pub proof fn layout_changes_no_leeway(one: Paper, other: Paper) {
  require differ_only_in_layout(one, other)
  claim if leeways_in(one) returns first {
    if leeways_in(other) returns second { identical(first, second) }
  }

  if leeways_in(one) returns first and leeways_in(other) returns second {
    prove every i, found in first { identical(found, second[i]) } by { stay_alike(one, other, i) }
  }
}

proof fn stay_alike(one: Paper, other: Paper, question: Int) {
  require differ_only_in_layout(one, other) and 0 <= question < one.entries.size
  claim identical(one.entries[question].question(), other.entries[question].question())
  claim has_an_answer(one.entries[question]) == has_an_answer(other.entries[question])
  claim may_depend_on_order(one, question) == may_depend_on_order(other, question)

  prove one.entries[question].lists_statements() == other.entries[question].lists_statements()
  prove is_named_above(one, question) == is_named_above(other, question)
}
