part of draft

pub proof fn layout_changes_no_draft(
  one: Paper,
  other: Paper,
  first: [Version],
  second: [Version],
) {
  require differ_only_in_layout(one, other)
  require first.size == second.size
    and every i, printed in first { are_marked_alike(printed, second[i]) }
  claim if draft_number(one, first) returns code {
    if draft_number(other, second) returns again { code == again }
  }

  has_one_content(one, other)
  prove every i, printed in first {
    if all_options(printed) returns these and all_options(second[i]) returns those {
      identical(these, those)
    }
  }
}
