// What notes and layout promise, for the proofs. None of this is built.
import ./acceptance
import ./marking { Marked, score }
import ./paper/layout { differ_only_in_layout }
import ./paper/manuscript { Manuscript }
import ./paper/paper { Paper, notes_change_no_paper, without_notes }
import ./printout/draft { draft_number, layout_changes_no_draft }
import ./printout/printout { Version, are_marked_alike, layout_changes_no_version, version }

// Adding, changing or deleting notes changes nothing but which clues are accepted.
pub proof fn notes_change_nothing(one_text: Str, other_text: Str) {
  require without_notes(one_text.parts('\n')) == without_notes(other_text.parts('\n'))
  claim if Manuscript.read(one_text) returns one {
    if Manuscript.read(other_text) returns other {
      identical(one.paper, other.paper) and mark_alike(one, other) and print_alike(one, other)
    }
  }

  if Manuscript.read(one_text) returns one and Manuscript.read(other_text) returns other {
    notes_change_no_paper(one.paper, one_text, other.paper, other_text)
    if acceptance.mark(one) returns first and acceptance.mark(other) returns second {
      score_alike(first, second)
    }
  }
}

proof fn score_alike(one: [Marked], other: [Marked]) {
  require one.size == other.size
  require every i, marked in one {
    marked.key == other[i].key and marked.attempt == other[i].attempt
  }

  claim if score(one) returns first {
    if score(other) returns second { first == second }
  }
}

// A key is an answer or a fault, and an attempt has the clues and the guess.
spec fn mark_alike(one: Manuscript, other: Manuscript) -> Bool {
  if acceptance.mark(one) returns first {
    if acceptance.mark(other) returns second {
      first.size == second.size
        and (every i, marked in first {
          marked.key == second[i].key and marked.attempt == second[i].attempt
        })
        and if score(first) returns _ and score(second) returns _ { score(first) == score(second) }
    }
  }
}

// A version has both a candidates' copy and its key.
spec fn print_alike(one: Manuscript, other: Manuscript) -> Bool {
  (every number: Int {
    if version(one.paper, number) returns printed { version(other.paper, number) == printed }
  })
    and every versions: List<Version> {
      if draft_number(one.paper, versions) returns code {
        draft_number(other.paper, versions) == code
      }
    }
}

// Blank lines and spaces at the ends of lines change no order, key or draft number. Nor does a note
// that's typed on a blank line, since a Paper has no notes.
pub proof fn layout_changes_no_key(one: Paper, other: Paper, first: [Version], second: [Version]) {
  require differ_only_in_layout(one, other) and first.size == second.size
  require are_versions_of(first, one) and are_versions_of(second, other)
  claim every i, printed in first { are_marked_alike(printed, second[i]) }
  claim if draft_number(one, first) returns code {
    if draft_number(other, second) returns again { code == again }
  }

  prove every i, printed in first { are_marked_alike(printed, second[i]) } by {
    layout_changes_no_version(one, other, i + 1, printed, second[i])
  }

  layout_changes_no_draft(one, other, first, second)
}

spec fn are_versions_of(versions: [Version], typed: Paper) -> Bool {
  every i, printed in versions {
    version(typed, i + 1) returns _ and identical(version(typed, i + 1), some(printed))
  }
}
