// What's saved: the text, and what the candidate scored on its earlier drafts.
import json { Json }
import ./marking { Score }
import ./paper/note

pub const most_scores = 16

pub data Work { text: Text, earlier_scores: List<u32> = [] }
pub Work is Json

// The scores so far, ending with this draft's. There's an item for each time that the score moved.
pub fn Work.scores(self, now: Score) -> List<u32> {
  var scores = @earlier_scores
  if now.out_of > 0 and scores.last() != u32(now.right) { scores.push(u32(now.right)) }

  // The first score stays, since it shows how far the writer has come.
  while scores.size > most_scores { _ = scores.remove(1) }
  scores
}

// `now` is the score of the draft that's being left. A text that keeps none of its lines, notes
// aside, is another paper, whose scores start over.
pub fn Work.revised(self, now: Score, text: Str) -> Work {
  lines = text.lines()
  is_same_paper = @text.lines().any(line => {
    not line.is_blank() and note.kind_of(line) is none and lines.has(line)
  })

  Work { text, earlier_scores: if is_same_paper { @scores(now) } else { [] } }
}

// Whether one edit removed more than a press of Backspace would.
pub fn erases_much(before: Str, after: Str) -> Bool {
  start = before.common_prefix(after).size
  (erased, added) = (before[start..], after[start..])
  erased.trim_suffix(erased.common_suffix(added)).char_count() > 1
}
