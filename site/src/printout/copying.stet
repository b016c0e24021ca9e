// Warns the writer of the questions where a candidate could still gain by copying a neighbor.
import ../paper/paper { Paper }
import ./printout { Version }

pub fn copying_warning(paper: Paper, versions: [Version]) -> Text? {
  questions = repeated_letters(paper, versions)
  verb = if questions.size == 1 { "has" } else { "have" }
  "{try paper.name_each(questions)} {verb} the same right letter in two versions or more."
}

// The indexes of the questions whose key has some letter twice.
fn repeated_letters(paper: Paper, versions: [Version]) -> List<Int> {
  require versions.all(printed => printed.answers.size == paper.entries.size)
  claim every question: Int {
    result.has(question)
      == (0 <= question < paper.entries.size and any one in 0..versions.size {
        any other in 0..one {
          versions[one].answers[question] == versions[other].answers[question]
        }
      })
  }

  List.filled_by(paper.entries.size, i => Int(i)).filter(question => {
    has_repeat(versions.map(printed => printed.answers[question]))
  })
}

fn has_repeat(answers: [Int]) -> Bool {
  claim result == any one in 0..answers.size {
    any other in 0..one { answers[one] == answers[other] }
  }

  for i, answer in answers {
    if answers[..i].has(answer) { return true }
  }

  false
}
