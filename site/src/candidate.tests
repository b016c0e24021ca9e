import ./clues/clue { Kind }
import ./clues/helpers { questions }

fn guess_at(text: Str) -> (Int, Kind)? {
  sit(questions([text]))[0].guess.map(it => (it.option, it.kind))
}

test "with no clue, the candidate doesn't guess" {
  expect guess_at("Which is largest? | Mars | Venus | Earth") is none
}

test "one clue against another goes to the more trusted kind" {
  expect guess_at("A frog is an | reptile with dry and scaly skin | amphibian") == (1, :grammar)
}

test "two clues beat one, and the guess names the better of them" {
  expect guess_at("A frog is an | reptile with skin like a frog | amphibian") == (0, :echo)
}

test "the candidate can sit any paper, and only picks options that are there" (
  paper: List<Question>,
) {
  for i, attempt in sit(paper) {
    expect attempt.clues.all(
      it => 0 <= it.option < paper[i].options.size and not it.evidence.is_empty()
    )
  }
}
