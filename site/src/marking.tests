import ./sample
import ./paper/question

test "the candidate gets seven of the sample's ten, each by the clue that was planted" {
  results = mark(Paper.read(sample.text))
  expect results.map(it => it.attempt.clues.map(found => found.kind.name).join(" ")) == [
    "grammar",
    "leak",
    "",
    "length",
    "echo",
    "catch_all",
    "caution",
    "grammar echo length",
    "length",
    "",
  ]
  expect results[2].outcome() == :blank and results[8].outcome() == :wrong
  expect score(results) == Score { right: 7, out_of: 10 }
  expect luck(results).to_fixed(2) == "2.45"
}

test "a question without exactly one star counts for nothing" {
  results =
    mark(Paper.read(sample.text.replace("*B. amph", "B. amph").replace("A. Oxy", "*A. Oxy")))
  expect score(results) == Score { right: 5, out_of: 8 }
  expect luck(results).to_fixed(2) == "1.95"
}

type Star = absent | first | after_letter | before_wording | last

test "typing stars anywhere, or nowhere, changes no guess" (stars: List<Star>) {
  original = Paper.read(sample.text)
  var lines = List<Text>()
  for i, line in original.lines {
    :option(option) = line.role else {
      lines.push(line.typed())
      continue
    }

    label = question.letter(option)
    lines.push(match stars.get(i % max(stars.size, 1)) else :absent {
      :absent => "{label}. {line.wording}"
      :first => "*{label}. {line.wording}"
      :after_letter => "{label}*. {line.wording}"
      :before_wording => "{label}. * {line.wording}"
      :last => "{label}. {line.wording} {"*".repeat(40)}"
    })
  }

  expect mark(Paper.read(lines.join("\n"))).map(it => it.attempt)
    == mark(original).map(it => it.attempt)
}
