import ./helpers { marked, questions }
import ./reading { read_all }

const gas = "Which gas do plants absorb? | Oxygen | Carbon dioxide | Carbon monoxide"

// The option of the first question that the others state.
fn stated(texts: [Str]) -> Int? {
  paper = read_all(questions(texts))
  find(0, paper[0], Sources(paper))?.option
}

test "an answer in another stem is marked in both places" {
  paper =
    read_all(questions([gas, "Why? | So | No", "Where does carbon dioxide enter? | Leaf | Root"]))
  found = find(0, paper[0], Sources(paper)) else panic("no clue")
  expect found.option == 1 and found.reason == "Question 3 says “carbon dioxide”."
  expect marked(found, paper) == ["Carbon dioxide", "carbon", "dioxide"]
  expect found.evidence.map(span => span.question) == [0, 2, 2]
}

test "a question doesn't leak to itself" {
  expect stated(["What is carbon dioxide? | Oxygen | Carbon dioxide"]) is none
}

test "a short answer only counts in a question on the same topic" {
  expect stated([gas, "What carries oxygen in blood? | Cells | Plasma"]) is none
  expect stated([gas, "When do plants absorb oxygen? | Day | Night"]) == 0
  expect stated(["How many legs has an ant? | 6 | 8", "What is 6 squared? | 12 | 36"]) is none
}

test "of two options that are stated, the one that's closer to the topic wins" {
  monoxide = "Why is carbon monoxide deadly? | Heat | Blood"
  expect stated([gas, monoxide, "When do plants absorb carbon dioxide? | Day | Night"]) == 1
  expect stated([gas, monoxide, "Why is carbon dioxide fizzy? | Heat | Cold"]) is none
}

test "another question's option can state an answer, but not just by being the same" {
  expect stated([gas, "Which is true? | Plants absorb carbon dioxide | Rocks grow"]) == 1
  expect stated([gas, "Which gas do plants release at night? | Carbon dioxide | Neon"]) is none
}
