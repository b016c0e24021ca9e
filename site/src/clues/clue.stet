// A clue is something about the wording that singles out one option, whether or not that's right.

// The kinds are in order of how far the candidate trusts them.
pub table Kind | label: Str         | short_label: Str {
  leak         | "stated elsewhere" | "leak"
  grammar      | "fits the grammar" | "grammar"
  echo         | "echoed word"      | "echo"
  length       | "much longer"      | "long"
  caution      | "most cautious"    | "caution"
  catch_all    | "catch-all"        | "catch-all"
}

pub table advice(kind: Kind) -> Str {
  :leak      => "Reword one of the two questions, so that neither answers the other."
  :grammar   => "Ask a whole question, or make every option fit the sentence."
  :echo      => "Use another word, or put this one in a wrong option too."
  :length    => "Trim the answer, or give the wrong options as much detail."
  :caution   => "Make every option sound equally sure of itself."
  :catch_all => "Offer a wrong combination too, or ask for just one thing."
}

// A line of a question's stem, or one of its options.
pub type Place = stem(Int) | option(Int)

// Some bytes of a line's wording. `question` is an index in the paper.
pub data Span { question: Int, place: Place, start: Int, end: Int }

// `reason` is in the candidate's own voice, and `evidence` is the wording to mark.
pub data Clue { kind: Kind, option: Int, reason: Text, evidence: List<Span> }

// The option with the top score. A tie singles out nothing, so no option gains by its position.
pub fn standout(scores: [Int]) -> Int? {
  claim every i in 0..scores.size { (result == i) == stands_out(scores, i) }
  claim if result is some(i) { 0 <= i < scores.size }

  best = try scores.find_max_by(score => score)
  for i, score in scores {
    if i != best and score == scores[best] { return none }
  }

  if scores[best] > 0 { best } else { none }
}

spec fn stands_out(scores: [Int], i: Int) -> Bool {
  scores[i] > 0 and every other in 0..scores.size { other == i or scores[other] < scores[i] }
}

// The only option that passes a test.
pub fn sole(passes: [Bool]) -> Int? {
  claim every i: Int { (result == i) == is_sole(passes, i) }

  standout(passes.map(it => if it { 1 } else { 0 }))
}

pub spec fn is_sole(passes: [Bool], i: Int) -> Bool {
  0 <= i < passes.size and every other, is_passed in passes { is_passed == (other == i) }
}
