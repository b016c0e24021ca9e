import ../helpers { lines_of, options_in, versions_of }
import ../paper/question { Wording }

test "the same text has another draft number if its versions come out differently" {
  text = "1. Why?\n*A. So\nB. No\nC. Oh"
  (paper, versions) = (Paper.read(text), versions_of(text))
  (first, second) = (versions[0], versions[1])
  expect draft_number(paper, [first, second]) != draft_number(paper, [first, first])
  expect draft_number(paper, [first, second]) != draft_number(paper, [second, first])
}

// The blank lines here are the ones that it needs, to be read as it is.
const tight_paper = lines_of(
  "Quiz / Answer all questions. / 1. Which is / a metal? / *A. Iron / B. Wood / C. Glass / D. Wool / "
    + "2. Which conduct? / A. Tin / B. Oak / C. Zinc / D. C and A * // Part two // "
    + "Which is prime? / A. 4 / B. 6 / *C. 7 / D. 8 / E. 9 // The end"
)

type Margin = bare | space | spaces | tab | no_break | zero_width | carriage_return

table spacing(margin: Margin) -> Str {
  :bare            => ""
  :space           => " "
  :spaces          => "    "
  :tab             => "\t"
  :no_break        => "\u{a0}"
  :zero_width      => "\u{200b}"
  :carriage_return => "\r"
}

type Touch = blank_line(Margin) | note | before(Margin) | after(Margin)

fn touched(text: Str, touches: [(u8, Touch)]) -> Text {
  var lines = text.lines().map(line => Text(line))
  for (place, touch) in touches {
    (at, between) = (place % lines.size, place % (lines.size + 1))
    match touch {
      :blank_line(margin) => lines.insert(between, spacing(margin))
      :note => lines.insert(between, "Explanation: {place}")
      :before(margin) => lines[at] = spacing(margin) + lines[at]
      :after(margin) => lines[at].add(spacing(margin))
    }
  }

  lines.join("\n")
}

// The draft number, and each version's key and options.
fn marking_scheme(text: Str) -> (Int, List<List<Int>>, List<List<Wording>>) {
  versions = versions_of(text)
  (
    draft_number(Paper.read(text), versions),
    versions.map(it => it.answers),
    versions.flat_map(it => List.filled_by(it.answers.size, question => options_in(it, question))),
  )
}

test "no notes, blank lines or spaces at the ends of lines change an order, a key or the draft" (
  touches: List<(u8, Touch)>,
) {
  expect marking_scheme(touched(tight_paper, touches)) == marking_scheme(tight_paper)
}

test "any other edit gives another draft number" {
  (from, to) = each(
    ("Quiz", "Test"),
    ("is\na metal", "is a\nmetal"),
    ("a metal", "a  metal"),
    ("Wool", "Silk"),
    ("2. ", "3. "),
    ("*A. Iron\nB.", "A. Iron\n*B."),
    ("The end", ""),
  )
  expect marking_scheme(tight_paper.replace(from, to)).0 != marking_scheme(tight_paper).0
}
