import ../paper/question { Question }
import ./clue { Clue }
import ./reading { Reading, read_all }

pub const about_the_others: List<Text> = [
  "All of the above", "None of the above", "none of these", "All of them", "Any of the others",
  "Each of the others", "All three", "All of the previous", "None of the answers given", "Neither",
  "Both", "Either A or B", "Neither A nor B", "B only", "Only B", "Option A", "Not listed above",
  "Everything above", "Exactly one of these", "Two of the above", "All of the above except B",
  "First two",
]

// Each text is a stem and then its options, with " | " between them.
pub fn questions(texts: [Str]) -> List<Question> {
  List.filled_by(texts.size, i => {
    parts = texts[i].split_text(" | ").map(part => question.Wording(part))
    Question { number: i + 1, stem: parts[..1], options: parts[1..] }
  })
}

pub fn asking(text: Str) -> Reading { read_all(questions([text]))[0] }

// The wording that a clue marks.
pub fn marked(found: Clue, paper: [Reading]) -> List<Text> {
  found.evidence.map(span => {
    passage = match span.place {
      :stem(line) => paper[span.question].stem[line]
      :option(option) => paper[span.question].options[option]
    }

    Text(passage.text[span.start..span.end])
  })
}
