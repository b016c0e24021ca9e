// The ways in which a heading or a line of a stem can show the candidates an answer.

pub table Spoiler | label: Str     | complaint: Str {
  stray_star      | "stray star"   | "has a stray star"
  answer_shown    | "answer shown" | "shows an answer"
}

pub fn Spoiler.advice(self) -> Text {
  match self {
    :stray_star =>
      "If a star marks an answer, put each option on its own line, put a space after each "
        + "label, like “2. Where?” and “*B. Paris”, and keep to the letters A to H. If not, delete it. A "
        + "bullet, a footnote or a product needs another mark, like •, † or ×."
    :answer_shown =>
      "If a line gives an answer, delete it, and star the right option instead. If not, "
        + "begin it another way, or leave just a blank, like “Answer: ______”."
  }
}
