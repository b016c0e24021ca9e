// Hunch is the pretend candidate, drawn as a pencil whose face shows how the exam went.
import ../marking { Score }

pub table Mood | mouth: Literal        | brows: Literal                 | remark: Str {
  waiting      | "M34 66h12"           | "M24 42h10M46 42h10"           | "Ready when you are."
  smug         | "M28 62q13 12 25 -3"  | "M23 44l11 1M46 41q6 -6 11 -1" | "And I didn't even study."
  uneasy       | "M31 66q4 -4 9 0t9 0" | "M24 43l10 -2M46 41l10 2"      | "This is getting harder."
  stumped      | "M31 69q9 -9 18 0"    | "M23 44l11 -5M46 39l11 5"      | "I'd have to learn this stuff."
}

pub fn mood_at(score: Score) -> Mood {
  if score.out_of == 0 { return :waiting }
  if score.right == 0 { return :stumped }
  if score.right * 2 >= score.out_of { :smug } else { :uneasy }
}

pub view Hunch(mood: Mood) {
  <svg
    class="hunch {mood.name}"
    viewBox="0 0 80 120"
    role="img"
    aria-label="Hunch looks {mood.name}"
  >
    <path d="M14 22v-8q0 -10 10 -10h32q10 0 10 10v8z" fill="#f09a9a"/>
    <path d="M14 84l26 34l26 -34z" fill="#f3dcb8"/>
    <path d="M31 106l9 12l9 -12z" fill="#8b9092"/>
    <path d="M14 30h52v54q-8 8 -17 0q-9 8 -18 0q-9 8 -17 0z" fill="#f7c443"/>
    <path d="M57 30h9v54q-4 4 -9 4z" fill="#e8ab25"/>
    <path d="M13 21h54v10h-54z" fill="#cfd6d8"/>
    for x in [29, 51] {
      <circle cx={x} cy="52" r="6" fill="#fff"/>
      <circle class="pupil" cx={x} cy="52" r="3" fill="#33291a"/>
    }
    <path class="feature" d={mood.brows}/>
    <path class="feature" d={mood.mouth}/>
    <path class="sweat" d="M72 36q7 11 0 12q-7 -1 0 -12z" fill="#9ed6f5"/>
  </svg>
}
