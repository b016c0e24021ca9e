// Every sheet draws a heading or a line of a stem with this, which keeps its spaces and its gap.
import ../paper/prose { Prose }

pub view ProseLine(line: Prose, ...p) {
  <p class="prose" class.gap={line.is_after_gap} ...>{line.text}</p>
}
