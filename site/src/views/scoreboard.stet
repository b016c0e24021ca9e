import ../desk
import ../marking
import ./hunch { Hunch, mood_at }
import ./trend { Trend }

pub view Scoreboard() {
  live mood = mood_at(desk.score)
  live accepted = marking.accepted_guesses(desk.results)
  live unmarked = desk.results.size - desk.score.out_of

  <section class="board" aria-label="Hunch's score">
    <div class="portrait"><Hunch mood={@mood}/></div>
    <div>
      <h2>"Hunch, who knows nothing, scores"</h2>
      <div class="tally" role="status">
        <p class="score">
          <b key={desk.score.right}>"{desk.score.right}"</b>
          " out of {desk.score.out_of}"
        </p>
        if @accepted > 0 { <p class="accepted">"{@accepted} accepted"</p> }
      </div>
      <p class="remark">"“{@mood.remark}”"</p>
    </div>
    if not desk.scores.is_empty() { <Trend scores={desk.scores}/> }
    <p class="small-print">
      "This pretend candidate never sees the stars, and only guesses from a clue. "
      if desk.score.out_of > 0 {
        <span>"Blind luck would average {marking.luck(desk.results).to_fixed(1)}."</span>
      }
    </p>
    if @unmarked > 0 {
      <p class="unmarked">"{@unmarked.with_noun("question", "questions")} can't be marked yet."</p>
    }
  </section>
}
