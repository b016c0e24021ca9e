// A bar for each score that Hunch has had, from the first draft to this one.

pub view Trend(scores: [u32]) {
  live top = max(scores.max() else 0, 1)

  <div class="trend">
    <ol aria-label="Hunch's scores, from the first draft to this one">
      for i, score in scores key i {
        <li>"{score}"<span style.height="{Int(score) * 32 / @top}px"></span></li>
      }
    </ol>
    if scores == [0] {
      <p>"Hunch hasn't scored yet."</p>
    } else if scores.size == 1 {
      <p>"Reword what's highlighted, and watch it fall."</p>
    }
  </div>
}
