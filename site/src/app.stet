import ./views/answer_sheet { AnswerSheet }
import ./views/editor { Editor }
import ./views/scoreboard { Scoreboard }

view Page() {
  <div class="page">
    <header class="masthead">
      <h1>"Exam questions without " <mark class="ink-length">"giveaways"</mark></h1>
    </header>
    <main class="desk">
      <section aria-label="Editor">
        <p id="how-to" class="how-to">
          "Type questions with lettered options, and put a * by each right answer."
        </p>
        <Editor/>
      </section>
      <aside><Scoreboard/><AnswerSheet/></aside>
    </main>
  </div>
}
