import widgets/dialog
import widgets/toasts
import widgets/tooltips
import ./views/answer_sheet { AnswerSheet }
import ./views/editor { Editor }
import ./views/file_buttons { FileButtons }
import ./views/scoreboard { Scoreboard }
import ./views/toolbar { Toolbar }

view Page() {
  <div class="page">
    <header class="masthead">
      <h1>"Exam questions without " <mark class="ink-length">"giveaways"</mark></h1>
      <FileButtons/>
    </header>
    <main class="desk">
      <section aria-label="Editor">
        <Toolbar/>
        <Editor/>
      </section>
      <aside><Scoreboard/><AnswerSheet/></aside>
    </main>
    <dialog.ConfirmDialog/>
    <toasts.ToastList/>
    <tooltips.Tooltips/>
  </div>
}
