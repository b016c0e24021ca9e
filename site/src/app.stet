import widgets/dialog
import widgets/tabs
import widgets/toasts
import widgets/tooltips
import ./desk
import ./views/answer_sheet { AnswerSheet }
import ./views/editor { Editor, undo_by_key }
import ./views/file_buttons { FileButtons }
import ./views/print_room { PrintRoom }
import ./views/scoreboard { Scoreboard }
import ./views/toolbar { Toolbar }

table Stage | label: Str {
  write     | "Write"
  print     | "Print"
}

view Page() {
  var stage = Stage.write

  fn mend(line: Int) {
    @stage = :write
    desk.go_to_line(line)
  }

  <div class="page" on.keydown={if @stage == :write { undo_by_key(event) }}>
    <header class="masthead">
      <h1>"Exam questions without " <mark class="ink-length">"giveaways"</mark></h1>
      <tabs.Tabs
        id="stages"
        aria-label="Stage"
        items={Stage.all}
        selected={@stage}
        on.select={@stage = value}
      >
        view label(tab) { {tab.label} }
      </tabs.Tabs>
      <FileButtons/>
    </header>
    <main>
      <tabs.Panel id="stages" class="stage">
        match @stage {
          :write => <WritingDesk/>
          :print => <PrintRoom on.mend={mend(value)}/>
        }
      </tabs.Panel>
    </main>
    <dialog.ConfirmDialog/>
    <toasts.ToastList/>
    <tooltips.Tooltips/>
  </div>
}

view WritingDesk() {
  <div class="desk">
    <section aria-label="Editor"><Toolbar/><Editor/></section>
    <aside><Scoreboard/><AnswerSheet/></aside>
  </div>
}
