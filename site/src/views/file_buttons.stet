import icons { Icon }
import uploads
import widgets/dialog
import widgets/toasts
import ../desk
import ../sample

pub view FileButtons() {
  <div class="files" role="group" aria-label="File">
    <button class="ghost" on.click={await switch_to("")}>
      <Icon name={icons.file}/><span>"New"</span>
    </button>
    <uploads.FileButton
      class="ghost"
      accept=".txt,text/plain"
      multiple={false}
      on.files={for file in value { open(file) }}
    >
      <Icon name={icons.folder_open}/>
      <span>"Open"</span>
    </uploads.FileButton>
    <button
      class="ghost"
      on.click={Files.download(Files.from_bytes("paper.txt", "text/plain", desk.text))}
    >
      <Icon name={icons.download}/>
      <span>"Download"</span>
    </button>
    <button class="ghost" on.click={await switch_to(sample.text)}>
      <Icon name={icons.flask_conical}/><span>"Sample"</span>
    </button>
  </div>
}

action open(file: File) {
  queue if running

  text = await Files.read_text(file) else {
    toasts.show("That isn't plain text. Try pasting its questions in instead.", kind: :error)
    return
  }

  // A text field has only "\n" between its lines, and the marked copy under it has to agree.
  await switch_to(text.trim_prefix("\u{feff}").replace("\r\n", "\n").replace("\r", "\n"))
}

fn switch_to(text: Str) {
  if not desk.text.is_blank() and desk.text != sample.text {
    detail = "This page holds one paper at a time. To keep yours, download it first."
    if not await dialog.confirm(
      "Replace your paper?",
      detail,
      accept: "Replace",
      is_destructive: true,
    ) {
      return
    }
  }

  desk.start_paper(text)
  if text.is_empty() { Window.focus("paper") }
}
