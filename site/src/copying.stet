// Puts text on the clipboard, or shows it if the browser won't allow that.
import browser
import widgets/dialog
import widgets/toasts

// A test's browser never refuses to copy, so this lets a test stand in for it.
pub port Copier {
  write(text: Str) within 1m -> copied | refused
}

pub data BrowserCopier {}

pub BrowserCopier is Copier {
  fn write(self, text: Str) -> Copier.write {
    if await Clipboard.write(text) { :copied } else { :refused }
  }
}

data Uncopied { title: Text, text: Text }

var uncopied: Uncopied? = none

// `title` says what the text is, as in "Births".
pub action copy_text(title: Text, text: Text) {
  queue if running

  if await Copier.write(text) is :copied {
    toasts.show("{title} copied.")
  } else {
    @uncopied = Uncopied { title, text }
  }
}

pub view CopyByHand() {
  if @uncopied is some(uncopied) {
    <dialog.Dialog aria-label="Copy by hand" on.close={@uncopied = none}>
      <div class="stack">
        <h2>{uncopied.title}</h2>
        <p>"This browser wouldn't copy the text, so here it is to copy by hand."</p>
        <textarea
          aria-label={uncopied.title}
          readonly
          autofocus
          value={uncopied.text}
          on.mount={element.select()}
        ></textarea>
        <button on.click={@uncopied = none}>"Close"</button>
      </div>
    </dialog.Dialog>
  }
}
