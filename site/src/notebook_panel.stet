// The buttons that keep and share the experiment.
import ./sharing

pub view NotebookPanel() {
  <div class="buttons" role="group" aria-label="Keep and share">
    <button class="small" on.click={sharing.copy_link()}>"Copy link"</button>
  </div>
}
