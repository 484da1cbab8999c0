// The page's layout.
import widgets/dialog
import widgets/toasts
import widgets/tooltips
import ./copying { BrowserCopier, Copier, CopyByHand }
import ./gallery { Gallery }
import ./help { Help }
import ./notebook
import ./notebook_panel { NotebookPanel }
import ./own_figure
import ./pad { Pad }
import ./readout { Notice, Readout }
import ./second_click
import ./session
import ./skyline_panel { Repeats, Skyline }
import ./stage { Stage }
import ./tags { Tags }
import ./toolbar { Toolbar }
import ./transport { Transport }

// An entry is never written over, and is only erased after a yes. The table has a key of its own.
claim never uses Storage.set except [notebook.add, notebook.erase, own_figure.write]
claim before Storage.set_if_unchanged(_, _, expected, _) { expected is none }
claim before notebook.erase(_) { dialog.confirm returned true }

// Only a reload, or the one function that watches over the earlier figure, opens an experiment.
claim never uses session.show_paused except [own_figure.open, own_figure.bring_back]

with Copier = BrowserCopier {}

view Page() {
  <main class="dark" on.mount={second_click.listen()} on.keydown={help.press_key(event)}>
    <div id="stage" class="stage">
      <Stage/>
      <Tags/>
      <Readout/>
      <Toolbar/>
      <Notice/>
      <toasts.ToastList/>
    </div>
    <footer>
      <div class="controls">
        <Transport/>
        <Repeats/>
      </div>
      <Skyline/>
    </footer>
    <aside>
      <header>
        <h1>"The Toothpick Frontier"</h1>
        <p class="muted">"Every end that nothing else touches sprouts another piece."</p>
      </header>
      <NotebookPanel/>
      <Gallery/>
      <Pad/>
      <Help/>
    </aside>
    <CopyByHand/>
    <dialog.ConfirmDialog/>
    <tooltips.Tooltips/>
  </main>
}
