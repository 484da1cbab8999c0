// The page's layout.
import widgets/toasts
import widgets/tooltips
import ./gallery { Gallery }
import ./readout { Notice, Readout }
import ./stage { Stage }
import ./toolbar { Toolbar }
import ./transport { Transport }

view Page() {
  <main class="dark">
    <div class="stage">
      <Stage/>
      <Readout/>
      <Toolbar/>
      <Notice/>
      <toasts.ToastList/>
    </div>
    <footer><Transport/></footer>
    <aside>
      <header>
        <h1>"The Toothpick Frontier"</h1>
        <p class="muted">"Every end that nothing else touches sprouts another piece."</p>
      </header>
      <Gallery/>
    </aside>
    <tooltips.Tooltips/>
  </main>
}
