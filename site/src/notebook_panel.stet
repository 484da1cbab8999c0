// The buttons that keep and share the experiment, and the dialog that asks for its name.
import widgets/dialog
import widgets/toasts
import ./entry { Specimen, longest_name }
import ./entry_list { EntryList, unreadable_text }
import ./notebook
import ./session
import ./sharing

pub view NotebookPanel() {
  // The figure may go on growing while it's being named.
  var unnamed: Specimen? = none
  var is_listing = false

  fn begin_keeping() {
    session.finish_wall()
    @unnamed = Specimen.of(session.world.experiment)
  }

  <section aria-label="Keep and share">
    <div class="buttons">
      <button class="small" on.click={begin_keeping()}>"Keep"</button>
      <button class="small" on.click={@is_listing = true}>"Notebook"</button>
      <button class="small" on.click={sharing.copy_link()}>"Copy link"</button>
    </div>
    if not notebook.unreadable.is_empty() {
      <p class="problem" role="status">{unreadable_text()}</p>
    }
  </section>
  if @unnamed is some(specimen) { <Naming specimen={specimen} on.close={@unnamed = none}/> }
  if @is_listing { <EntryList on.close={@is_listing = false}/> }
}

view Naming(specimen: Specimen, on.close) {
  var typed = ""
  var problem: Text? = none

  action keep() {
    skip if running

    name = entry.name_from(@typed) else {
      @problem = "A name needs 1 to {longest_name} characters, not counting spaces at its ends."
      return
    }

    @problem = none
    match await notebook.keep(name, specimen) {
      :kept => {
        toasts.show("Kept as “{name}”.")
        await on.close()
      }
      :declined => {}
      :unstored => @problem = "This browser wouldn't store it, so it hasn't been kept."
    }
  }

  <dialog.Dialog aria-label="Keep this experiment" class="naming" on.close={on.close()}>
    <form on.submit={keep()}>
      <h2>"Keep this experiment"</h2>
      <p class="muted">
        "Generation {specimen.recipe.generation.with_commas()}, with {specimen.pieces().with_noun("piece", "pieces")}. It's kept in this browser."
      </p>
      <label>"Name" <input autofocus autocomplete="off" value={edit @typed}/></label>
      if @problem is some(problem) { <p class="problem" role="alert">{problem}</p> }
      <div class="buttons">
        <button type="button" on.click={on.close()}>"Cancel"</button>
        <button class="primary">"Keep it"</button>
      </div>
    </form>
  </dialog.Dialog>
}
