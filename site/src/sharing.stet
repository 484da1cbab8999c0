// Copies a link to the experiment, and opens one that's in the address.
import browser
import router
import widgets/toasts
import ./copying
import ./link { Refusal }
import ./own_figure
import ./session

// A wall that's still being drawn is finished first, since it may take the figure back.
pub fn copy_link() {
  session.finish_wall()
  recipe = session.snapshot.recipe
  if link.broken_limit(recipe) is some(limit) {
    toasts.show(
      "No link was copied, because a link can't have more than {limit.text()}. You can still keep this figure.",
      kind: :warning,
      duration: 15s,
    )
  } else {
    copying.copy_text("Link", "{window.origin}/#{link.write(recipe)}")
  }
}

// The link is taken off the address, so that a reload brings back what's been done since, and the
// same link can be opened again. The stored table comes back first, so that Undo has it.
task follow_link {
  run while own_figure.has_started and router.url.cut('#').1 is some(text) and not text.is_empty()

  own_figure.open(link.read(text)) catch refusal {
    toasts.show("{words_for(refusal)} Your table is as it was.", kind: :error, duration: 15s)
  }

  router.replace("/")
}

fn words_for(refusal: Refusal) -> Text {
  match refusal {
    :damaged => "That link is damaged. It may have been cut short."
    :beyond(limit) => "That link was refused, because it has more than {limit.text()}."
    :impossible => "That link was refused, because it asks for what this page couldn't make."
  }
}
