// Copies a link to the experiment, and opens one that's in the address.
import browser
import router
import widgets/toasts
import ./comeback
import ./copying
import ./link { Refusal }
import ./opening
import ./session

pub fn copy_link() {
  recipe = session.write_down()
  if link.broken_limit(recipe) is some(limit) {
    toasts.show(
      "No link was copied, because a link can't have more than {limit.text()}. You can still keep this figure.",
      kind: :warning,
      duration: 15s,
    )
  } else {
    copying.copy_text("Link", "{window.origin}/#{link.write(recipe)}")
  }
}

// The link is taken off the address, so that a reload brings back what's been done since, and the
// same link can be opened again. The stored table comes back first, so that Undo has it.
task follow_link {
  run while comeback.has_started and router.url.cut('#').1 is some(text) and not text.is_empty()

  open(text)
  router.replace("/")
}

fn open(text: Str) {
  opening.open(link.read(text)) catch refusal {
    toasts.show("{words_for(refusal)} Your table is as it was.", kind: :error, duration: 15s)
  }
}

fn words_for(refusal: Refusal) -> Text {
  match refusal {
    :damaged => "That link is damaged. It may have been cut short."
    :beyond(limit) => "That link was refused, because it has more than {limit.text()}."
    :impossible => "That link was refused, because it asks for what this page couldn't make."
  }
}
