// The entries that this browser has. Each is stored once, under a key of its own that's never used
// again, so no tab can write over another's.
import page
import storage
import widgets/dialog
import widgets/toasts
import ./entry { Entry, Name, Specimen }
import ./recipe { Recipe }

const prefix = "notebook/"

// This area outlasts a crash of the browser.
const area = page.StorageArea.unsent

// An entry that can't be read is none.
var stored: Map<Text, Entry?> = read_all()
live other_tabs = storage.watch(prefix, on.outside_change: @stored = read_all())

fn read_all() -> Map<Text, Entry?> {
  keys = Storage.keys(area).filter(key => key.starts_with(prefix))
  Map.of(keys, key => (key, entry.read(Storage.get(area, key) else "")))
}

// Each with its key, newest first.
pub live entries: List<(Text, Entry)> = @stored.into_list()
  .filter_map(((key, found)) => (key, try found))
  .sorted_by(((_, one)) => -one.number)

pub live unreadable: List<Text> = @stored.keys().filter(key => find(key) is none)

pub fn find(key: Str) -> Entry? { try @stored.get(key) }

pub fn has(recipe: Recipe) -> Bool { @entries.any(((_, one)) => one.specimen.recipe == recipe) }

// ## Keeping

pub type Outcome = kept | declined | unstored

// Another tab may use the name while the question is open, and then it's asked again.
pub fn keep(name: Name, specimen: Specimen) -> Outcome {
  loop {
    replaced = keys_named(name)
    if not replaced.is_empty() and not await ask_to_replace(name) { return :declined }
    if not keys_named(name).all(key => replaced.has(key)) { continue }

    number = (@entries.first()?.1.number else 0) + 1
    if not add(Entry { name, number, specimen }) { return :unstored }
    for key in replaced { erase(key) }
    return :kept
  }
}

// A tab that was asleep may not have heard of the others' entries, so they're read again.
fn keys_named(name: Str) -> List<Text> {
  @stored = read_all()
  @entries.filter(((_, one)) => one.name == name).map(((key, _)) => key)
}

fn ask_to_replace(name: Str) -> Bool {
  await dialog.confirm(
    "Replace “{name}”?",
    detail: "The notebook already has an entry of that name.",
    accept: "Replace",
    is_destructive: true,
  )
}

fn add(added: Entry) -> Bool {
  is_stored = Storage.set_if_unchanged(area, "{prefix}{page.uuid()}", none, added.text())
  @stored = read_all()
  is_stored
}

fn erase(key: Str) {
  if not Storage.set(area, key, none) {
    toasts.show("This browser wouldn't delete the entry.", kind: :error)
  }

  @stored = read_all()
}

// `what` is how the question names the entries.
pub fn delete(keys: List<Text>, what: Str) {
  if await dialog.confirm("Delete {what}?", accept: "Delete", is_destructive: true) {
    for key in keys { erase(key) }
  }
}

// ## Comparing

// An entry that's replaced or deleted takes its key with it, which ends the comparison.
pub var compared_key: Text? = none
pub live compared: Entry? = if @compared_key is some(key) { find(key) } else { none }

pub fn compare(key: Text?) { @compared_key = key }
