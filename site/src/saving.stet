// What outlasts 8:40, and how it's kept in the browser.
//
// This tab changes the save only through `change`. Another tab's save, or damage, can change it
// too, and `catch_up` deals with that. It runs when the page opens, when the browser says that the
// save has changed, and before each change of this tab's, since a frozen tab isn't told.
import storage
import widgets/toasts
import ./rules/memory { Memory }
import ./rules/routines { Playbook }
import ./undo

const save_key = "butter-side-up"

// The slot follows another tab's save by itself, unless its own last save failed.
live slot = storage.slot(
  save_key,
  Memory {},
  from_text: memory.from_text,
  on.outside_change: undo.end_if_changed(@playbook),
)

// The slot doesn't tell of a change that it can't follow, but this does. It has no value to read,
// and has a name only because it has to be declared in order to listen.
live other_tabs = storage.watch(save_key, on.outside_change: catch_up())

// What was stored when this tab last looked or saved.
var seen_text: Text? = none

pub live knowledge = @slot.value.knowledge
pub live playbook: Playbook = @slot.value.playbook
pub live is_new_player = @slot.value.is_blank()

// The browser wouldn't store this tab's latest change. The tab has it all the same.
pub live has_failed = @slot.has_failed

task look_on_opening { catch_up() }

pub fn change<R: Owned, E>(make_change: pure fn(edit Memory) -> R fails E) -> R fails E {
  // Saving sets aside any text that can't be read, which mustn't happen without a notice.
  catch_up()
  answer = @slot.change(make_change)
  @seen_text = Storage.get(:local, save_key)
  undo.end_if_changed(@playbook)
  answer
}

// Follows a change that the player would miss, such as "The edit". Stet has a notice of its own for
// a failed save, but that doesn't come back once it has been dismissed.
pub fn tell_if_failed(what: Str) {
  if @has_failed {
    toasts.show("{what} couldn’t be saved, so a reload may lose it.", kind: :error)
  }
}

fn catch_up() {
  @slot.read_again()
  stored = Storage.get(:local, save_key)
  if stored == @seen_text { return }

  // In these two states the slot hasn't followed the change. After a failed save, it also stores
  // nothing more until it has been `set`.
  if @slot.has_failed or @slot.is_unreadable {
    match stored {
      some(text) if memory.from_text(text) is some(theirs) => give_way_to(theirs)
      some(_) => replace_damaged_save()
      none => replace_removed_save()
    }
  }

  @seen_text = Storage.get(:local, save_key)
}

fn give_way_to(theirs: Memory) {
  if theirs != @slot.value {
    warn("Another tab has saved its game, so this tab’s unsaved changes were lost.")
  }

  @slot.set(theirs)
  undo.end_if_changed(@playbook)
}

fn replace_damaged_save() {
  // A tab that has nothing to store leaves the place to one that may have.
  if not @is_new_player or @slot.has_failed {
    // A slot doesn't write a value that it already has, so make a change that no player can see.
    var replacement = copy @slot.value
    replacement.playbook.skip_id()
    @slot.set(replacement)
  }

  outcome = if @is_new_player {
    "so a new one has begun"
  } else if @slot.has_failed {
    "and the game in this tab couldn’t be stored in its place, so a reload may lose it"
  } else {
    "so the game in this tab takes its place"
  }

  warn("Your saved game couldn’t be read, {outcome}. The old text is kept in this browser.")
}

// There's no other game to give way to, so this tab keeps its own. Setting the slot to the value
// that it has is what gets it saving again.
fn replace_removed_save() { @slot.set(@slot.value) }

fn warn(text: Str) { toasts.show(text, kind: :warning, duration: 0s) }
