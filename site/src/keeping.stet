// Keeps the person's own drawing in the browser's storage, which all their tabs share.
import browser
import json
import storage
import widgets/toasts
import ./postcard { Postcard }
import ./studio

live saved = storage.slot("postcard", "", from_text: readable)

// The slot keeps a copy of whatever this refuses, when it's next saved.
fn readable(stored: Str) -> Text? {
  text = try json.try_decode<Text>(stored)
  if postcard.decode(text) is not none { text } else { none }
}

pub fn saved_card() -> Postcard? { postcard.decode(@saved.value) }

// One that can't be read counts too, since a later version of the page may have saved it.
pub live has_saved = @saved.found is not none or @saved.is_unreadable

// Takes in a save that this tab hasn't heard of.
pub fn read_storage_again() { @saved.read_again() }

task report_unreadable {
  run while @saved.is_unreadable

  toasts.show("Your saved drawing couldn't be read, so it has been set aside.", kind: :warning)
}

// Saves this tab's changes, and follows those of other tabs. If there are both, the other tab's
// stays, since nobody here has seen it, and Undo brings back this one's.
task keep_in_step {
  loop {
    (text, own) = (copy @saved.value, copy studio.desk.own)
    await until @saved.value != text or studio.desk.own != own
    read_storage_again()
    if @saved.value != text and saved_card() is some(theirs) {
      studio.follow_other_tab(theirs)
    } else if studio.desk.own != own {
      @saved.set(postcard.encode(studio.desk.own))
    }
  }
}

// A tab that's frozen in the background doesn't hear what the others save.
task read_on_waking {
  loop {
    await Window.wait_for(["visibilitychange", "pageshow"])
    read_storage_again()
  }
}
