// Keeps the drawing in the browser, and shares it as a link or a picture.
import browser
import json
import router
import storage
import widgets/toasts
import ./postcard { Postcard }
import ./studio

live saved = storage.slot("postcard", "", from_text: readable)

// The slot keeps a copy of whatever this refuses, when it's next saved.
fn readable(stored: Str) -> Text? {
  text = try json.try_decode<Text>(stored)
  if postcard.decode(text) is not none { text } else { none }
}

pub fn saved_card() -> Postcard? { postcard.decode(@saved.value) }

// One that can't be read counts too, since a later version of the page may have saved it.
pub live has_saved = @saved.found is not none or @saved.is_unreadable

// Takes in a save that this tab hasn't heard of.
pub fn catch_up() { @saved.read_again() }

task report_unreadable {
  run while @saved.is_unreadable

  toasts.show("Your saved drawing couldn't be read, so it has been set aside.", kind: :warning)
}

// A link stays in the address until the person has moved on from it.
task open_link {
  restart on router.fragment()

  if postcard.decode(router.fragment()) is some(shared) {
    studio.open_link(shared)
    await until not studio.shows_link
  } else {
    studio.leave_link()
    if router.fragment().is_empty() { return }
    toasts.show("That link is damaged, so its drawing can't be shown.", kind: :warning)
    before = copy studio.drawing
    await until studio.drawing != before
  }

  router.replace("#")
}

// Saves this tab's changes, and follows those of other tabs. If there are both, the other tab's
// stays, since nobody here has seen it, and Undo brings back this one's.
task keep_in_step {
  loop {
    (text, own) = (copy @saved.value, copy studio.desk.own)
    await until @saved.value != text or studio.desk.own != own
    catch_up()
    if @saved.value != text and saved_card() is some(theirs) {
      studio.follow_other_tab(theirs)
    } else if studio.desk.own != own {
      @saved.set(postcard.encode(studio.desk.own))
    }
  }
}

// A tab that's frozen in the background doesn't hear what the others save.
task catch_up_on_waking {
  loop {
    await Window.wait_for(["visibilitychange", "pageshow"])
    catch_up()
  }
}

pub action copy_link() {
  skip if running

  (address, _) = window.location.href.cut('#')
  if await Clipboard.write("{address}#{postcard.encode(studio.desk.shown())}") {
    toasts.show("Link copied. Whoever opens it will see your drive.", kind: :success)
  } else {
    toasts.show("This browser wouldn't copy the link.", kind: :error)
  }
}
