// Opens the link that's in the address, and copies one to the drawing that shows.
import browser
import router
import widgets/toasts
import ./keeping
import ./postcard
import ./studio

// A link stays in the address until the person has moved on from it. Tasks start in the order of
// the imports, and this has to come before the darkroom's, or that would survey the wrong site
// first.
task open_link {
  restart on router.fragment()

  if postcard.decode(router.fragment()) is some(shared) {
    studio.open_link(shared)
    await until not studio.shows_link
  } else {
    studio.leave_link()
    if router.fragment().is_empty() { return }
    toasts.show("That link is damaged, so its drawing can't be shown.", kind: :warning)
    before = copy studio.drawing
    await until studio.drawing != before
  }

  router.replace("#")
}

// Someone with no saved drawing has nothing to lose, so their first change keeps the link's. This
// reads storage, since another tab may have just saved one.
pub fn is_kept_by_a_change() -> Bool {
  keeping.read_storage_again()
  not keeping.has_saved
}

pub action copy_link() {
  skip if running

  (address, _) = window.location.href.cut('#')
  if await Clipboard.write("{address}#{postcard.encode(studio.desk.shown())}") {
    toasts.show("Link copied. Whoever opens it will see your drive.", kind: :success)
  } else {
    toasts.show("This browser wouldn't copy the link.", kind: :error)
  }
}
