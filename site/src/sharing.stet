// Copies a link to the design, and opens the design in a link.
import browser
import router
import widgets/dialog
import widgets/toasts
import ./design { Design }
import ./links
import ./recovery
import ./saving
import ./studio

pub action copy_link() {
  skip if running

  link = "{window.origin}{router.url.cut('#').0}#{links.write(studio.current)}"
  if await Clipboard.write(link) {
    toasts.show("A link to this design is on your clipboard.", kind: :success)
  } else {
    toasts.show("This browser wouldn't copy the link, which is {link}", kind: :error, duration: 0s)
  }
}

task open_link {
  restart on router.fragment()

  if router.fragment().is_empty() { return }
  recovery.note_opened_link(none)
  if links.read(router.fragment()) is some(linked) {
    if await may_replace_with(linked) {
      // Otherwise a save that was missed meanwhile would add its pins to the link's.
      saving.catch_up()
      studio.replace_design(linked)
      recovery.note_opened_link(router.fragment())
    }
  } else {
    toasts.show("That link is damaged, so nothing was changed.", kind: :error)
  }

  // Otherwise a reload would bring the link's design back over later work.
  router.replace("/")
}

fn may_replace_with(linked: Design) -> Bool {
  saving.catch_up()
  if not saving.has_work() or studio.current == linked { return true }
  await dialog.confirm(
    "Open the shared design?",
    detail: "It will replace the one that's saved in this browser.",
    accept: "Open it",
    decline: "Keep mine",
  )
}
