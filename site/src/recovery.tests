// Links that open just before a crash's work comes back.
import json
import test_tabs { BrowserTab, open_tab, wait }
import ./fixtures { other_work, shared_link }
import ./links
import ./views/helpers { save_elsewhere, saved_design, set_saved_text }

with test_tabs

// Puts back a save from before a crash, as Stet does some time after the page opens.
// test/crash_link.py has the real thing.
fn put_back(tab: BrowserTab, latest: Design) {
  tab.store(:unsent, "last-save", "before the crash")
  save_elsewhere(tab, latest)
}

test "whenever a crash's work comes back, a link opens or asks, and the answer holds" {
  set_time_limit(120s)
  linked = try links.read(shared_link)
  (earlier, latest, answer) = each<(Design?, Design, Text)>(
    (none, other_work, "Open it"),
    (Design {}, other_work, "Keep mine"),
    (linked, other_work, "Keep mine"),
    (Design { target: 700 }, other_work, "Open it"),
    (linked, Design {}, ""),
    (none, linked, ""),
  )

  crashed = open_tab("/")
  set_saved_text(crashed, earlier.map(design => json.encode(design)))
  crashed.close()
  tab = open_tab("/#{shared_link}")
  wait(1m)
  put_back(tab, latest)
  expect tab.is_visible("Open the shared design?") == not answer.is_empty()
  if not answer.is_empty() {
    expect saved_design(tab) == latest
    tab.click(answer)
  }

  expected = if answer == "Keep mine" { latest } else { linked }
  expect saved_design(tab) == expected and tab.address() == "/"
  expect tab.is_visible("Clear pins ({expected.pins.size})")
}

test "a link asks even if work comes back over a change to it, or from an earlier release" {
  set_time_limit(120s)
  tab = open_tab("/#{shared_link}")
  if each("changed", "earlier release") == "changed" {
    tab.click("Pine")
    put_back(tab, other_work)
  } else {
    save_elsewhere(tab, other_work)
  }

  tab.click("Open it")
  expect saved_design(tab) == try links.read(shared_link)
}

test "a link that has opened doesn't come back when another tab changes its design" {
  set_time_limit(120s)
  first = open_tab("/#{shared_link}")
  second = open_tab("/")
  for label in ["Pine", "Start over"] {
    second.click(label)
    expect not first.is_visible("Open the shared design?") and first.address() == "/"
    expect first.value("Brand color") == second.value("Brand color")
  }

  expect saved_design(first) == Design {}
  second.visit("/#warmth=0&target=700&brand=aa0000")
  expect not first.is_visible("Open the shared design?") and first.value("Brand color") == "#aa0000"
}
