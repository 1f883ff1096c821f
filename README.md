# Light and Dark Theme Maker

This page makes a light and a dark color theme for an interface, and keeps their text readable. You
choose a brand color, a warmth of gray and a contrast target. The page builds ramps of shades, gives
a color to each of 40 *roles*, such as page, card and link, and previews both themes on a sample
application.

You can *pin* any role to a color of your own, and what sits on it moves to stay readable. Each
*pairing* of a text or a shape with its surface is measured, and one that fails is flagged. The named
colors and their pairings can be exported as CSS, JSON or Markdown.

## Running it

The page is written in Stet, and has no server. Stet's pages are experimental, and this one has been
tried only in Chromium.

    stet run --watch                 # serves it locally, with Node 22.15 or later
    stet prove --thorough
    stet test --thorough --scripts   # needs Chromium, and Python 3.10 or later
    stet release                     # writes site/dist, to serve at the top of a site

## An example

Run `stet run --watch`, and open the address that it prints. If you've used the page before, press
Start over.

1. Type `#0052cc` under Brand color, and press Enter.
2. Click an empty part of the light preview's sidebar, which selects it in the inspector. Type
   `#172b4d` as its color there, and press Enter. The sidebar is now pinned, and its text turns
   light, with a contrast of 6.75. Both previews say "All 29 pairings pass".
3. Press Export, and then Download. You get theme.css, which has these lines among others:

   ```css
   :root {
     --sidebar: #172b4d; /* pinned */
     --sidebar-text: #b6b3af;
     --button: #0052cc;
   }

   :root[data-theme="dark"] {
     --sidebar: #0e0d0c;
     --button: #6ca2ff;
   }
   ```

4. Save this as index.html beside theme.css, and open it:

   ```html
   <!doctype html>
   <link rel="stylesheet" href="theme.css">
   <style>
     body { background: var(--page); color: var(--text) }
     nav { background: var(--sidebar); color: var(--sidebar-text) }
     button { background: var(--button); color: var(--button-text) }
   </style>
   <nav>Orders</nav>
   <button>New order</button>
   ```

Your page is light or dark as the device is. To choose for yourself, put `data-theme="light"` or
`data-theme="dark"` on its `<html>`.

The design stays in your browser, and Ctrl+Z or ⌘Z undoes a change. To share this one, press Copy
link, which gives an address that ends `#light.sidebar=172b4d&warmth=20&target=450&brand=0052cc`.

## The rules

### What must always hold

1. Every text and background pairing in the preview meets the target after rounding, or is plainly
   marked as failing.
2. Pinned colors never move.
3. Both themes export exactly the same role names, and no two are alike.
4. Text that isn't pinned meets the target whenever white or black would on its surface. So at a
   target up to 4.5 it never fails, whatever else is pinned.
5. Adding, changing or removing a surface of your own changes no color but its own four and those of
   the surfaces above it. No pin moves, or passes to another surface.
6. A role is pinned only when you choose a color for it or press Pin.
7. Any text that you copy from an export is that file's own text. Nothing else in the dialog can be
   selected.
8. A link that isn't damaged either opens or asks, and your saved work goes only if you agree.

### Contrast

- Contrast is WCAG 2's ratio, and the target can be from 3 to 21. The eight-bit colors are what's
  measured, and the ratio is rounded down, so 4.499 fails 4.5.
- Edges, the focus ring and the chart need 3 to 1. A card's border isn't checked.
- Only the edges and the focus ring have two surfaces. If no shade suits both, they take the shade
  whose weakest pairing is strongest, even if that fails on both.
- A surface that isn't pinned moves to make room for its text. So pin a button if it has to be
  exactly the brand's color.

### Pins

- A pin belongs to one theme, and has to be opaque. It never moves the surfaces under it, so pinned
  text that's too faint fails.
- A typed color is pinned on Enter or on leaving the field, even if the role had that color already.
  Until then, Escape or Ctrl+Z drops it. Pin holds a role's present color, and Auto frees it.
- Pinning a table header, a selected row or a pill changes only the text that's on it.

These roles follow another's pin, in the same theme:

| Role | Sits on | Follows the pin of |
|-|-|-|
| table-header-text | table header | card-muted-text, else muted-text |
| selected-row-text | selected row | card-text, else text |
| selected-row-muted-text | selected row | card-muted-text, else muted-text |
| card-link | card | link |
| selected-row-link | selected row | card-link, else link |
| card-success-text | card | success-text |
| card-danger-text | card | danger-text |

Unless it's pinned itself, a follower has exactly that pin's color if that meets the target on its
own surface. Otherwise it takes a readable shade of the pin, except that the last two go back to
green and red. With no pin to follow, it takes a shade of gray, the brand, green or red.

### Advice

- If the selected role's own pin makes more pairings fail than Auto would, the inspector's advice is
  about that pin.
- Otherwise it leads to a pin whose freeing would mend a failure of that role, and to one that helps
  the whole theme if it can. It says "Several pins" only when there's none.
- At the pin, it offers the nearest shade that leaves fewer pairings failing than now, and no more
  than Auto would, or says that there's none. If another pin is in that role's own way, it names
  that one as well.

### Your own surfaces

Under the previews, you can add up to twelve surfaces, such as a banner or a tooltip. Each has four
settings, which are the same in both themes:

- Its **name** has 1 to 24 lowercase letters a to z, digits and hyphens. It starts with a letter, has
  no hyphen last or beside another, and mustn't give two roles the same name. A new name is taken on
  Enter or on leaving the field.
- It **sits on** the page, the card, the sidebar or another of yours, but never on itself, even by
  way of others.
- Its **tint** is gray, brand, green, amber or red.
- Its **fill** is a shade of the tint that leaves room for its text, unless it's pinned. Soft is a
  gentle step from what it sits on. Solid is dark on light and light on dark, with at least 3 to 1,
  though that isn't a listed pairing.

A bad name or a thirteenth surface is refused with the reason, and nothing changes. A change keeps
the surface's pins and what sits on it. A removal drops its pins, and what sat on it then sits on
what it sat on.

A surface named banner brings the roles banner, banner-text, banner-muted-text and banner-link. The
last three follow the nearest pin of their own kind beneath them, as other followers do: through your
surfaces, then the card's or sidebar-text, then the page's. With no pin to follow, the texts take
shades of the tint, and the link a shade of the brand.

### Undo

- Each change or removal of a surface is one step, and so is a whole move of a slider or a color
  picker. A picker that closes on the color it opened with, however it's closed, leaves the design
  as it was and makes no step.
- Clear pins keeps your surfaces, and Start over removes them. Neither asks first, and Undo takes
  them back.
- A reload or a change from another tab ends the undo history. A move that's under way then still
  stays one step.

### Tables and exports

- A table's search goes by the text that a row shows, in either letter case, and by nothing hidden.
  A row has to show each word of the search, whole or as part of a longer one.
- Exports list your surfaces' roles after the standard 40, in the order that you added the surfaces.
- The CSS and the Markdown write each role's color in hex, unless you choose HSL, as in
  `hsl(210 50% 40%)`. The line that names the brand color, the JSON and the rest of the page are
  always in hex. The choice lasts until a reload, even after Start over, and isn't saved, shared or
  undone.
- The HSL is the same eight-bit color as the hex. Its numbers are whole wherever whole numbers give
  that color, and otherwise as few as possible have one decimal place. Of spellings that are equally
  short, one with a whole hue comes first, and then the one nearest to the exact HSL, going by the
  hue before the rest.
- The hue is from 0 up to but not including 360. A gray, white or black has a hue and saturation of 0.
- Numbers that put a channel halfway between two values aren't used, since a browser may round it
  either way. Grays and very round numbers, as in `hsl(30 100% 50%)`, are let through, and round up.

### Saving, and two tabs

- The design is saved at each change, with your surfaces. If a save fails, the tab warns of it, and
  its next change saves all of its unsaved changes.
- If the saved design is wiped or damaged, an open tab keeps its own, and saves it at its next
  change. A page that opens without a design that it can read has the default.
- A tab's changes are made on the newest saved design, as if you had made them there. So the later
  save wins a pin, a choice or a setting that two tabs both changed. A tab that missed another's
  changes, as a frozen one can, takes them in at its own next change.
- Removing a surface takes the other tab's changes to it too. A change that can't be made is dropped:
  one to a surface that's gone, or one that would take a name, make a loop or add a thirteenth.
  Whenever either tab's change to a surface or its pins is lost, the tab that saves later names that
  surface on the page.

### Links

- A link has the whole design. It opens with all of its own pins and no others, as a saved design
  does. Either is damaged if it breaks the rules for surfaces, and a damaged link changes nothing.
- A link asks before it replaces any work, even work that another tab saved and this one missed.
- After a crash, your work comes back a moment after the page opens. If a link has opened by then,
  the page shows your work and asks about the link.

### Earlier releases

- A design that was saved before the page used Stet's `:unsent` area is opened until there's a newer
  one. A release from before then doesn't see later changes.
- The page tells a crash's work from another tab's change by a stamp that each save leaves. A design
  from a release without stamps counts as a crash's only if it has any work and you haven't yet
  changed the link's. An open tab of such a release can make a link ask once without need.
- A release with 33 roles takes a link or a saved design for damaged if it pins one of the other
  seven.
- A release from before your own surfaces takes a link that has one for damaged. It opens a saved
  design without its surfaces, or takes it for damaged if one has a pin.

### Limits

- The design is one saved value, so if two tabs save within about 5 ms, one change may be lost.
- A browser that darkens every page repaints the previews, so only the numbers and exports hold.
- A swipe that begins on a slider can move it, which Undo takes back.

## What's proved

These hold for every brand color, warmth, target, list of your own surfaces and set of pins. No proof
says what the browser draws, or that the page can't panic or hang. The proofs about the page's state
rely on Stet's experimental model of a page.

**Contrast** (pairings.stet, promises.stet, roles.stet, fitting.stet)

- A theme with no pins has no failing pairing.
- Each text role sits on just one surface. If the text isn't pinned, it meets the target whenever
  white or black would there. One of them always would if the target is at most 4.5, or if that
  surface isn't pinned.
- An edge or a shape that isn't pinned has 3 to 1 on all of its surfaces, unless no shade of its ramp
  would, not even white or black. So a chart that isn't pinned always does.
- A solid surface of your own that isn't pinned has 3 to 1 on what it sits on.
- Every pairing is measured, with its ratio rounded down. Those that count as failing are exactly the
  text that's below the target, and the edges and shapes below 3 to 1.
- The search along a ramp finds the nearest shade that passes, or else the best there is.

**Pins** (promises.stet, design.stet, studio.stet, saving.stet, merging.stet, app.stet)

- A pinned role has exactly its pin's color. A follower that isn't pinned has exactly the pin that it
  follows, if that meets the target on its surface.
- Setting or freeing a pin changes no other pin. Setting the brand, the warmth or the target changes
  that choice alone. Both themes are always worked out from the design as it now is.
- Adding or changing a surface keeps every pin, and a refusal changes nothing. Removing one drops its
  own pins and no others.
- Only the inspector can set a pin, and only Your surfaces can edit a surface. Only the buttons at
  the top of the page and a link can replace the design. A click in a preview, the ramps or the tables
  of results can do none of these, and can't undo or redo.
- When a tab takes in another's changes, it keeps its own unsaved changes to pins, and takes every
  other pin from the saved design. That holds for each role that's left.

**Exports** (report.stet, surfaces.stet, exports.stet, hsl.stet)

- The report that every export is written from has the same names for both themes, one for each role.
  It gives each role's color, and whether it's pinned. It has a row for every checked pairing and for
  no other, with the right ratio, minimum and verdict.
- The JSON reads back as exactly the report.
- A color's HSL numbers give exactly that color, by the page's own copy of CSS's formula. The hue is
  under 360, and a gray's hue and saturation are 0.

Some rules are checked as the page runs. A typed color, a link and the saved design are checked as
they're read, and a bad color changes nothing. Whenever your surfaces are read or changed, the page
checks their rules, that no two roles share a name, and that every pin belongs to a role that's there.

## What's only tested

Every other rule is only tested. That includes these things, on which the proofs above depend:

- The page's contrast function agrees with WCAG's formula, to within a millionth.
- The page is right about which roles are text, what each sits on, whose pins it follows and which
  surfaces are solid. The preview draws just the listed pairings, and no text that isn't measured.
- A theme uses the very shade that the search along a ramp finds, and a color's hex digits are right.
- Each control makes the change that you meant, and only when you meant it.

The tests also cover these:

- **The previews.** In Chromium's own pixels, each text, icon and checked edge or shape has its
  exported color on its surface's, and a legible flag just when WCAG's formula fails it. That's tried
  in 14 scenes, from 360 to 1680 pixels wide.
- **Colors.** Ramps darken steadily and keep their hue. Fills and followers take the right shades,
  and a change to a surface moves only the colors that it should.
- **Advice.** The pin and the shade that it names agree with freeing each pin and trying each shade.
- **Undo and saving.** Sessions that mix changes, undo, reloads, failed saves and another tab agree
  with plain models, as do merged surfaces. The design outlasts a browser that's killed, and storage
  that's full, wiped or damaged.
- **Links.** They read back as they were written, and ask when they should, even after a crash.
- **Exports.** The CSS and the Markdown read back as the report, and the JSON's hex colors bear out
  its verdicts. Chromium puts the right theme in force from the CSS, and paints HSL as exactly the hex
  color. The dialog shows, copies and downloads each file as it is.
- **The rest of the page.** Tests read its words, search its tables, and try Chromium's own picker,
  narrow windows, forced colors and the focus. With twelve surfaces and every role pinned, each click
  that's tried costs under a second.

## The code

The page is in site/src, and starts at app.stet.

- design.stet has what you choose, and surfaces.stet has the rules for your own surfaces.
- roles.stet says what sits on what and follows what, recipes.stet says where each role would like to
  be, and theme.stet settles them in order.
- pairings.stet finds the failures, and repairs.stet decides the advice.
- exports.stet writes the files from report.stet's report, and hsl.stet finds a color's HSL.
- studio.stet has the current design and Undo, and selection.stet has the selected role.
- saving.stet saves the design where stored.stet says, and takes in other tabs' changes by the rules
  in merging.stet.
- links.stet writes and reads links, sharing.stet copies and opens them, and recovery.stet reopens
  one after a crash.
- views/ draws the page.

A file's tests are beside it, and two_tabs.tests and own_colors.tests span several files. They share
fixtures.tests and views/helpers.tests. The scripts in test/ drive Chromium itself.

promises.stet, the spec functions in report.stet, plain_contrast.tests, the models in the tests and
the formula in test/pixels.py say things a second time on purpose. Don't merge them with the code
that they check.

To add a standard role, put it in `standard_roles`, give it a row in each table of roles.stet and in
recipes.stet, and draw it in views/sample.stet. A saved design whose own surface has taken that name
would then be damaged, so it needs an upgrade.

app.stet's claims limit who may call each function of studio.stet and saving.stet that can change a
pin or a surface. They go by name, so a new function there needs a claim of its own.

The page uses Stet's look, data_table, viewer_parts, undo, icons, tabs, dialog, toasts, tooltips,
shortcuts and list_keys. It leaves out these parts:

- extra/code_view draws only part of a long file, and a copied selection can then lose a line.
  views/file_text.stet draws every line, with the same frame and colors.
- `palette` and extra/themed have fixed roles and minimums, and no pins, so they can't make the
  previews.
- A dialog's `Sheet` is modal, and the previews have to stay clickable behind a phone's inspector.
- A combobox or a menu would add little to a plain select of roles in groups.
- extra/tree_view would show which surface is on which, but the previews do that, and its rows have
  no room for four settings.
- extra/panes would let the previews differ in width, and they're meant to be compared.
