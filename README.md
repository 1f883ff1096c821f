# Light and Dark Theme Maker

Choose a brand color, a warmth of gray and a contrast target. The page builds ramps of shades,
gives 40 roles a color in a light and a dark theme, and dresses a sample application in both.

- **Pin** a role by clicking it in a preview and choosing a color. What sits on it moves to stay
  readable. Try a dark sidebar in the light theme.
- **Add surfaces of your own,** such as a banner or a tooltip, under the previews. Each brings four
  more roles.
- **A pairing that fails** is flagged where it appears. The inspector leads to the pin that's in the
  way, and offers the nearest shade that helps, and does as well as no pin.
- **Export** the named colors, with every checked pairing, as CSS, JSON or Markdown. The CSS and
  the Markdown can have their colors in hex or HSL.
- The design is kept in your browser, **Copy link** shares it, and Ctrl+Z or ⌘Z undoes a change.

It's written in Stet, and has no server. Stet's pages are experimental, and this one has been tried
only in Chromium.

    stet run --watch                 # serves it locally, with Node 22.15 or later
    stet prove --thorough
    stet test --thorough --scripts   # needs Chromium, and Python 3.10 or later
    stet release                     # writes site/dist, to serve at the top of a site

## The rules

1. Every text and background pairing in the preview meets the target after rounding, or is plainly
   marked as failing.
2. Pinned colors never move.
3. Both themes export exactly the same role names, and no two are alike.
4. Text that isn't pinned meets the target whenever white or black would on its surface. So at a
   target up to 4.5 it never fails, whatever else is pinned.
5. Adding, changing or removing a surface of your own changes no color but its own four and those of
   the surfaces above it. No pin moves, or passes to another surface.
6. A role is pinned only when you choose a color for it or press Pin.
7. Any text that you copy from an export is that file's own text. Nothing else in the dialog can be
   selected.
8. A link that isn't damaged either opens or asks, and your saved work goes only if you agree.

Each text role sits on one surface, and pinning a table header, a selected row or a pill changes
only the text that's on it. These roles follow another's pin, in the same theme:

| Role | Sits on | Follows the pin of |
|-|-|-|
| table-header-text | table header | card-muted-text, else muted-text |
| selected-row-text | selected row | card-text, else text |
| selected-row-muted-text | selected row | card-muted-text, else muted-text |
| card-link | card | link |
| selected-row-link | selected row | card-link, else link |
| card-success-text | card | success-text |
| card-danger-text | card | danger-text |

Unless it's pinned itself, each has exactly that pin's color if that meets the target on its own
surface. Otherwise it takes a readable shade of the pin, except that the last two go back to green
and red. With no pin to follow, it takes a shade of gray, the brand, green or red that suits its
surface.

### Your own surfaces

A design can have twelve. Each has four settings, which are the same in both themes:

- **A name** of 1 to 24 lowercase letters a to z, digits and hyphens. It starts with a letter, has no
  hyphen last or beside another, and mustn't give two roles the same name.
- **What it sits on:** the page, the card, the sidebar or another of yours, but never itself, even by
  way of others.
- **A tint:** gray, brand, green, amber or red.
- **A fill,** which is a shade of the tint that leaves room for its text. Soft is a gentle step from
  what it sits on. Solid is dark on light and light on dark, with at least 3 to 1, though that isn't
  a listed pairing. A pin overrides all this.

A surface named banner brings the roles banner, banner-text, banner-muted-text and banner-link.
Exports list them after the standard 40, in the order that the surfaces were added. The last three
follow the nearest pin of their own kind beneath them: through your surfaces, then the card's or
sidebar-text, then the page's. Each has exactly that color if it meets the target, and otherwise a
readable shade of it. With no pin to follow, the texts take shades of the tint, and the link a shade
of the brand.

- Each change or removal is one step to undo. A change keeps the surface's pins and what sits on it.
  A removal drops its pins, and what sat on it then sits on what it sat on.
- A bad name or a thirteenth surface is refused with the reason, and nothing changes. A new name is
  taken on Enter or on leaving the field.
- Clear pins keeps your surfaces, and Start over removes them. They're saved and shared with the
  design, and a link or a saved design that breaks these rules is damaged.
- **Two tabs: a tab's changes are made on the newest saved design, as if you had made them there.**
  So the later save wins a setting that both changed, and a removal takes the other tab's changes to
  that surface with it. A change that can't be made there is dropped: one to a surface that's gone,
  or one that would take a name, make a loop or add a thirteenth. Whenever either tab's change to a
  surface or its pins is lost, the tab that saves later names that surface on the page.

### Hex or HSL

The export dialog starts at Hex. With HSL, the CSS and the Markdown write each role's color as in
`hsl(210 50% 40%)`. The line that names the brand color, the JSON and the rest of the page stay in
hex. The choice lasts until a reload, and is no part of the design: it isn't saved, shared or undone,
and Start over leaves it.

- **The HSL is the same eight-bit color as the hex.** Otherwise a pin would move, and a pairing that
  passed could fail. So the numbers are whole wherever whole numbers give that color, and otherwise
  as few as possible have one decimal place. Most colors need one or two such numbers.
- Of spellings that are equally short, one with a whole hue comes first, and then the one nearest to
  the color's exact HSL, going by the hue before the rest.
- The hue is from 0 up to but not including 360. A gray, white or black has a hue and saturation of 0.
- Numbers that put a channel halfway between two values aren't used, since a browser may round it
  either way. Grays and very round numbers, as in `hsl(30 100% 50%)`, are let through, and round up.

### Where the spec leaves things open

- Contrast is WCAG 2's ratio, and the target can be from 3 to 21. "After rounding" means that the
  eight-bit colors are what's measured. The ratio itself is rounded down, so 4.499 fails 4.5.
- Edges, the focus ring and the chart are checked too, at 3 to 1. A card's border isn't checked.
- A pin belongs to one theme, and has to be opaque. It never moves the surfaces under it, so pinned
  text that's too faint fails.
- A typed color is pinned on Enter or on leaving the field, even if the role had that color already.
  Until then, Escape or Ctrl+Z drops it. To hold a role's present color without typing, use Pin.
- A color picker that closes on the color it opened with, however it's closed, leaves the design as
  it was, with no step to undo. On any other color, it makes one step.
- A surface that isn't pinned moves to make room for its text, so a button may not be exactly the
  brand's color. Pin it if it has to be.
- Only the edges and the focus ring have two surfaces. If no shade suits both, they take the shade
  whose weakest pairing is strongest, even if that fails on both.
- If freeing one pin would mend a failure of the selected role, the inspector leads to such a pin,
  and to one that helps the whole theme if it can. It says "Several pins" only when there's none.
  If the role's own pin makes more pairings fail than Auto would, the advice is about that pin.
- At that pin it offers the nearest shade that leaves fewer pairings failing than now, and no more
  than Auto would, or says that there's none. If another pin is in that role's own way, it names
  that one as well.
- A table's search goes by the text that a row shows, in either letter case, and by nothing hidden.
  A row has to show each word of the search, whole or as part of a longer one.
- Start over and Clear pins don't ask first. Undo takes them back, until a reload or a change in
  another tab.
- The design is one saved value, so if two tabs save within about 5 ms, one change may be lost.
- A tab that missed another's changes, as a frozen one can, takes them in at its own next change,
  and forgets its undo history. A slider's or a picker's move that's under way stays one step.
- If a save fails, the tab warns of it. Its next change saves all of its unsaved changes, and keeps
  another tab's. Where both changed the same pin or choice, the later save wins.
- A link asks before it replaces any work, even work that another tab saved and this one missed. It
  opens with all of its own pins and no others, as does a design that an earlier release saved.
- After a crash, your work comes back a moment after the page opens. If a link has opened by then,
  the page shows your work and asks about the link. It tells that from another tab's change by a
  stamp that each save leaves. Earlier releases leave none, so a design of theirs counts only if it
  has any work and you haven't yet changed the link's, and an open tab of theirs can make it ask
  once without need.
- If the saved design is wiped or damaged, an open tab keeps its own, and saves it at its next
  change.
- A design that was saved before the page used Stet's `:unsent` area is opened until there's a newer
  one. A release from before then doesn't see later changes.
- A release with 33 roles takes a link or a saved design for damaged if it pins one of the other
  seven.
- A release from before your own surfaces takes a link that has one for damaged. After a rollback
  to it, a saved design opens without its surfaces, or counts as damaged if one has a pin.

### Limits

- A browser that darkens every page repaints the previews, so only the numbers and exports hold.
- A swipe that begins on a slider can move it, which Undo takes back.

## What's proved

These hold for every brand color, warmth, target, list of your own surfaces and set of pins. They
share these gaps:

- No proof says what the browser draws, flags included, or that the page can't panic or hang.
- The proofs use the page's own contrast function. It's proved to round down, but its agreement with
  WCAG's formula is only tested, to within a millionth.
- They take the page's word for which roles are text, what each sits on, whose pins it follows and
  which surfaces are solid. That those match the preview and the rules above is only tested.
- That each control makes the change that you meant, and only when you meant it, is only tested.
- The claims in studio.stet and app.stet rely on Stet's experimental model of a page.

**Readable, or reported**

- A theme with no pins has no failing pairing. (pairings.stet)
- Each text role sits on just one surface. If the text isn't pinned, it meets the target whenever
  white or black would there. So it always does if that surface isn't pinned, or the target is at
  most 4.5. (roles.stet, pairings.stet)
- An edge or a shape that isn't pinned has 3 to 1 on all of its surfaces, unless no shade of its
  ramp would, not even white or black. (promises.stet)
- On a surface that isn't pinned, white or black meets the target. (promises.stet)
- A solid surface of your own that isn't pinned has 3 to 1 on what it sits on. Its tint, and the size
  of a soft one's step, are only tested. (promises.stet)
- Every pairing is measured. Those that count as failing are exactly the text that's below the
  target, and the edges and shapes below 3 to 1. (pairings.stet)
- The search along a ramp finds the nearest shade that passes, or else the best there is. That a
  theme uses that very shade is only tested. So are the pin that the inspector blames for a failure
  and the shade that it offers. (fitting.stet)

**Pins**

- A pinned role has exactly its pin's color. Setting or freeing one pin changes no other pin.
  (promises.stet, studio.stet)
- A role that follows a pin, and isn't pinned itself, has exactly that pin's color if it meets the
  target on the role's surface. The shade that it takes otherwise is only tested. (promises.stet)
- Adding or changing a surface keeps every pin, and a refusal changes nothing. Removing one drops its
  own pins and no others. Which changes are refused, what becomes of your other surfaces, and that no
  other color moves are only tested. (design.stet, studio.stet)
- Setting the brand, the warmth or the target changes that choice alone, and keeps every pin. Both
  themes are always worked out from the design as it now is. (studio.stet)
- Only the inspector can set a pin, and only Your surfaces can edit a surface. Only the buttons at
  the top of the page and a link can replace the design. A click in a preview, the ramps or the tables
  of results can do none of these, and can't undo or redo. What Undo, Redo and a canceled picker
  bring back is only tested. (app.stet)
- When a tab takes in another's changes, it keeps its own unsaved changes to pins, and takes every
  other pin from the saved design. That holds for each role that's left. Which surfaces are left, what
  the page says was dropped, reading and saving the design, and asking about a link are only tested.
  (merging.stet, studio.stet)

**Exports**

Every export is written from one report of the colors and pairings. The report and the JSON are
proved. The text of the CSS and the Markdown, a color's hex digits, and what the dialog shows, copies
and downloads are only tested.

- The report has the same names for both themes, one for each role. No two are alike, since the names
  are checked whenever your surfaces change. (report.stet, surfaces.stet)
- It gives each role the color that it has in that theme, pins included, and says whether it's
  pinned. It has a row for every checked pairing and for no other, with the right ratio, minimum and
  verdict. (report.stet)
- The JSON reads back as exactly the report. (exports.stet)
- The HSL numbers that are found for any color give exactly that color, by the page's own copy of
  CSS's formula. The hue is under 360, and a gray's hue and saturation are 0. That a browser agrees,
  and that the numbers are the shortest, are only tested. (hsl.stet)

## What's only tested

- In Chromium's own pixels, each text, icon and checked edge or shape has its exported color, on
  its surface's. It has a legible flag if WCAG's formula fails it, and none otherwise. That's tried
  in 14 scenes, from 360 to 1680 pixels wide, among them a dark device, forced colors, a part
  under the pointer and twelve nested surfaces. (test/pixels.py)
- The preview draws just the listed pairings, and has no text that isn't measured.
- Pinning a table header, a selected row or a pill changes only the text that's on it.
- Adding, changing or removing a surface changes no color but its own and those above it.
- In hex, the exports of the default design, and of one with pins and surfaces, are byte for byte
  what they were before.
- HSL changes nothing in an export but how each role's color is written, and Chromium reads and
  paints it as exactly the hex color. (test/hsl.py) The choice isn't saved, shared or undone.
- A change to a surface that's merged with another tab's agrees with making it on that tab's design.
- With twelve surfaces and every role pinned, each of the clicks that were tried costs the page under
  a second. (test/speed.py)
- A selection in an export is copied just as it is in the file, whether it's made by dragging, by
  the wheel or by Ctrl+A. (test/copying.py)
- The exported CSS puts the right theme's names and colors in force, on a light or a dark device,
  with each `data-theme` or none. (test/stylesheet.py)
- The colors and pairings in the CSS and the Markdown read back as the report's, and the JSON's
  verdicts agree with WCAG's formula when they're worked out again from its hex colors.
- Sessions that mix choices, pins, undo, redo and reloads agree with a plain list of versions.
- Chromium's own picker changes the design just when it closes on a new color, by a key or by a
  click elsewhere, even in a tab that missed a save. (test/picker.py)
- Pins outlast a second tab and a tab that missed a save, unless two save at once. An open tab
  keeps them if storage is full, wiped or damaged.
- Sessions that mix failed saves with another tab's, heard or missed, agree with a plain model.
- The design outlasts a browser that's killed, and a link that's opened first asks about it.
  (test/crash.py, test/crash_link.py)
- The focused control stays in sight, and forced colors leave the swatches and sliders alone.
  (test/focus.py, test/forced_colors.py)
- Ramps darken steadily and keep their hue, and colors and links read back as they were written.
- The pin that's blamed and the shade that's offered agree with freeing each pin and trying each
  shade.
- A search of either table finds just the rows that show it.
- The words of the advice, the controls, the tables, the ramp chart, and narrow windows.

## What's checked at run time

A typed color, a link and the saved design are checked as they're read. A bad color or link changes
nothing, and if the saved design can't be read, the page opens with the default.

The rules for your own surfaces are checked whenever a list of them is read or changed, and so is
the rule that every pin belongs to a role that the design has.

## The code

In site/src, roles.stet says what sits on what and follows what, recipes.stet says where each role
would like to be, and theme.stet settles them in order. surfaces.stet has the rules for a designer's
own surfaces, and merging.stet those for two tabs. exports.stet writes the files, and hsl.stet finds
a color's HSL. The page's state is in studio.stet, selection.stet and sharing.stet, and views/ draws
it. To add a standard role, put it in `standard_roles`, give it a row in each table of roles.stet and
in recipes.stet, and draw it in views/sample.stet. A saved design whose own surface has taken that
name would then be damaged, so it needs an upgrade.

app.stet's claims limit who may call each function of studio.stet that can change a pin or a surface.
They go by name, so a new function there needs a claim of its own.

The page uses Stet's look, data_table, viewer_parts, undo, icons, tabs, dialog, toasts, tooltips,
shortcuts and list_keys. It leaves out these parts:

- extra/code_view draws only part of a long file, and a copied selection can then lose a line.
  views/file_text.stet draws every line, with the same frame and colors.
- `palette` and extra/themed have fixed roles and minimums, and no pins, so they can't make the
  previews.
- A dialog's `Sheet` is modal, and the previews have to stay clickable behind a phone's inspector.
- A combobox or a menu would add little to a plain select of roles in groups.
- extra/tree_view would show which surface is on which, but the previews do that, and its rows have
  no room for four settings.
- extra/panes would let the previews differ in width, and they're meant to be compared.
