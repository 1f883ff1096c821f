# Reviews

## 2027-01-08, second review, of 9f65d8a

The code is the same as at the review below, so that review's three bugs are still open. This one
looked elsewhere, and saw two more in the built page in Chromium. Neither harms the design, a color
or a verdict.

### Bugs, worst first

**1. Copying a selection from a long export can lose a line.**

- Input: in a window of 1400 by 900, add six surfaces to the default design, and open Export, at
  CSS. Press the mouse at the start of `:root {`, and drag down to line 16. Keep the button down and
  the mouse still, and turn the wheel 25 notches. Then move the mouse a little, let go, and press
  Ctrl+C.
- Right answer: the clipboard has the selected lines, just as they are in the file.
- What it did, every time: line 17, `--selected-row-muted-text: #6b6763;`, was copied as `[… +1]`,
  with no warning. Chromium reads the pasted CSS without that color and without the next one,
  `--sidebar`, so the light theme lacks two names.
- The default design's JSON loses its line 17 in the same way. The CSS with five surfaces (290
  lines) was copied whole, and with six (308 lines) it wasn't.
- The Copy button, Download, Ctrl+A and Shift+click all gave the right text. So did a drag in which
  the mouse kept moving.

**2. A table's search says "No results" for colors and ratios that the table shows.**

- Input: in the default design, open Colors and search for `#5b4bd6`. Then open Pairings, and search
  for `5.14` or `4.5`.
- Right answer: the row for button, which shows #5b4bd6. Then Muted text on page, which shows 5.14,
  and the 44 pairings that need 4.5.
- What it did: each search found nothing, which reads as if the theme didn't use the brand color.
  `514` and `450` do find those pairings, though the table shows neither number.

### For the owner to decide

- **Should the previews hold out against a browser that darkens every page?** README.md says that no
  proof covers what the browser draws. With Chromium's Auto Dark Mode flag on a light device
  (`--enable-features=WebContentsForceDark`), the light preview's page was painted #232221, not
  #f6f5f3. The dark preview's "Pressed" was #fffcff on #b6baff, which is 1.80, under "All 29 pairings
  pass". On a dark device the flag changed none of these.
- **Should scrolling on a phone be able to move a slider?** At 390 wide, a swipe up that began on the
  contrast slider scrolled the page, and also changed the target from 4.5 to 16.3. Undo takes it
  back. A plain slider does the same in Chromium, but here it recolors both themes.

### What else was tried, and held

- 880 random steps that mixed surfaces, pins, advice, undo, and sorting and searching the tables.
  After every other step, the controls and the tables' rows agreed with the link and the JSON.
- With twelve surfaces, all 130 pairings and 88 colors could be reached by scrolling and by Tab, at
  360, 700 and 1400 wide. Copy and Download agreed in all three formats.
- A typed color followed by a tap on another part, a picker left by clicking another part, Enter in
  an input method, Ctrl+Z on a Russian keyboard or with Caps Lock, and a double click on Remove.
- Back, Forward and a reload while a link was asking, a link over the export dialog, a link with a
  query, and coming Back to a page that the browser hadn't kept.
- Blocked storage, a tab closed straight after a change, and three crashes in a row with two tabs.
- 63 colors typed as oklch, lab, hsl and others. All matched Chromium's, but for one that lies halfway
  between two values, `hwb(200 10% 30%)`.
- A slider and the advice with all 176 colors pinned, where the longest pause was 124 ms.

No browser but Chromium was tried, and touch was emulated.

## 2027-01-08, of 25fa9da

Three bugs, all seen in the built page in Chromium. None breaks a rule of SPEC.md or a proved rule.

### Bugs, worst first

**1. Canceling the color picker leaves the role pinned.**

- Input: in the default design, click the label of the light preview's "New order" button, which
  selects Button text (#ffffff, Auto). Click the inspector's color swatch to open the browser's
  picker. Press the down arrow three times, and then Escape twice. Then choose the Sunflower brand.
- Right answer: nothing was chosen, so Button text is still Auto. On Sunflower it turns dark, and all
  29 pairings pass. README.md says that a role is pinned by choosing a color, and that Escape drops a
  typed one.
- What it did: the color went back to #ffffff, so the change looked canceled, but the role was pinned
  at #ffffff. The pin was saved and put in the link. On Sunflower the label stayed white, and failed
  at 1.57. The same happened to Link, at a target of 7.
- The pin isn't a step of its own, either. After canceling the picker and choosing the Ember brand,
  one Undo took back both.

**2. The inspector says that several pins are in the way when one is, and doesn't lead to it.**

- Input: in the default design's light theme, pin Card to #555555, Card text to #ffffff and Card
  muted text to #dddddd. Click "1 of 29 pairings failing", which is Button edge on card, at 2.81.
- Right answer: it leads to the pin on Card, as README.md promises, and as it does before the two
  texts are pinned. The texts have no part in this failure. Freeing Card mends the edge, though its
  two pinned texts then fail, and changing Card to #5a5a5a makes all 29 pairings pass.
- What it did: it said "Several pins are in the way, and freeing just one of them won't help", and
  named no pin. It said the same with Card selected, and offered no shade.
- The same happens to Field edge, with Field #555555, Field text #ffffff and Placeholder #dddddd.

**3. After a crash, a link can be thrown away without a word.**

- Input: in a new browser profile, open the page, and at once click Sky and Start over. Wait 7
  seconds. Click Pine, pin Sidebar to #003366 and add a surface. Wait 10 seconds, and kill the browser
  as test/crash.py does. Start it again, and open the page first by the link
  `/#dark.card=203040&warmth=-50&target=700&brand=c2256b`.
- Right answer: it asks "Open the shared design?", since there's saved work. It does ask if the first
  two clicks are left out.
- What it did, 9 times out of 9: it didn't ask or warn, took the link out of the address, and ended
  on the design from before the crash, with Undo disabled. Someone would take that for the shared
  design. Their own work wasn't lost.

### For the owner to decide

README.md names each of these gaps. Each was tried, and can lose a designer's work.

- **Should the page say when the saved design is damaged?** It opens with the default and no notice,
  and the next change saves over the design. The old text stays under another storage key, which the
  page offers no way to reach.
- **Is a rollback to a release without surfaces acceptable?** This was tried with 3f9511e. With a pin
  on a surface, the whole design opened as the default. Without one, just the surface went. Neither
  gave a notice, and after one change there, today's release didn't bring back what had gone.
- **Should Start over ask first?** It wipes the design in every open tab, and only the tab that did it
  can undo that. One click in another tab takes away that Undo, and so does a reload.

### What else was tried, and held

- 150 random designs, with odd names, up to twelve surfaces in any order and targets from 3 to 21,
  against a separate copy of WCAG's and CSS's formulas. That covered 19,350 pairings, 26,400 colors
  in HSL (exact, and whole wherever they can be), pins, followed pins, names, solid fills and links.
- The previews' pixels with every role pinned at a target of 21, at widths from 320 to 2560, and the
  export dialog on a phone held either way.
- About 840 random steps in two open tabs, mixing surfaces, pins, undo and redo.
- Odd typed colors, exported HSL typed back in, Ctrl+Z after its control had gone, 130 undos, a second
  link while the first was asking, and a surface removed while a color was being typed for it.
- Full storage, a tab that came back by Back after another's changes, and ten pairs of clicks timed
  for the same moment in two tabs, of which none was lost.

No browser but Chromium was tried.
