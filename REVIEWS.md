# Reviews

## 2027-01-08, of 25fa9da

Three bugs, all seen in the built page in Chromium. None breaks a rule of SPEC.md or a proved rule.

### Bugs, worst first

**1. Canceling the color picker leaves the role pinned.**

- Input: in the default design, click the label of the light preview's "New order" button, which
  selects Button text (#ffffff, Auto). Click the inspector's color swatch to open the browser's
  picker. Press the down arrow three times, and then Escape twice. Then choose the Sunflower brand.
- Right answer: nothing was chosen, so Button text is still Auto. On Sunflower it turns dark, and all
  29 pairings pass. README.md says that a role is pinned by choosing a color, and that Escape drops a
  typed one.
- What it did: the color went back to #ffffff, so the change looked canceled, but the role was pinned
  at #ffffff. The pin was saved and put in the link. On Sunflower the label stayed white, and failed
  at 1.57. The same happened to Link, at a target of 7.
- The pin isn't a step of its own, either. After canceling the picker and choosing the Ember brand,
  one Undo took back both.

**2. The inspector says that several pins are in the way when one is, and doesn't lead to it.**

- Input: in the default design's light theme, pin Card to #555555, Card text to #ffffff and Card
  muted text to #dddddd. Click "1 of 29 pairings failing", which is Button edge on card, at 2.81.
- Right answer: it leads to the pin on Card, as README.md promises, and as it does before the two
  texts are pinned. The texts have no part in this failure. Freeing Card mends the edge, though its
  two pinned texts then fail, and changing Card to #5a5a5a makes all 29 pairings pass.
- What it did: it said "Several pins are in the way, and freeing just one of them won't help", and
  named no pin. It said the same with Card selected, and offered no shade.
- The same happens to Field edge, with Field #555555, Field text #ffffff and Placeholder #dddddd.

**3. After a crash, a link can be thrown away without a word.**

- Input: in a new browser profile, open the page, and at once click Sky and Start over. Wait 7
  seconds. Click Pine, pin Sidebar to #003366 and add a surface. Wait 10 seconds, and kill the browser
  as test/crash.py does. Start it again, and open the page first by the link
  `/#dark.card=203040&warmth=-50&target=700&brand=c2256b`.
- Right answer: it asks "Open the shared design?", since there's saved work. It does ask if the first
  two clicks are left out.
- What it did, 9 times out of 9: it didn't ask or warn, took the link out of the address, and ended
  on the design from before the crash, with Undo disabled. Someone would take that for the shared
  design. Their own work wasn't lost.

### For the owner to decide

README.md names each of these gaps. Each was tried, and can lose a designer's work.

- **Should the page say when the saved design is damaged?** It opens with the default and no notice,
  and the next change saves over the design. The old text stays under another storage key, which the
  page offers no way to reach.
- **Is a rollback to a release without surfaces acceptable?** This was tried with 3f9511e. With a pin
  on a surface, the whole design opened as the default. Without one, just the surface went. Neither
  gave a notice, and after one change there, today's release didn't bring back what had gone.
- **Should Start over ask first?** It wipes the design in every open tab, and only the tab that did it
  can undo that. One click in another tab takes away that Undo, and so does a reload.

### What else was tried, and held

- 150 random designs, with odd names, up to twelve surfaces in any order and targets from 3 to 21,
  against a separate copy of WCAG's and CSS's formulas. That covered 19,350 pairings, 26,400 colors
  in HSL (exact, and whole wherever they can be), pins, followed pins, names, solid fills and links.
- The previews' pixels with every role pinned at a target of 21, at widths from 320 to 2560, and the
  export dialog on a phone held either way.
- About 840 random steps in two open tabs, mixing surfaces, pins, undo and redo.
- Odd typed colors, exported HSL typed back in, Ctrl+Z after its control had gone, 130 undos, a second
  link while the first was asking, and a surface removed while a color was being typed for it.
- Full storage, a tab that came back by Back after another's changes, and ten pairs of clicks timed
  for the same moment in two tabs, of which none was lost.

No browser but Chromium was tried.
