# Reviews

## 2027-01-09, at ff65a36

One bug was found. The program wasn't changed.

### Bug: a cutting can vanish, without a word, while another window lets the weeks pass

- **Input:** open a first visit in two windows, side by side. Press Let it grow in the first. In the
  second, press Older leaf on Juniper, and press "Pinch it off and root it" just as a week passes.
- **Right answer:** Olive stays in pot 5, and the leaf stays off. A plant leaves the sill only if it's
  given away (rule 7), README.md called it proved that nothing puts a pinched leaf back, and the ticket
  allows for two tabs. Failing that, the page should say that the pinch wasn't kept.
- **What it did:** Olive was potted and chosen, and said "Rooted from leaf 310 of Juniper". Within a
  second both windows had four plants again, and the save had no rooted or pinched leaf. There was no
  message. In the same way, a plant that had been given away came back.
- **How often:** it's rare. With presses at random moments, 1 of 315 pinches and 3 of about 210
  give-aways were undone. Only the one press was lost each time, and no leaf had two cuttings.
- **To see it every time:** use two real Chromium windows on the built page, with a leaf picked in one.
  Have a timer in each wait for the same `Date.now()`, and then click Next week in one and the pinch
  button in the other. The pinch was lost in 20 tries of 20. The project's two-tab tests take turns.

### For the owner to decide

- **Should a newly found count be easier to check?** While it holds only at the heart, the spirals'
  numbers cover the lines and each other. Grow bud 1, speed 2 from seed in full sun to week 41, and press
  "10 counterclockwise": 1, 4 and 7 can't be read. The count itself is right.
- **Should a pinched leaf still count in spirals?** Rule 11 says so, but SPEC.md counts "the actual
  neighboring leaves". Pinch all 14 leaves off Ladder, and the bare pot is still labeled "Two ranks".
- **Should a grower be able to keep a copy of the garden?** A save that's cut short gives a fresh sill and
  a warning, as README.md says. The old text is set aside, but the page has no way to get it back. With
  storage full, the page warns and plays on, and a reload loses all that came after.

### What else was tried, and held

- **2,458 whole lives,** with the rules built as a native program: every bud, speed and fixed care, from
  seed and from a cutting, and 1,000 on restless care. In every week, the traced spirals and ranks matched
  the label, each had a line to see, and no fallen leaf came back.
- **2,342 random steps on the built page,** over 18 years, with each save checked by a separate script.
  That covered 1,784 leaves' places, 108 pinches, 507 weeks of following a recipe and the sizes of 115
  family trees. The save reached 420 KB.
- **Two windows:** pinching one leaf in both at once gave one cutting, in 20 tries of 20. A window that
  still ran the page from before pinching said that it couldn't save, and the pinch was kept.
- **Repeats and odd text:** double presses on the buttons that pot, give away or open a dialog, at six
  screen sizes, and Escape in a dialog over another. Names with markup, emoji, control characters or only
  spaces all reloaded. One of 18 Ws spills a little out of the give-away dialog on a phone.
- **A heavy sill:** with seven plants of the smallest buds and four changes in care each, a week took at
  most 0.12 s.
- **A save edited by hand** can make Next week fail, as README.md says. The page then shows an error, and
  the save stays in its week.
