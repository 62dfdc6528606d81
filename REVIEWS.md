# Reviews

The three bugs below have since been fixed, and the owner's questions settled. README.md says what holds
today.

## 2027-01-09, at ff65a36

One bug was found. The program wasn't changed.

### Bug: a cutting can vanish, without a word, while another window lets the weeks pass

- **Input:** open a first visit in two windows, side by side. Press Let it grow in the first. In the
  second, press Older leaf on Juniper, and press "Pinch it off and root it" just as a week passes.
- **Right answer:** Olive stays in pot 5, and the leaf stays off. A plant leaves the sill only if it's
  given away (rule 7), README.md called it proved that nothing puts a pinched leaf back, and the ticket
  allows for two tabs. Failing that, the page should say that the pinch wasn't kept.
- **What it did:** Olive was potted and chosen, and said "Rooted from leaf 310 of Juniper". Within a
  second both windows had four plants again, and the save had no rooted or pinched leaf. There was no
  message. In the same way, a plant that had been given away came back.
- **How often:** it's rare. With presses at random moments, 1 of 315 pinches and 3 of about 210
  give-aways were undone. Only the one press was lost each time, and no leaf had two cuttings.
- **To see it every time:** use two real Chromium windows on the built page, with a leaf picked in one.
  Have a timer in each wait for the same `Date.now()`, and then click Next week in one and the pinch
  button in the other. The pinch was lost in 20 tries of 20. The project's two-tab tests take turns.

### For the owner to decide

- **Should a newly found count be easier to check?** While it holds only at the heart, the spirals'
  numbers cover the lines and each other. Grow bud 1, speed 2 from seed in full sun to week 41, and press
  "10 counterclockwise": 1, 4 and 7 can't be read. The count itself is right.
- **Should a pinched leaf still count in spirals?** Rule 11 says so, but SPEC.md counts "the actual
  neighboring leaves". Pinch all 14 leaves off Ladder, and the bare pot is still labeled "Two ranks".
- **Should a grower be able to keep a copy of the garden?** A save that's cut short gives a fresh sill and
  a warning, as README.md says. The old text is set aside, but the page has no way to get it back. With
  storage full, the page warns and plays on, and a reload loses all that came after.

### What else was tried, and held

- **2,458 whole lives,** with the rules built as a native program: every bud, speed and fixed care, from
  seed and from a cutting, and 1,000 on restless care. In every week, the traced spirals and ranks matched
  the label, each had a line to see, and no fallen leaf came back.
- **2,342 random steps on the built page,** over 18 years, with each save checked by a separate script.
  That covered 1,784 leaves' places, 108 pinches, 507 weeks of following a recipe and the sizes of 115
  family trees. The save reached 420 KB.
- **Two windows:** pinching one leaf in both at once gave one cutting, in 20 tries of 20. A window that
  still ran the page from before pinching said that it couldn't save, and the pinch was kept.
- **Repeats and odd text:** double presses on the buttons that pot, give away or open a dialog, at six
  screen sizes, and Escape in a dialog over another. Names with markup, emoji, control characters or only
  spaces all reloaded. One of 18 Ws spills a little out of the give-away dialog on a phone.
- **A heavy sill:** with seven plants of the smallest buds and four changes in care each, a week took at
  most 0.12 s.
- **A save edited by hand** can make Next week fail, as README.md says. The page then shows an error, and
  the save stays in its week.

## 2027-01-09, second review, at ff407eb

Two bugs were found, both in what happens when the browser is disturbed, and none in the garden's rules.
The program wasn't changed, and the bug above is still open. The page was the built one, in headless
Chromium 156.

### Bug: up to a minute of play is lost, without a word, if the browser is stopped from outside

- **Input:** on a first visit, in one window, press Let it grow, and Pause after 20 seconds. Press Older
  leaf on Juniper, and "Pinch it off and root it". Within 30 seconds, send the browser SIGKILL, as in a
  crash or a forced quit. Start it again on the same profile, and open the page.
- **Right answer:** Juniper is in week 44 without its leaf 604, and Olive is in pot 5. README.md says
  that the garden is saved, with no such limit, and that a plant leaves the sill only if it's given away
  (rule 7).
- **What it did:** Juniper was back in week 28, Olive had gone, and nothing had been pinched. There was no
  message. That was 5 tries of 5. SIGTERM, which a shutdown can send, did the same in 4 of 4, after 1 or
  10 seconds. Light play lost its pinch too: one Next week, a pinch 8 seconds later, and a kill after 10
  more.
- **What was safe:** quitting the browser, closing the tab first, a crash of just the tab, and a kill 70
  seconds after the last press. The older save that came back could always be read.

### Bug (minor): every picture goes blank when the browser's graphics restart

- **Input:** open a first visit with GPU canvases, and restart the GPU process, as a driver's reset does.
  Here that was `Browser.crashGpuProcess` in the DevTools protocol, with `--enable-gpu
  --use-angle=swiftshader --enable-unsafe-swiftshader --ignore-gpu-blocklist --enable-gpu-rasterization`.
- **Right answer:** the plants are drawn again, since the browser gives every canvas back.
- **What it did:** 8 seconds later the sill, the close-up and the leaf's card still had only their words.
  Next week brought back the growing plants, but not the empty pots or the close-up's pot. Plants in
  flower stayed off the sill through two more weeks and a tap on one. A reload mends it, and nothing is
  lost.

### For the owner to decide

- **Should weeks in flower count toward the almanac?** Grow bud 4, speed 1 from seed on the usual care.
  It flowers as "Whorls of 4", which it first had in week 52, and is called rare. Twenty weeks later it
  still has that label, while the almanac has only the hint, and says that three weeks are enough. Of
  729 lives from seed on fixed care, 6 flowered with a count that they hadn't earned an entry for.
- **Does the page have to survive a rollback?** The build at 6dbeed6 opens today's save without a
  warning, and its first change drops every pinch. The leaf stays marked as rooted. The one at 32fcead
  also drops every recipe and parent. The last full save is set aside as `windowsill.replaced`, but going
  forward again doesn't bring it back.

### What else was tried, and held

- **Real old saves:** gardens that were played on four earlier builds, from b6e9e31 on, opened and grew
  on. Their 32 plants had the leaves and patterns that today's rules give, and lacked only week 1
  credits, as rule 9 allows.
- **The page against a native build of the rules:** 64 plants followed a 52-week recipe on the page, with
  the same 24,433 leaves, patterns and credits. Some had extreme genes, or new care every week.
- **Rule 5:** in 1,296 lives with one change in care, each new pattern was credited just when a twin that
  was grown from seed said so.
- **Storage:** blocked, full and then freed, full with an unreadable save, and cleared by another tab. A
  failed save always warned. A tab that was frozen, or reached by Back, caught up and undid nothing.
- **Input:** 40 taps picked the same leaves by mouse and by touch, on dense, sideways and zoomed screens.
  A click on each week of the timeline gave that week. Names took undo, an input method and half an emoji.
  Every way to pot or give away worked from the keyboard. Dark mode and high contrast could be read.
