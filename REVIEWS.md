# Reviews

## 9 January 2027, at c365bfe

**No bug found.**

### What was tried

All of it was on the built page, in Chromium, by mouse, touch or keys.

- All 364 daily racks, and 200 random links with a chosen decoy, beside a separate brute-force search
  of the word list. The pair counts and the 76 refused decoys agreed with it, no decoy made a pair,
  and typing a word solved every rack that opened. A hundred random racks in a row had no repeat.
- Clues with `&`, `#`, `%`, markup, emoji and Hebrew, odd decoy letters, and 24 damaged or odd addresses.
- Double clicks, a held Enter, typing during a drag and behind the top bar's dialogs, Back, and hints
  through all five pairs of rack 8.
- One day in two tabs, storage that's full or denied (the page warns), the last letter just after
  midnight in Kathmandu, and a change of zone that turns the date back.
- Six bells that all bear S (0.2 s for the slowest letter), 60 quick strikes over a finale (no
  clipping), and phone screens, upright and on their side.

### For the owner to decide

1. **A second press on Next rack can cost the next rack's star for good.** Solve rack 1, and press
   the left third of Next rack twice, 0.6 s apart. The second press lands on rack 2's Hint. That
   happens at 1280 by 800, and by touch at 390 by 844. A true double click is harmless.
2. **Short words refuse many chosen decoys,** though the ticket asks for any two letters, such as a
   friend's initials. By the separate search, CAT and DOG refuse 200 of the 351, LOVE and HATE 125,
   and BREAD and HONEY 51. SPEC.md's rule on decoys calls for this, and the form says why.
3. **A hint can finish a pair that's already found, while another is hidden.** On rack 6, type MOON,
   take down the first bell and press Hint. The row is MOON / TIDE again, and Replay takes Hint's
   place. The bell is right for MONO / TIED too, so the claim allows it, but the player learns nothing.
4. **Enter after a typed word undoes the solved row.** On rack 1, CAT and then Enter gives CAG / DOT,
   since the last bell has the focus. The find is kept.
5. **Going west over midnight closes the open day, and loses its row.** Hang three bells on
   10 January just after midnight in Kathmandu, and change the zone to London. The day is "still to
   come", and it's empty when it opens again. README.md says that such a day closes.

Two limits that the owner has already accepted are as README.md gives them. A link that's cut short
can lose its decoy or open CAM / ELK without a warning, and a real word such as FLAX isn't listed.

## 9 January 2027, a second review, at 09e39dd

**One small bug found.** No find was lost to the page, and no answer was wrong.

### The bug

**In high-contrast mode, the Sound button can't be seen while the sound is on.**

- **Input:** turn on forced colors, as a Windows contrast theme does, and open `/?rack=1` in a new
  browser. I used Chromium's emulation, `forced-colors: active`, with the light and the dark scheme.
- **Right:** the button shows, as the top bar's other four do. The sound starts on, and this is the
  page's only way to turn it off.
- **Seen:** there's a blank space after How to play. The icon and its border are white on white, or
  black on black. A click on the space does mute the page, and only then does the button appear.

### What was tried

All of it was on the built page, in Chromium, and on what the first review doesn't list.

- **Links that were already sent.** 600 links and the 24 numbered racks opened the same bells, in the
  same order, here and in builds of 2a45da5 and c80a352. Finds that the older build saved were kept,
  even while a tab of it went on saving beside this one.
- **Saved play:** a tab that was frozen or came back by Back, two tabs solving at once, a restart,
  storage that was full and then freed, a diary that was cut short, and a site on plain HTTP.
- **3,080 random taps, drags and keys** on seven racks, some with twin bells or anagrams. After each,
  the readings matched the bells, the verdict matched the word list, and no find was missing.
- Two fingers, a canceled touch, a long press, a right click, and Escape or Back during a drag.
  Typing behind the Calendar and Share dialogs below a solved day.
- Clocks that change at midnight in Santiago and Havana, UTC+14 and UTC-11, and 29 February 2028.
- The finale's notes and timing, Replay twice, leaving during a tune, and muting 150 times.
- All 24 racks in one sitting, and the longest clues in Chinese and emoji. By a separate search, none
  of the themes' 1,294 pairs hides a numbered or daily rack's words as another pair.
- Ten windows from 280 to 2560 wide. No button was covered. At 280 the calendar scrolls sideways.

### For the owner to decide

1. **Adding a word can close a link that's been sent.** README.md says so, but the ticket wants every
   such link to keep its rack. FLAG and WIND with the decoy DX give `/?bells=qdzmjcol-op&decoy=true`,
   which opens today. In a copy with FLAX added to the list, it "doesn't lead to a rack", and the
   page suggests that it was badly copied. So settle this before adding any missing word.
2. **One word twice counts as a pair when a decoy is checked.** CAT and COT with the decoy UU get
   "the bells would also ring CUT / CUT", though the same form says that the two words have to be
   different. SPEC.md can be read either way.
3. **Scrolling during a drag parts the bell from the pointer.** At 844 by 390, scroll down to the mat
   of rack 24, pick up a bell, and turn the wheel back to the top. The bell is drawn 157 pixels below
   the pointer. It still lands on the hook that's lit.

A limit that the owner has accepted is as README.md gives it. A browser that was killed 0.3 s after
today's rack was solved lost the find, and one that was killed after 10 s kept it.
