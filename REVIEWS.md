# Reviews

## 9 January 2027, at c365bfe

**No bug found.**

### What was tried

All of it was on the built page, in Chromium, by mouse, touch or keys.

- All 364 daily racks, and 200 random links with a chosen decoy, beside a separate brute-force search
  of the word list. The pair counts and the 76 refused decoys agreed with it, no decoy made a pair,
  and typing a word solved every rack that opened. A hundred random racks in a row had no repeat.
- Clues with `&`, `#`, `%`, markup, emoji and Hebrew, odd decoy letters, and 24 damaged or odd addresses.
- Double clicks, a held Enter, typing during a drag and behind the top bar's dialogs, Back, and hints
  through all five pairs of rack 8.
- One day in two tabs, storage that's full or denied (the page warns), the last letter just after
  midnight in Kathmandu, and a change of zone that turns the date back.
- Six bells that all bear S (0.2 s for the slowest letter), 60 quick strikes over a finale (no
  clipping), and phone screens, upright and on their side.

### For the owner to decide

1. **A second press on Next rack can cost the next rack's star for good.** Solve rack 1, and press
   the left third of Next rack twice, 0.6 s apart. The second press lands on rack 2's Hint. That
   happens at 1280 by 800, and by touch at 390 by 844. A true double click is harmless.
2. **Short words refuse many chosen decoys,** though the ticket asks for any two letters, such as a
   friend's initials. By the separate search, CAT and DOG refuse 200 of the 351, LOVE and HATE 125,
   and BREAD and HONEY 51. SPEC.md's rule on decoys calls for this, and the form says why.
3. **A hint can finish a pair that's already found, while another is hidden.** On rack 6, type MOON,
   take down the first bell and press Hint. The row is MOON / TIDE again, and Replay takes Hint's
   place. The bell is right for MONO / TIED too, so the claim allows it, but the player learns nothing.
4. **Enter after a typed word undoes the solved row.** On rack 1, CAT and then Enter gives CAG / DOT,
   since the last bell has the focus. The find is kept.
5. **Going west over midnight closes the open day, and loses its row.** Hang three bells on
   10 January just after midnight in Kathmandu, and change the zone to London. The day is "still to
   come", and it's empty when it opens again. README.md says that such a day closes.

Two limits that the owner has already accepted are as README.md gives them. A link that's cut short
can lose its decoy or open CAM / ELK without a warning, and a real word such as FLAX isn't listed.
