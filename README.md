# Two Words From Every Chime

A word puzzle that's played on bronze bells. Some ancient Chinese bells sound one note when they're
struck in the middle, and another at the edge. These bear a letter for each note, and you hang them
so that the row spells two words at once. A solved rack plays one word, then the other, and then
both together. The page synthesizes all of its sound.

    stet run --watch    # serves it at http://127.0.0.1:8080
    stet test           # runs the tests, some of them in Chromium
    stet test --scripts # also tries the built page, which takes Python 3.10 or later
    stet prove          # proves the claims
    stet release        # writes the site to site/dist, to be served at the top of a site

It's written in Stet, whose pages are experimental. It needs Node 22.15 or later to build, and has
only been tried in Chromium.

## How to play

- Tap a bell to hang it, and tap it again to swap its letters. Drag it to another hook, or back to
  the mat. Or type: a letter hangs a bell, the arrows move and turn it, and Backspace takes one down.
- A letter takes the first bell on the mat that bears it. If there's none, bells that you've typed
  are exchanged to free one, and if that can't be done the key does nothing. On the last empty hook,
  they're exchanged to solve the rack if they can: as the clue's pair, or else with the edge word
  that's first in the alphabet. An exchange costs no star, and leaves alone any bell that you or a
  hint moved or turned.
- While the focus is where a typed letter put it, Enter and Space do nothing. Once you Tab to a bell
  or click it, they hang it or turn it.
- **Racks** has 24 puzzles with clues, of three to six letters. From the 13th, one bell is a decoy.
- A clue points to one pair, but some racks hide others. The page says how many are left.
- **Hint** puts one bell right. A rack whose first pair was found without one gets a star.
- While a pair is hidden, a hint passes over a bell that would finish a pair that you've found. If
  every bell would, it puts more right, until the row isn't one that you've found. That's still one
  hint. A row that's already solved takes no hint, and is left as it is.
- A second press on the spot that opened a rack, within a second, takes no hint and costs no star.
- **Foundry** casts racks at random, or from your own two words, with a link to send to a friend.
  It passes over words whose rack you've solved, until no other rack of that size is left.

The pairs that you've found, your hints and the sound setting are kept in the browser.

### Your own decoy

- Ticking **Slip in a decoy** on a rack for a friend shows **Decoy letters (optional)**. Type two
  letters from A to Z, or one letter twice, and the decoy is the bell that bears them. Capitals,
  spaces and the order make no difference. Anything else gets a complaint and no link, once the words
  are right. Leave it blank, and the page chooses.
- **Your decoy has to pass the check too.** If it would make another pair, the form names that pair
  and gives no link: with B and M, BREAD and HONEY would also ring BREAD and MONEY. Nor can it
  have the same two letters as a real bell, since it could then hang in that bell's place. Any other
  decoy is accepted, and the page never puts one of its own in place of yours.
- So short words refuse many decoys: CAT and DOG refuse 200 of the 351. A row that reads one listed
  word twice would be solved, so CAT and COT refuse the decoy UU, which would ring CUT and CUT.
- Unticking the box leaves the decoy out, and keeps your letters for when it's ticked again.
- The link carries your decoy in disguise, and opens the same bells in the same order for everyone.
  If that part doesn't give two letters, or gives a decoy that the form would refuse, the link
  doesn't lead to a rack.
- Links with the same middle word, the same edge word and a decoy share their finds and hints,
  whoever chose the decoy. **Cast another** picks its own.

### The daily rack

- **Daily** opens a calendar with your streak, your best streak and today's rack. Any day up to today
  can be opened, and shows whether it was solved on time, late or not at all, its star, and how many
  of its pairs you've found. Once all 24 numbered racks are solved, the page opens at today's rack.
- Day 1 is Monday 4 January 2027. There are 364 racks, which then come round again while the numbers
  go on. Each date keeps its own finds and hints, apart from other dates, numbered racks and links.
- Monday and Tuesday have four letters, Wednesday and Thursday five, and Friday and Saturday six.
  Tuesday, Thursday and Saturday have a decoy. Sunday is a hunt: four or five letters, a decoy, and
  at least three pairs. Typing, hints, stars, hidden pairs and the finale work as on a numbered rack.
- A day's address is like `/?day=2027-03-01`. A date after today, one before day 1, or text that's no
  date shows no bells or clue.
- Today is the date in the device's own time zone. At midnight the open rack stays as it is, and the
  calendar and the streak move on. If the date goes back, nothing that's saved is lost.
- A day is **on time** if you find its first pair while it's today, with hints or without, and
  otherwise it's late. Your **streak** is the unbroken run of on-time days that ends today, or
  yesterday if today isn't solved yet. Your best is the longest run anywhere in the calendar.
- Once a day has a find, **Share** copies its result and its address, or shows them if copying is
  refused. Only hints before the first pair count, and the streak is the run that ends on that day.
  A late day has "played late" in its place.

      Two Words From Every Chime 63: 2/5 pairs, 1 hint, streak 4

## Limits

- The page trusts the device's clock. Whoever changes it can open a day early, or solve an old one on
  time.
- A half-hung row isn't saved, so it's lost on a reload or a change of rack, and when its day closes
  because the date has gone back. What you write for a friend stays in the foundry only until the
  page is reloaded.
- A browser that's killed may lose its last minute of finds.
- A link has no check letter. One that's cut short may lose its decoy or its clue without a warning,
  or now and then open another rack, as CAMEL and KOALA become CAM and ELK.
- The word list isn't a full dictionary, so a rare word may be refused.

## The rules, and how they're kept

### Proved

These hold for every rack and every way of hanging it.

- **Each hung bell gives exactly one letter to each word, in the same position.** No bell is on two
  hooks, and turning one only swaps its own two letters.
- **Both readings must be in the built-in list.** A row counts as solved only if they are, and a
  reading counts as a word exactly when it's listed.
- **Every valid pair is accepted,** whether or not the rack was cast from it.
- **A decoy makes no additional pair.** A rack has the bells of its own two words, at most one decoy
  and nothing else, and no row that has the decoy in it is ever solved. That holds whoever chose it.
- **A decoy that you choose is refused only if a solved row could hold it.** Otherwise it's the
  rack's decoy. Getting it from the form, through the link, to the rack is only tested.
- **Every rack can be solved.** Its own two words are listed, and the player's moves can ring them.
  Any two different listed words of one length can be cast, and no others.
- **A rack's list of pairs has every pair that solves it,** once each, and no others.
- **A hint puts at least one more bell right,** and undoes none that was right for the pair that it
  aims at. It aims at the nearest pair that you haven't found, if any is left. One hint for each hook
  solves any row, and a solved row is left alone.
- **While a pair is hidden, no hint ends on a pair that you've found,** either way round. Which bell
  it takes, and that it takes more only if no single one will do, are only tested.
- **Typing either word of any pair solves an empty rack,** from its first hook, with that word in the
  middle. On any row, if an allowed exchange would free a bell for your letter, or solve the rack,
  typing finds it.
- **Typing never changes a middle letter that's showing,** and never moves or turns a bell that the
  player or a hint placed.
- Finding a pair or taking a hint loses no find, lists none twice, and takes away no star. It changes
  no other day, and nothing that's saved under another rack's name.
- **No find or hint on a rack from a link changes a numbered rack's finds or star,** even if the two
  have the same bells.
- A random rack never has a numbered rack's two words, either way round, or the current rack's. Nor
  does it have those of a link that you've solved, with a decoy or without, while an unsolved rack is
  left to draw. Recognizing the unsolved ones is only tested.
- A solved rack's tune goes along the hooks three times: middle, edge, and both.
- **A day counts toward a streak exactly when its first pair was found on that date.** No later hint
  or find, on that day or another, changes that or its star, whatever the clock says by then.
  Reading the device's date, and keeping other racks' finds out of the calendar, are only tested.
- A day's hints are counted until its first pair, and it has a star exactly when there were none.
- The streak is the whole run of on-time days that ends today, or yesterday if today is unsolved. The
  best is the longest run that there is.
- A day's address is accepted exactly when it's a date from day 1 to today.
- **A day's bells and clue are worked out from its number alone,** and are the same 364 days later.
- **A shared result doesn't show which pairs you found.** Two players with the same number of pairs,
  of hints and of days in their run get the same first line. That it leaves out the clued words is
  only tested.

The proofs cover these rules, but not the page around them. That it uses them at the right time, and
shows, plays and saves what they answer, is only tested. So is its search for a decoy of its own: if
none passed the check, the rack would have none. The proofs take the word list as it is, and say
nothing about whether its words are real.

### Checked as it's built or run

- The build stops if a word list is out of order, repeats a word, or has one that isn't lower-case
  letters of its length. The proofs rest on that.
- The build stops unless there are 364 daily racks, each with two words and a clue.
- Hanging or turning a bell checks on every call that the bell and the hook exist, and typing that
  its hook is empty. Adding a decoy checks that the rack has none yet.

### Only tested

- That a decoy is found when one is wanted, and that the numbered racks have one from the 13th.
- That the page plays the score on the right bells, for each size of rack, with a decoy and without.
- The sound. Tests measure the synthesized samples, and test/speaker.py records what the built page
  sends to Chromium's speaker on one rack: the pitch, the side, two notes at once, no clipping, and
  that it comes back after being suspended. test/muting.py checks that turning it off, in this tab or
  another, silences every note and its echo within a quarter of a second, and that none comes back.
  Nothing judges the timbre.
- That finds and hints are noted and saved, the names that they're saved under, and which of two
  equally near pairs a hint leads to.
- Which exchanges are allowed beside bells that were placed by hand, and which bells a letter takes
  when several would do: the first on the mat, the clue's pair, and that the choice gives nothing
  away while a hook is empty.
- Links, that there are random racks of each size to draw, that the foundry passes over none but
  those that were solved, and the reason that it gives for refusing two words.
- That each of the 351 decoys that can be chosen comes back from its disguise, that its place varies,
  that links share their finds whoever chose it, and the reason that's given for refusing one. Three
  links are held to their bells and their order.
- The daily racks, all 364 of them: that their words are listed, that each has its weekday's size,
  decoy and pairs, that no clue is repeated or contains its words, and that none rings the words of
  another, of a numbered rack or of the foundry's. Nothing judges their wit.
- The wording of a shared result, that it has neither clued word in it, and the address below it.
- Time zones and midnight. test/device.py changes the zone and turns the date back under the built
  page, and refuses to copy.
- All that the page shows and does, including the count of hidden pairs, tapping, dragging, the keys
  and the layout. Random games on two racks are compared with a plain model after every move, and so
  is typing on racks whose bells share letters.
- That a dragged bell stays under the pointer through a scroll, a resize or a typed letter, and lands
  on the hook that's lit.
- That Enter and Space leave a typed word and its tune alone, for every pair of the numbered racks.
- That a second press takes no hint. test/presses.py tries each way of opening a rack, by mouse and
  by touch, with Hint moved under the pointer.
- High contrast. With forced colors on, light and dark, test/contrast.py measures the words and icons
  of the buttons and links, on, off and disabled, and that the next hook is drawn bolder. That's
  Chromium's emulation, and no real Windows theme has been tried.

## Decisions

- The list has about 14,700 words, with plurals and other forms, and was written for this page. To
  add one, put it in its alphabetical place in site/src/rules/lists/. Decoys are checked against the
  list as it is then, so a new word could change a daily rack's bells. A test fails if it does. It
  could also change the page's decoy in a link that's been sent, or close a link whose chosen decoy
  would now make a pair, and no test can know of those. If a word is ever added, the rule on decoys
  comes before keeping a link that's been sent.
- The page's own search for a decoy passes over some bells that you may choose: those whose only
  pairs would need a bell in two places. It stays that way so that links and days keep their decoys.
- Finds are saved under a rack's words. A link that has a numbered rack's words is saved apart from
  it, and whatever the two once shared belongs to the numbered rack.
- A pair is the same find whichever of its words is in the middle. So the foundry also passes over
  two words that you solved the other way round, on a friend's rack.
- The notes belong to the bell, and not to its letters. The middles make a pentatonic scale and each
  edge is a third higher, so the order of the bells gives the tune. Vowels are held longer, which
  gives each word its rhythm.
- Of several exchanges that are as good, typing makes one that moves the fewest bells. A bell stops
  counting as typed if another pushes it aside, or if it's dragged and dropped on its own hook.
- A tune goes on along the row while the sound is off, so its later notes are heard if it's put back
  on.
- A chosen hook is forgotten once any bell is hung, even by a hint.
- A press counts as on the same spot if it's within 20 pixels. Anywhere else, or by a key, Hint works
  at once. After a link in another page, every spot counts for that second. If the browser doesn't
  say that a link was followed, as from another app, the page knows of no first press.
- A held key makes its move once, except for Left, Right and Backspace, which repeat.
- A link disguises its words and its decoy, but doesn't keep them secret. Nor are the daily racks
  secret from someone who reads the page's code.
- If the date goes back, the days after it close, even one that's open. They still count toward the
  best streak, and are as they were when their dates come. If that makes today a day that was solved
  late, the streak is 0.
- Before day 1 there's no rack for today, so the page offers the numbered ones.
- The calendar opens at today's month, or at the open rack's if that's from before yesterday.

## The code

| In site/src | |
|-|-|
| rules/ | Words, bells, racks, decoys, hints, typing, progress and the diary of daily play, with no page in them. Start at row.stet and rack.stet |
| rules/lists/ | The word lists, and the daily racks with their clues |
| rules/proofs/ | Lemmas, and the proofs that every pair can be rung, and that hints and typing solve a rack |
| sound/ | The tuning, the score, the synthesis, and the speaker that plays it |
| game.stet, chime.stet, keyboard.stet, presses.stet | The state of the rack that's being played, and the keys and presses that play it |
| saved.stet, today.stet | What's kept in the browser, and today's date |
| views/, app.stet | What's drawn, and at which address |

The page uses Stet's look, icons, dialog and shortcuts, and the drag handling of extra/sortable. It
leaves out that package's `Sortable` list, because hooks are fixed places that may be empty, and a
bell changes places with another where a list would shift its rows along. It also leaves out toasts,
since each message belongs beside the thing that it's about. The calendar isn't an extra/data_table,
because its days are links with nothing to sort or filter. Tab goes through them, since
widgets/list_keys moves along only one axis.
