# Two Words From Every Chime

This is a word puzzle that's played on bronze bells, in a web page. Some ancient Chinese bells sound
one note when they're struck in the middle, and another at the edge. These bear a letter for each
note, and you hang them so that the row spells two words at once. A solved rack plays one word, then
the other, and then both together, in sound that the page synthesizes.

## Solve your first rack

The page is written in Stet, and needs Node 22.15 or later to build. Start it from this folder:

    stet run --watch

Open http://127.0.0.1:8080/?rack=1. The clue is "Two pets", and three bells lie on the mat.

1. Tap the bell with C and D, then the one with A and O, and then the one with G and T. Each hangs on
   the next hook. The middles now read CAG, and the edges read DOT.
2. Tap the last bell again, which swaps its letters. The page says "CAT and DOG ring true." and plays
   their tune.

You can also drag a bell to another hook or back to the mat, or just type CAT on the empty rack. If
you're stuck, press **Hint**. **Next rack** leads on, **Racks** lists the numbered puzzles, **Daily**
has one for each day, and the **Foundry** casts new ones.

## What is proved, and what is only tested

`stet prove` proves that these hold for every rack and every way of hanging it.

- **Each hung bell gives exactly one letter to each word, in the same position.** No bell is on two
  hooks, and turning one only swaps its own two letters.
- **Both readings must be in the built-in list.** A row counts as solved only if they are, and a
  reading counts as a word exactly when it's listed.
- **Every valid pair is accepted,** whether or not the rack was cast from it.
- **A decoy makes no additional pair.** A rack has the bells of its own two words, at most one bell
  that doesn't belong, and nothing else. No row that has that decoy in it is ever solved, whoever
  chose it.
- **Every rack can be solved.** Its own two words are listed, and the player's moves can ring them.

It also proves each of the finer rules below that begins with **Proved**. The proofs take the word
list as it is, and say nothing about whether its words are real. They rest on the list's form, so the
build stops if a list is out of order, repeats a word, or has one that isn't lower-case letters of
its length. Hanging or turning a bell checks on every call that the bell and the hook exist, typing
checks that its hook is empty, and adding a decoy checks that the rack has none yet.

**The rest is only tested.** That includes the page around the proved rules: that it uses them at
the right time, and shows, plays and saves what they answer.

- `stet test` taps, drags and types on the page, and checks its layout, partly in Chromium. It
  compares random games on two racks with a plain model after every move, and has plain models of
  typing and hints too. It tries all 364 daily racks and all 351 decoys that can be chosen, holds
  every day and three links to their bells in order, and measures the synthesized samples.
- `stet test --scripts` also tries the built page in Chromium, which takes Python 3.10 or later.

| In test/ | What it does |
|-|-|
| speaker.py | It records one rack, and checks the pitch, the side, two notes at once, that nothing clips, and that the sound comes back after being suspended. |
| muting.py | It turns the sound off, in this tab and another, and listens for what's left. |
| device.py | It changes the time zone, turns the date back, and refuses to copy. |
| presses.py | It presses twice on each way of opening a rack, by mouse and by touch, with Hint moved under the pointer. |
| contrast.py | With forced colors on, light and dark, it measures the words and icons of the buttons and links, on, off and disabled, and checks that the next hook is drawn bolder. |

Nothing judges the bells' timbre, or the clues' wit.

## The finer rules

### Racks and moves

- There are 24 numbered racks with clues, of three to six letters. From the 13th, each has a decoy.
- A clue points to one pair, but some racks hide others, and the page says how many are left. A pair
  is the same find whichever of its words is in the middle.
- **Proved:** A rack's list of pairs has every pair that solves it, once each, and no others.
- An empty hook can be chosen for the next bell. The choice is forgotten once any bell is hung, even
  by a hint.
- A dragged bell stays under the pointer through a scroll, a resize or a typed letter, and lands on
  the hook that's lit.

### Typing

- A letter hangs the first bell on the mat that bears it, the arrows move and turn the bell that has
  the focus, and Backspace takes one down. A held key makes its move once, except for Left, Right and
  Backspace, which repeat.
- If no bell on the mat bears the letter, bells that you've typed are exchanged to free one, and if
  that can't be done the key does nothing. On the last empty hook, they're exchanged to solve the
  rack if they can: as the clue's pair, or else with the edge word that's first in the alphabet.
  Until then, the choice of bells gives nothing away.
- Of several exchanges that are as good, typing makes one that moves the fewest bells. An exchange
  costs no star.
- **Proved:** Typing never changes a middle letter that's showing, and never moves or turns a bell
  that you or a hint placed.
- A typed bell counts as placed once you or a hint move it or turn it, even if it's only pushed aside
  by another, or dragged and dropped on its own hook.
- **Proved:** Typing either word of any pair solves an empty rack, from its first hook, with that
  word in the middle. On any row, if an allowed exchange would free a bell for your letter, or solve
  the rack, typing finds it. Which exchanges are allowed beside placed bells is only tested.
- While the focus is where a typed letter put it, Enter and Space do nothing. Once you Tab to a bell
  or click it, they hang it or turn it.

### Hints and stars

- A rack gets a star if its first pair was found without a hint.
- **Proved:** A hint aims at the nearest pair that you haven't found, if any is left. It puts at
  least one more bell right, and undoes none that was right for that pair. One hint for each hook
  solves any row, and a solved row takes no hint and is left alone.
- **Proved:** While a pair is hidden, no hint ends on a pair that you've found, either way round.
- So a hint puts one bell right, and passes over any that would finish such a pair. If every bell
  would, it puts more right, until the row isn't one that you've found, and that's still one hint.
  Which bells it takes, and which of two equally near pairs it leads to, are only tested.
- A second press within a second, and within 20 pixels of the one that opened the rack, takes no hint
  and costs no star. Anywhere else, or by a key, Hint works at once. After a link in another page,
  every spot counts as the same for that second.

### The foundry and its links

- The foundry casts a rack at random, or from your own two words, with a link to send to a friend.
- **Proved:** Any two different listed words of one length can be cast, and no others.
- **Proved:** A random rack never has a numbered rack's two words, either way round, or the current
  rack's. Nor does it have those of a link that you've solved, either way round, with a decoy or
  without, while an unsolved rack of that size is left to draw. Recognizing the unsolved ones, and
  that there are racks of each size to draw, are only tested.
- A link opens the same bells in the same order for everyone. It carries its words in disguise, and
  any decoy that you chose. If that decoy isn't two letters, or is one that the form would refuse,
  the link doesn't lead to a rack.

### Decoys

- Ticking **Slip in a decoy** on a rack for a friend shows **Decoy letters (optional)**. Type two
  letters from A to Z, or one letter twice, and the decoy is the bell that bears them. Capitals,
  spaces and the order make no difference. Anything else gets a complaint and no link, once the words
  are right. Unticking the box leaves the decoy out, and keeps your letters for when it's ticked
  again.
- **Proved:** A decoy that you choose is refused only if a solved row could hold it, and otherwise
  it's the rack's decoy. Getting it from the form, through the link, to the rack is only tested, and
  so is that its place among the bells varies.
- A refused decoy gets no link, and the page never puts one of its own in its place. If it would make
  another pair, the form names that pair: with B and M, BREAD and HONEY would also ring BREAD and
  MONEY. One listed word twice counts too, so CAT and COT refuse UU, which would ring CUT and CUT.
  Nor can a decoy have the same two letters as a real bell, since it could hang in that bell's place.
  Short words refuse many decoys: CAT and DOG refuse 200 of the 351.
- If you leave the letters blank, the page chooses the decoy, as it does for **Cast another**. That
  it finds one is only tested, and if none passed the check, the rack would have none. It passes over
  some bells that you may choose: those whose only pairs would need a bell in two places. The decoys
  of links and days depend on that.

### The daily rack

- Day 1 is Monday 4 January 2027. Before then, the page offers only the numbered racks. Once all 24
  of those are solved, it opens at today's rack.
- **Proved:** A day's bells and clue are worked out from its number alone, and are the same 364 days
  later, while the numbers go on.
- The build stops unless there are 364 racks, each with two words and a clue. Their words are listed,
  no clue is repeated or contains its words, and no rack rings the words of another, of a numbered
  rack or of the foundry's.
- Monday and Tuesday have four letters, Wednesday and Thursday five, and Friday and Saturday six.
  Tuesday, Thursday and Saturday have a decoy. Sunday is a hunt, with four or five letters, a decoy,
  and at least three pairs. A day is played just as a numbered rack is.
- **Daily** opens a calendar with your streak, your best streak and today's rack. Each day up to
  today shows whether it was solved on time, late or not at all, its star, and how many of its pairs
  you've found. The calendar opens at today's month, or at the open rack's if that's from before
  yesterday.
- **Proved:** A day's address, such as `/?day=2027-03-01`, is accepted exactly when it's a date from
  day 1 to today.
- A day that isn't accepted shows no bells or clue.
- Today is the date in the device's own time zone. At midnight the open rack stays as it is, and the
  calendar and the streak move on.
- If the date goes back, the days after it close, even one that's open. Nothing that's saved is lost:
  they still count toward the best streak, and are as they were when their dates come. If that makes
  today a day that was solved late, the streak is 0.

### Streaks and sharing

- **Proved:** A solved day is on time exactly when its first pair was found on that date, with hints
  or without, and is otherwise late. Its hints are counted until that pair, and it has a star exactly
  when there were none. No later hint or find, on that day or another, changes its star or whether
  it's on time, whatever the clock says by then. Reading the device's date, and keeping other racks'
  finds out of the calendar, are only tested.
- **Proved:** Your streak is the whole run of on-time days that ends today, or yesterday if today is
  unsolved. Your best is the longest run that there is.
- Once a day has a find, **Share** copies its result and its address, or shows them if copying is
  refused. The result gives the day's count of hints, and the streak that ends on that day. A late
  day has "played late" in place of the streak.

      Two Words From Every Chime 63: 2/5 pairs, 1 hint, streak 4

- **Proved:** A result doesn't show which pairs you found. Two players with the same number of pairs,
  of hints and of days in their run get the same first line. That it leaves out the clued words is
  only tested.

### What's saved

- The pairs that you've found, your hints and the sound setting are kept in the browser.
- Each date keeps its own finds and hints, apart from other dates, numbered racks and links. Other
  racks are saved under a name that's made from their words. So links with the same middle word, the
  same edge word and a decoy share their finds and hints, whoever chose the decoy.
- **Proved:** Finding a pair or taking a hint loses no find, lists none twice, and takes away no
  star. It changes no other day, and nothing that's saved under another rack's name.
- **Proved:** No find or hint on a rack from a link changes a numbered rack's finds or star, even if
  the two have the same bells.
- Whatever an earlier version of the page saved for both of those belongs to the numbered rack.

### Sound

- The notes belong to the bell, and not to its letters. The middles make a pentatonic scale and each
  edge is a third higher, so the order of the bells gives the tune. Vowels are held longer, which
  gives each word its rhythm.
- **Proved:** A solved rack's tune goes along the hooks three times: middle, edge, and both. That the
  page plays it on the right bells is only tested.
- Turning the sound off, in any tab, silences every note and its echo within a quarter of a second,
  and none comes back. A tune still goes on along the row, so its later notes are heard if the sound
  is put back on.

## Limits

- Stet's pages are experimental, and this one has only been tried in Chromium. High contrast has been
  tried in Chromium's emulation, and in no real Windows theme.
- The page trusts the device's clock. Whoever changes it can open a day early, or solve an old one on
  time.
- A half-hung row isn't saved, so it's lost on a reload or a change of rack, and when its day closes
  because the date has gone back. What you write for a friend stays in the foundry only until the
  page is reloaded.
- A browser that's killed may lose its last minute of finds.
- A link that comes with no referrer, as from another app, can't be guarded from a second press. The
  page knows of no first press, so a second one that lands on Hint takes a hint.
- A link has no check letter. One that's cut short may lose its decoy or its clue without a warning,
  or now and then open another rack, as CAMEL and KOALA become CAM and ELK.
- A link's disguise doesn't keep its words or its decoy secret. Nor are the daily racks secret from
  someone who reads the page's code.
- The word list has about 14,700 words, with plurals and other forms, and was written for this page.
  It isn't a full dictionary, so a rare word may be refused.

## The code

`stet release` writes the site to site/dist, to be served at the top of a site.

| In site/src | |
|-|-|
| rules/ | Words, bells, racks, decoys, hints, typing, progress and the diary of daily play, with no page in them. Start at row.stet and rack.stet |
| rules/lists/ | The word lists, and the daily racks with their clues |
| rules/proofs/ | Lemmas, and the proofs that every pair can be rung, and that hints and typing solve a rack |
| sound/ | The tuning, the score, the synthesis, and the speaker that plays it |
| game.stet, chime.stet, keyboard.stet, presses.stet | The state of the rack that's being played, and the keys and presses that play it |
| saved.stet, today.stet | What's kept in the browser, and today's date |
| links.stet | The address of every rack |
| views/, app.stet | What's drawn, and at which address |

A link or a button that opens a rack has to be one of the two in views/openers.stet, which guard
against a second press. The page's tests share helpers.tests, and the scripts share test/support/.

To add a word, put it in its alphabetical place in rules/lists/. Decoys are checked against the list
as it is then, so a new word could change a daily rack's bells, and a test fails if it does. It could
also change the page's decoy in a link that's been sent, or close a link whose chosen decoy would now
make a pair, and no test can know of those. The rule on decoys comes before keeping such a link.

The page uses Stet's look, icons, dialog and shortcuts, and the drag handling of extra/sortable. It
leaves out that package's `Sortable` list, because hooks are fixed places that may be empty, and a
bell changes places with another where a list would shift its rows along. It also leaves out toasts,
since each message belongs beside the thing that it's about. The calendar isn't an extra/data_table,
because its days are links with nothing to sort or filter. Tab goes through them, since
widgets/list_keys moves along only one axis.
