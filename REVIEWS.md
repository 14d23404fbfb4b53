# Reviews

## 2027-01-09, at 42c66b7

Three bugs, all in trips. None was found in `--linger`, the time totals or reading the files.

**Tried:** the edges of `--linger`, `--speed` and the 20,000 shifts. Logs that were doubled, reversed,
empty, cut short, linked or piped, or had a BOM, CR LF, bad UTF-8 or an 80 MB line. Odd block ids, and
a full disk. 48,000 random visits on 1,200 random stories, some with the largest sizes: none panicked,
and `--linger` always matched the same log with its hides added. 80,000 simulated readers who only go
forward or regain their place, 44 of whom made a trip, all with a late regain as in bug 1. 100,000
blocks, a million scrolls in one visit, 200,000 trips and 300,000 visits each took under 2 s.

### Bugs, worst first
Each log is run as `scrollstory examples/story.json LOG`.

**1. Regaining a place counts as a trip, if an earlier shift had pushed the story down.**

    {"visit":"a","at":0,"type":"open","layout":"phone","height":800,"y":2900}
    {"visit":"a","at":20000,"type":"shift","block":"breach-photo","height":450}
    {"visit":"a","at":40000,"type":"shift","block":"ad","height":0}
    {"visit":"a","at":51000,"type":"scroll","y":2600}
    {"visit":"a","at":70000,"type":"hide"}

A photo loads, and the reader stays on that screen for 20 s. An ad then closes and carries it up by
300 px. Their only scroll is those 300 px, back to the very same screen.

- Right: "Nobody looked back." SPEC.md says that a shift never counts as scrolling back, and rule 1
  in NOTES.md says the same of regaining a place. README.md lets them do that "at any time". The ten
  seconds only limit a reader who first scrolls on, and this one didn't.
- Got: a trip from `that-night` to `breach-photo`, with 19.0s of looking back. There's none if the
  photo's line is left out, or if the scroll is at 50000. Resizes can take either shift's part.

**2. If the page grows during a trip, a reader "comes back" too soon, and one trip can count as two.**

    {"visit":"a","at":0,"type":"open","layout":"phone","height":800,"y":2900}
    {"visit":"a","at":20000,"type":"scroll","y":1000}
    {"visit":"a","at":22000,"type":"shift","block":"breach-photo","height":450}
    {"visit":"a","at":26000,"type":"scroll","y":2900}
    {"visit":"a","at":28000,"type":"scroll","y":1000}
    {"visit":"a","at":32000,"type":"scroll","y":3350}
    {"visit":"a","at":40000,"type":"hide"}

The photo loads while the reader is at the chart, and moves their place to 3350. They pause at 2900,
look at the chart again, and then return.

- Right: 1 trip of 12.0s, as the program says when the photo loads before they leave. By NOTES.md,
  coming back is pausing within a third of a screen of their place, and 2900 is 450 px short of it.
- Got: 2 trips, 2 came back, and 10.0s. Without the last two scrolls the reader never returns, but
  is still reported as having come back. A resize from `desktop` to `phone` in a trip does the same,
  even with the reader 890 px short.

**3. One pixel of a paragraph on an earlier screen turns its first reading into a trip.**

    {"visit":"a","at":0,"type":"open","layout":"phone","height":800,"y":1571}
    {"visit":"a","at":30000,"type":"scroll","y":5910}
    {"visit":"a","at":33000,"type":"scroll","y":2370}
    {"visit":"a","at":63000,"type":"hide"}

The reader reads a screen whose last row is the first of `levees`, peeks at the ending, and then
reads on from where they'd got to.

- Right: no trip, and 60 s of reading, as the program says with `"y":1570`. By NOTES.md, settling to
  read text that they hadn't stopped to read before isn't a trip, and nobody reads a paragraph of
  480 px from one row of it.
- Got: a trip from `costs` to `levees`, and all 30.0s of that first reading as looking back.

### For the owner to decide
The documents or the claims allow these. Each was seen, and could mislead an editor.

- **A block that the next one overlaps by 2 px is a backdrop, so its shifts move nothing.** Make the
  example's phone `ad` 322 high and close it. A reader who then scrolls up 322 px after their text
  makes a trip, and with 321 they don't. The same goes for a photo with a shorter caption beside it
  that isn't an aside. Later attention goes to the wrong blocks, with no warning.
- **A shrink anywhere on the page excuses a scroll up within 250 ms.** A reader goes from 1640 to the
  chart at 1100 for 6 s. If `ending`, 4,000 px below the screen, collapses 100 ms after that scroll,
  the trip is lost, though no browser would have scrolled for it.
- **A sliver that's alone on the screen gets all of the attention.** A reader in the comments, with the
  last row of `ending` still in view, gives it three minutes of reading.
- **Two late images side by side push each other down,** unless one is an aside. When both load at
  400 px, the text below them moves by 800.
- **One bad line can stop the whole report,** even if it names its visit: a last line that's cut
  short, or a repeated key or a byte that isn't UTF-8 in a field that's otherwise ignored.
- **These of README.md's limits give wrong trips.** `--linger` makes a trip of a last scroll up. A
  resize makes one in a tall last block. A real trip of 560 px is lost 3 s after a 300 px ad closes.

## 2027-01-09, second review, at 8239d5f

Four more bugs, two in trips and two in pace. None needs a shift or a resize. The code is the same as
in the review above, so its three bugs still stand.

**Tried:** what that review didn't, which is pace, pinned sections, a trip's origin and target,
scrolls in hidden tabs, short screens and idleness under an animated ad. Also ways to write `--idle`,
a story that's piped or cut short, and wide ids in the tables, where nothing was wrong. 2,500 simulated
readers, over half with real trips, were run again with an event added that shouldn't matter. A
repeated scroll, a resize to the same size or a shift far below never changed their activities, trips
or outcomes. A shift above the story that the browser made up for changed those of 6, which I didn't
follow up. I didn't check README.md's part on proofs, as the issue said to skip it.

### Bugs, worst first
Each log is run as `scrollstory examples/story.json LOG`, except where it says otherwise.

**4. After a small overshoot, a trip is put down to the wrong paragraph.**

    {"visit":"a","at":0,"type":"open","layout":"phone","height":800,"y":4900}
    {"visit":"a","at":20000,"type":"scroll","y":5650}
    {"visit":"a","at":21200,"type":"scroll","y":5400}
    {"visit":"a","at":51000,"type":"scroll","y":1000}
    {"visit":"a","at":57000,"type":"scroll","y":5400}
    {"visit":"a","at":70000,"type":"hide"}

The reader swipes 250 px too far, and corrects that after 1.2 s. They read `compared` in the middle of
the screen for 30 s, and then go back to the chart.

- Right: `compared` sent them back, as the program says if they correct at 20900. README.md names the
  paragraph "nearest the middle of the screen that they left". NOTES.md says that an origin has to be
  half in view, and only 170 of the 360 rows of `costs` are.
- Got: `costs` sent them back to `rain-chart`, and `compared` isn't listed.

**5. Reading a card over a wordy pinned graphic counts as skimming.** Give the example's `flood-map`
`"words": 150`.

    {"visit":"a","at":0,"type":"open","layout":"phone","height":800,"y":3240}
    {"visit":"a","at":30000,"type":"scroll","y":3750}
    {"visit":"a","at":42000,"type":"scroll","y":4450}
    {"visit":"a","at":54000,"type":"hide"}

The reader studies the map alone for 30 s, and then gives each card 12 s. The map stays pinned.

- Right: 54 s of reading. By README.md, reading is stopping long enough for "what the reader then
  scrolls past". At 42000 that's only `map-monday`, whose 30 words need 3 s. The quarter of the screen's
  words that NOTES.md asks for needs under 4 s.
- Got: the 12.0s on `map-monday`, at 150 words a minute, is skimming. So it is on `desktop`, where the
  map is an aside. Unpinned words that stay on the screen do it too: in the example as it is, 3.5 s at
  1100 and then a scroll to 1640, past only the chart's 20 words, is skimming.

**6. A real trip is lost if the page got to the reader's place while its tab was hidden.**

    {"visit":"a","at":0,"type":"open","layout":"phone","height":800,"hidden":true}
    {"visit":"a","at":500,"type":"scroll","y":5590}
    {"visit":"a","at":5000,"type":"show"}
    {"visit":"a","at":35000,"type":"scroll","y":1000}
    {"visit":"a","at":41000,"type":"scroll","y":5590}
    {"visit":"a","at":60000,"type":"hide"}

A background tab is restored to where it was, or opens at an anchor. The reader reads there for 30 s,
goes back nearly six screens to the chart for 6 s, and returns.

- Right: one trip from `compared` to `rain-chart`, by README.md's rule for looking back. Its limits
  only let short trips be missed. The program finds this one if the `open` has `"y":5590`, or if the
  reader first scrolls down by one pixel. NOTES.md measures from where the reader "last put" the story,
  but that's to excuse chasing a shift, and there's none here.
- Got: "Nobody looked back.", with the 6.0s as skimming.

**7. A glance counts as reading if the reader then flicks past everything and never pauses on a block.**

    {"visit":"a","at":0,"type":"open","layout":"phone","height":800}
    {"visit":"a","at":3000,"type":"scroll","y":7500}
    {"visit":"a","at":63000,"type":"hide"}

The reader gives the first screen 3 s, and jumps to the comments.

- Right: 3 s of skimming, as the program says if they jump to the ending at 5900. They scroll past all
  108 of that screen's words, which need nearly 11 s, and README.md says that anything faster is skimming.
- Got: 3.0s of reading and no skimming, at over 2,000 words a minute. It's the same if they jump to 5900
  and leave within a second, so readers who bounce add to the reading time.

### For the owner to decide
The documents allow these. Each was seen, and could mislead an editor.

- **A pinned graphic takes its whole share again at every card.** In bug 5's log the map gets 19 of the
  24 s spent on the cards. So both are marked skimmed, and would be even with that bug mended.
- **Overshooting a card is a trip to the graphic behind it.** A phone reader pauses for 1.5 s at 4450,
  and goes back to 3750 to read `map-monday` for the first time. That's looking back to `flood-map`,
  which never left the screen. The same reader on `desktop` makes no trip, since the map is an aside.
- **A paragraph can send readers "back" to a block below it.** A reader pauses at 0, then on the map
  alone at 3240, and goes back to the chart at 1100. The report says that `lede` sent them to `rain-chart`.
- **A pinned graphic goes unread on a shorter screen.** At a height of 600, a reader who spends 100 s on
  the 800 px map and its cards, and then swipes on to `compared`, has only skimmed the map.
- **An animated ad can make a slow reader idle.** If `ad` changes by 50 px five times a second above the
  screen, scrolls of 10 px a second are all taken for the browser's. Of 400 s of such reading, 220 s are idle.
