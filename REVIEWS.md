# Reviews

## 2027-01-09, at 42c66b7

Three bugs, all in trips. None was found in `--linger`, the time totals or reading the files.

**Tried:** the edges of `--linger`, `--speed` and the 20,000 shifts. Logs that were doubled, reversed,
empty, cut short, linked or piped, or had a BOM, CR LF, bad UTF-8 or an 80 MB line. Odd block ids, and
a full disk. 48,000 random visits on 1,200 random stories, some with the largest sizes: none panicked,
and `--linger` always matched the same log with its hides added. 80,000 simulated readers who only go
forward or regain their place, 44 of whom made a trip, all with a late regain as in bug 1. 100,000
blocks, a million scrolls in one visit, 200,000 trips and 300,000 visits each took under 2 s.

### Bugs, worst first
Each log is run as `scrollstory examples/story.json LOG`.

**1. Regaining a place counts as a trip, if an earlier shift had pushed the story down.**

    {"visit":"a","at":0,"type":"open","layout":"phone","height":800,"y":2900}
    {"visit":"a","at":20000,"type":"shift","block":"breach-photo","height":450}
    {"visit":"a","at":40000,"type":"shift","block":"ad","height":0}
    {"visit":"a","at":51000,"type":"scroll","y":2600}
    {"visit":"a","at":70000,"type":"hide"}

A photo loads, and the reader stays on that screen for 20 s. An ad then closes and carries it up by
300 px. Their only scroll is those 300 px, back to the very same screen.

- Right: "Nobody looked back." SPEC.md says that a shift never counts as scrolling back, and rule 1
  in NOTES.md says the same of regaining a place. README.md lets them do that "at any time". The ten
  seconds only limit a reader who first scrolls on, and this one didn't.
- Got: a trip from `that-night` to `breach-photo`, with 19.0s of looking back. There's none if the
  photo's line is left out, or if the scroll is at 50000. Resizes can take either shift's part.

**2. If the page grows during a trip, a reader "comes back" too soon, and one trip can count as two.**

    {"visit":"a","at":0,"type":"open","layout":"phone","height":800,"y":2900}
    {"visit":"a","at":20000,"type":"scroll","y":1000}
    {"visit":"a","at":22000,"type":"shift","block":"breach-photo","height":450}
    {"visit":"a","at":26000,"type":"scroll","y":2900}
    {"visit":"a","at":28000,"type":"scroll","y":1000}
    {"visit":"a","at":32000,"type":"scroll","y":3350}
    {"visit":"a","at":40000,"type":"hide"}

The photo loads while the reader is at the chart, and moves their place to 3350. They pause at 2900,
look at the chart again, and then return.

- Right: 1 trip of 12.0s, as the program says when the photo loads before they leave. By NOTES.md,
  coming back is pausing within a third of a screen of their place, and 2900 is 450 px short of it.
- Got: 2 trips, 2 came back, and 10.0s. Without the last two scrolls the reader never returns, but
  is still reported as having come back. A resize from `desktop` to `phone` in a trip does the same,
  even with the reader 890 px short.

**3. One pixel of a paragraph on an earlier screen turns its first reading into a trip.**

    {"visit":"a","at":0,"type":"open","layout":"phone","height":800,"y":1571}
    {"visit":"a","at":30000,"type":"scroll","y":5910}
    {"visit":"a","at":33000,"type":"scroll","y":2370}
    {"visit":"a","at":63000,"type":"hide"}

The reader reads a screen whose last row is the first of `levees`, peeks at the ending, and then
reads on from where they'd got to.

- Right: no trip, and 60 s of reading, as the program says with `"y":1570`. By NOTES.md, settling to
  read text that they hadn't stopped to read before isn't a trip, and nobody reads a paragraph of
  480 px from one row of it.
- Got: a trip from `costs` to `levees`, and all 30.0s of that first reading as looking back.

### For the owner to decide
The documents or the claims allow these. Each was seen, and could mislead an editor.

- **A block that the next one overlaps by 2 px is a backdrop, so its shifts move nothing.** Make the
  example's phone `ad` 322 high and close it. A reader who then scrolls up 322 px after their text
  makes a trip, and with 321 they don't. The same goes for a photo with a shorter caption beside it
  that isn't an aside. Later attention goes to the wrong blocks, with no warning.
- **A shrink anywhere on the page excuses a scroll up within 250 ms.** A reader goes from 1640 to the
  chart at 1100 for 6 s. If `ending`, 4,000 px below the screen, collapses 100 ms after that scroll,
  the trip is lost, though no browser would have scrolled for it.
- **A sliver that's alone on the screen gets all of the attention.** A reader in the comments, with the
  last row of `ending` still in view, gives it three minutes of reading.
- **Two late images side by side push each other down,** unless one is an aside. When both load at
  400 px, the text below them moves by 800.
- **One bad line can stop the whole report,** even if it names its visit: a last line that's cut
  short, or a repeated key or a byte that isn't UTF-8 in a field that's otherwise ignored.
- **These of README.md's limits give wrong trips.** `--linger` makes a trip of a last scroll up. A
  resize makes one in a tall last block. A real trip of 560 px is lost 3 s after a 300 px ad closes.
