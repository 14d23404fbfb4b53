# Notes

## Rules that must always hold
1. A layout shift or a resize never counts as the reader scrolling back, even if the browser scrolls
   to make up for it, and even between layouts with different asides and absent blocks. Nor does
   regaining a place after one, whatever the reader did or the page moved earlier. In particular, a
   reader makes no trip by either of these:
   - turning back within ten seconds of a shift, and no further than it carried the story
   - only scrolling back, however late, to a screen that they stayed on for a second before a shift
     or a resize carried it away
2. A hidden tab earns no attention, even with `--linger`. A visit that's cut off in one gains only
   hidden time, and still counts as cut off.
3. A block that was jumped over is never marked as read.
4. Every moment of a visit is counted once, and the attention shared among blocks never exceeds the
   visit's visible time. That includes what `--linger` adds to a visible tab.
5. One reader's events never change what's reported of another, however the log mixes them, and even
   if they're a flood of shifts.
6. Blocks that share no columns never hide each other, and giving all of a layout's blocks the same
   `left` and `width` changes nothing.
7. A block earns nothing while its layout lacks it.
8. No visit gains more than the `--linger` time, and one that ends with `hide` is judged the same with
   or without it.
9. If every layout pins a graphic, raising its words above 20 changes no block's attention, and no
   other block's outcome.

## Other rules
### Input
- Fractions of a pixel or a millisecond are rounded, and a negative scroll position counts as 0.
  Pixels go up to 100 million, times up to 10^13, and a block's words up to a million.
- An unknown field is refused in the story, and ignored in an event.
- A layout needs at least one block, and an entry for every block, even one that it lacks. A `left`
  may be negative, and a `width` is at least 1.
- Events are sorted before their times are rounded, and those at the very same time keep the log's
  order. An exact repeat of `open` is ignored.
- A visit is left out whole if it has a bad line, no `open`, two different ones, or an event before
  its `open`. A line that names no visit stops the run, since it may have hidden anyone's tab.
- Every shift counts toward the limit of 20,000, even a repeat, one that changes nothing or one of a
  block that the layout lacks. The message gives the line of the first that's too many.
- With `--visit`, other visits' damage isn't reported.

### Layouts
- The screen shows the page's whole width.
- A block is a backdrop even if the next one overlaps only its rows and none of its columns, or its
  shifts would push that neighbor down.
- The rule on backdrops, and the one that tops are in order, pass over asides and absent blocks.
- An aside has to be beside a block that its layout has. Shifting an absent block changes nothing.
- A pinned section has the blocks that begin above its `until` in the layout, and stretches with
  them. So a block with no height that's exactly at `until` comes after the section. Asides
  stretch no section, and a pinned aside takes its own along when it moves.
- A visit's layouts are all that it opens in or resizes to, however briefly, and even while hidden.

### Visits that are cut off
- With `--linger`, a visit that's cut off is judged just as if it had sent `hide` that long after its
  last event, which may be its `open`. That doesn't put off idleness, and may run past the latest time
  that a log can give.
- If several events share the very last time, the last of them in the log says whether it's cut off.
- The count is of the visits that are reported. So it has no damaged ones, and with `--visit`, no others.

### Who scrolled
- Scrolling within 250 ms of visible time before or after a shift or a resize is the browser's, up
  to the distance that the change could explain. So is any scrolling in a hidden tab. A block that a
  new layout lacks explains scrolling up by as far as it reached below that layout's end, and if it
  was at the top of the screen, scrolling down to where the story goes on.
- Only the reader's own scroll, or showing the tab again, ends or puts off idleness.

### Attention and pace
- A block's words in view go by the part of its area that's on the screen and uncovered.
- A pinned graphic counts as 20 words at most in judging pace too, whenever its layout pins it. That's
  so even before it sticks, and even if it's an aside. Its own words still set the time that it needs to
  be read, and are the ones reported.
- To be reading, a pause needs time for at least a quarter of the screen's words, and at most all of them.
- Scrolling between two reading pauses is reading too, if it stays within a screen of the first.

### Outcomes
- To count toward reading a block, a tenth of it has to have its middle row on the screen for half a
  second at a time, at a reading pace. Shorter glimpses, as in repeated jumps, only add up to skimming.
- A block with no height, such as an image that never loaded, counts as jumped or unreached, and not
  as absent.

### Reports
- The text rounds each figure by itself, so only the JSON's add up exactly.
- In JSON, each block that some layout lacks has an `absent` count. In the text, a block's time per
  visit, percentages and bar are of the visits that had it, and a line such as
  `rail: absent from 1 of 2 visits` follows the table.
- With `--linger`, the text's second line is one such as `cut off: 1 of 2 visits`.
- In the timeline, a screen whose blocks stay the same for a second has a line of its own. Quicker ones
  share a line, which lists all that went by. Under half a second of those is added to the line before,
  unlisted, if that has the same activity.

### Trips
- A trip is measured from the furthest pause, so correcting an overshoot isn't one. A pause with no
  block on the screen doesn't count. Moving about within one stop isn't a trip, though that can be
  up to half a screen back. A pause's position is where the screen stayed longest in it,
  counting through hidden spells and events that left it as it was.
- A trip includes the scrolling there and back. It ends when the reader pauses within a third of a
  screen of their place or beyond it, which counts as coming back, or when they settle to read text
  that they hadn't stopped to read before. The first graphic that they reach counts even among such
  text.
- A pause in a trip doesn't make text read before.
- A block is half in view if half of its area is on the screen and uncovered, or half a screen of it if
  it's taller than one.
- A pinned graphic that was half in view on the screen that the reader left plays no part in whether
  they're reading new text. It isn't a graphic that they reach, and its words count neither against
  the new text nor toward the time that reading it takes. So a short pause on an overshot card can be
  no trip, and still be skimming. If there is a trip, the graphic can be its target as any other can.
- A trip's target is the earlier graphic, at least half in view, of its longest pause with one. If
  there's none, it's the largest block of its longest pause. Both go by uncovered area on the screen.
- An aside that was half in view on the screen that the reader left is the target only if the trip's
  pauses show nothing else. Nor is it a graphic that they reach among new text.
- An origin has to be at least half in view. If no paragraph was, it's the last that was at a pause,
  and failing that, `(none)`, which in JSON is a sender with no `paragraph`. It's never an aside.
  Here and for a target, that goes by the layout of the pause where the block was in view.
- Time spent looking back earns attention, and can make a block read.

### Regaining a place
- The reader has to have scrolled back, and the story has to be behind where they last put it. So
  chasing text that a shift carried away isn't a trip, in any number of scrolls and pauses, unless
  they first scrolled on, left the screen still for a second and missed the ten seconds for turning
  back. Only scrolling beyond that text counts as going back, or as going on. If a block on the
  screen shrank, their text is whatever moved up furthest, so a real trip has to be that much longer.
- A reader may scroll back up to any screen that they've stayed on for a second of visible time, even
  one that a shift left them on, until they scroll on or beyond it and stay somewhere else. A shift or a
  resize doesn't end a stay if it leaves the top row or the start of a block where it was, or the
  browser puts that back within 250 ms.
- If the reader had gone back by a third of a screen to the screen that they regain, that can first be
  found to be a trip once they've regained it. It's put down to their going back (rule 1).
- A reader is back at a screen once its top row, or the start of a block on it, is no lower than it was.
- A reader's text can be an aside, or either of two blocks that are side by side. Once a pinned
  aside's start has gone by, it only holds their place if no text is going by beside it. If a new
  layout lacks their text, their place is the start of the next block that isn't an aside, or else
  the story's end.
- A place in the last block is the same part of the way through it after a shift or a resize. So is one
  in what's left of a pinned section below it. Any further down keeps its distance from those. If
  that block no longer ends the story, a place below it counts as its last row.
- If a resize puts a stuck map far above the text that it was beside, scrolling up to it is a trip,
  unless the map was all that the reader could see.
- Each shift or resize has its own ten seconds, and the distances of those that are in time add up.
  Whatever the browser made up for is taken off, and each pixel excuses scrolling back only once, in
  any number of scrolls.
- What a later shift pushes back down is taken off too, so an animated ad doesn't add up. But the
  reader always gets the whole of any one shift.
- Once a reader has turned back in time for a part of the distance, the rest lasts until they've
  scrolled on to the point where they turned.
- A shift that brings the reader's place back onto the screen can end a trip, as coming back. If they
  then scroll after the text that it carried away, that isn't a second trip. The first still
  counts, even if the shift came at once, and is put down to their first scroll and not to turning
  back (rule 1).
