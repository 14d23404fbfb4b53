# Notes

## Open questions about the spec
- How long does the rest of a shift's distance last, once a reader has turned back in time for a
  part of it? The ticket gives no end. We keep it until they've scrolled on to the point where they
  turned, or one nudge back would hide a real trip many screens later.
- How far has the story been carried, if a later shift pushed it back down? We take that off, or an
  animated ad would hide trips of any length. But the reader still gets the whole of any one shift.
- A reader really goes back, a shift at once brings their place onto the screen again, and they
  scroll after their text. Is that a trip? We say yes, as before, and put it down to the first
  scroll and not to turning back (rule 7). Without the second scroll, none would have been reported.
- If a hidden tab scrolls down in the middle of a trip, and the reader scrolls up again, one trip can
  count as two. Should that be mended in visits with no shift or resize? They had to stay as they
  were, so it's only mended after a visit's first shift or resize.

## Rules that must always hold
1. A layout shift never counts as the reader scrolling back, even if the browser scrolls to make up
   for it.
2. A hidden tab earns no attention.
3. A block that was jumped over is never marked as read.
4. The attention shared among blocks never exceeds the visit's visible time.
5. Every moment of a visit is counted once.
6. One reader's events never change another reader's visit, however the log mixes them.
7. A reader who turns back within ten seconds of a shift, and no further than it carried the story,
   makes no trip by that, whatever they did earlier in the visit.
8. One reader's flood of shifts never changes what's reported of another reader.

## Other rules
### Input
- Fractions of a pixel or a millisecond are rounded, and a negative scroll position counts as 0.
  Pixels go up to 100 million, times up to 10^13, and a block's words up to a million.
- An unknown field is refused in the story, and ignored in an event.
- Events are sorted before their times are rounded, and those at the very same time keep the log's
  order. An exact repeat of `open` is ignored.
- A visit is left out whole if it has a bad line, no `open`, two different ones, or an event before
  its `open`. A line that names no visit stops the run, since it may have hidden anyone's tab.
- Every shift counts toward the limit of 20,000, even a repeat or one that changes nothing. The
  message gives the line of the first that's too many.
- With `--visit`, other visits' damage isn't reported.
- A block that the next one overlaps in its layout is a backdrop, and its shifts move nothing.
- A pinned section has the blocks that begin above its `until` in the layout, and stretches with
  them. So a block with no height that's exactly at `until` comes after the section.

### Who scrolled
- Scrolling within 250 ms of visible time before or after a shift or a resize is the browser's, up
  to the distance that the change could explain. So is any scrolling in a hidden tab.
- Only the reader's own scroll, or showing the tab again, ends or puts off idleness.

### Pace
- A stop lasts until the reader has scrolled a quarter of a screen, and is a pause if it earns a
  second of attention. To be reading, a pause needs time for at least a quarter of the screen's
  words, and at most all of them.
- Scrolling between two reading pauses is reading too, if it stays within a screen of the first.
- To count toward reading a block, each tenth of it has to stay on the screen for half a second at a
  time, at a reading pace. Shorter glimpses, as in repeated jumps, only add up to skimming it.
- A graphic can be read while a card covers most of it, once its uncovered part has earned the time.
- A block with no height, such as an image that never loaded, counts as jumped or unreached.

### Timeline
- A screen whose blocks stay the same for a second has a line of its own. Quicker ones share a line,
  which lists all that went by. Under half a second of those is added to the line before, unlisted,
  if that has the same activity.

### Trips
- A trip is measured from the furthest pause, so correcting an overshoot isn't one. A pause with no
  block on the screen doesn't count. Moving about within one stop isn't a trip, though that can be
  up to half a screen back. A pause's position is where the screen stayed longest in it,
  counting through hidden spells and events that left it as it was.
- The reader has to have scrolled back, and the story has to be behind where they last put it. So
  chasing text that a shift carried away isn't a trip, in any number of scrolls and pauses, unless
  they first scrolled on, left the screen still for a second and missed the ten seconds for turning
  back. Only scrolling beyond that text counts as going back, or as going on. If a block on the
  screen shrank, their text is whatever moved up furthest, so a real trip has to be that much longer.
- Each shift or resize has its own ten seconds, and the distances of those that are in time add up.
  Whatever the browser made up for is taken off, and each pixel excuses scrolling back only once.
- A trip includes the scrolling there and back. It ends when the reader pauses within a third of a
  screen of their place or beyond it, which counts as coming back, or when they settle to read text
  that they hadn't stopped to read before. The first graphic that they reach counts even among such
  text.
- A shift that brings the reader's place back onto the screen can end a trip, as coming back. If they
  then scroll after the text that it carried away, that isn't a second trip.
- A trip's target is the earlier graphic, at least half in view, of its longest pause with one. If
  there's none, it's the largest block of its longest pause.
- An origin has to be at least half in view. If no paragraph was, it's the last that was at a pause,
  and failing that, `(none)`, which in JSON is a sender with no `paragraph`.
- Time spent looking back earns attention, and can make a block read.
