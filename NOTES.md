# Notes

## Open questions about the spec
- SPEC.md gives no input format and no line between reading and skimming. Both are our own, and
  the thresholds haven't been compared with real readers.

## Rules that must always hold
1. A layout shift never counts as the reader scrolling back, even if the browser scrolls to make up
   for it.
2. A hidden tab earns no attention.
3. A block that was jumped over is never marked as read.
4. The attention shared among blocks never exceeds the visit's visible time.
5. Every moment of a visit is counted once.
6. One reader's events never change another reader's visit, however the log mixes them.
