# Reviews

## 2027-01-08, of fa90d62

### What was tried

- **The rules:** 60,000 random plays, most from lineups set up at random, with the end of each hold,
  the choice of pass, the ball's arrival and the play-by-play checked again. Nothing panicked, and
  no proved rule that was checked broke.
- **The page, in real Chromium,** by mouse, keys and emulated touch: double clicks, drags that leave
  the field or are interrupted, odd names and typed places, the largest link, links pasted during other
  work, Back, and replacing a play or a lineup and getting it back.
- **Saving:** two live tabs, storage that's full, blocked or cut short, and a killed browser.

### Bugs

1. **A tab isn't told that its situation was deleted.**
   - Input: open the page in two tabs. In the first, press "Copy this situation". In the second, open
     "My situation 1". In the first, press "Delete" and "Delete it".
   - Right answer: the second says “My situation 1” was deleted in another tab. README.md has "A tab
     that had it open says so".
   - What it did: the second changed to "Warm-up" with no message, 20 times of 20 under `stet run`, and
     10 of 10 on the built site. A copy of "Warm-up" looks just like it, so someone who comes back to
     that tab can go on drawing, over their play for "Warm-up". It was seen with two real tabs, so try
     the mend that way too.
2. **On a small phone held sideways, the page gets stuck on the field.**
   - Input: a touch screen of 667 × 375 or 740 × 360. Scroll down toward "Run the play", stop when the
     field fills the screen (about 300 px down), and swipe up or down to go on.
   - Right answer: there's a plain way to get to the controls, since a play can't be run without them.
   - What it did: the page didn't move, and each swipe added a leg to Ana's run. The field is 477 or
     516 px tall, so no button is in sight, not even Undo. All that's left to scroll by is a margin of
     10 or 20 px at each side.

### For the owner to decide

- **A killed browser loses work,** as README.md warns. A new situation and its run, two seconds old,
  were both gone at the next start, with no message.
- **Damaged stars go without a word.** With the saved text "stars" cut short, the stars of the six were
  gone after a reload. A damaged play or situation gets a message.
- **Defenders are tested only at ticks,** as README.md says. A low kick crossed a defender's 1.3 m reach
  untouched about 400 times in the 60,000 plays. That's more than the 346 that were cut out.
- **A stroke with over 40 turns can lose nearly all of them.** A zigzag from Ana, 4 m wide, is a run of
  161 m with 40 strokes, and of 21 m with 42. Only the first 65 m could be run in ten seconds, but
  those change too.
- **Biscuit doesn't always sit for the first half second,** which README.md says that he does. In a copy
  of "Warm-up" with him at (26.0, 22.0), and Ana holding 0.0 s with only "Pass to Cleo", he bolts at
  0.25 s as the ball comes near. That looks right, so the sentence may be what should change.
- **A typed place that isn't taken only gets "This isn't valid."** For 45 it doesn't give the pitch's
  size, and 2.50 is refused though 2.5 is taken.
