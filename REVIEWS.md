# Reviews

## 2027-01-08, of fa90d62

### What was tried

- **The rules:** 60,000 random plays, most from lineups set up at random, with the end of each hold,
  the choice of pass, the ball's arrival and the play-by-play checked again. Nothing panicked, and
  no proved rule that was checked broke.
- **The page, in real Chromium,** by mouse, keys and emulated touch: double clicks, drags that leave
  the field or are interrupted, odd names and typed places, the largest link, links pasted during other
  work, Back, and replacing a play or a lineup and getting it back.
- **Saving:** two live tabs, storage that's full, blocked or cut short, and a killed browser.

### Bugs

1. **A tab isn't told that its situation was deleted.**
   - Input: open the page in two tabs. In the first, press "Copy this situation". In the second, open
     "My situation 1". In the first, press "Delete" and "Delete it".
   - Right answer: the second says “My situation 1” was deleted in another tab. README.md has "A tab
     that had it open says so".
   - What it did: the second changed to "Warm-up" with no message, 20 times of 20 under `stet run`, and
     10 of 10 on the built site. A copy of "Warm-up" looks just like it, so someone who comes back to
     that tab can go on drawing, over their play for "Warm-up". It was seen with two real tabs, so try
     the mend that way too.
2. **On a small phone held sideways, the page gets stuck on the field.**
   - Input: a touch screen of 667 × 375 or 740 × 360. Scroll down toward "Run the play", stop when the
     field fills the screen (about 300 px down), and swipe up or down to go on.
   - Right answer: there's a plain way to get to the controls, since a play can't be run without them.
   - What it did: the page didn't move, and each swipe added a leg to Ana's run. The field is 477 or
     516 px tall, so no button is in sight, not even Undo. All that's left to scroll by is a margin of
     10 or 20 px at each side.

### For the owner to decide

- **A killed browser loses work,** as README.md warns. A new situation and its run, two seconds old,
  were both gone at the next start, with no message.
- **Damaged stars go without a word.** With the saved text "stars" cut short, the stars of the six were
  gone after a reload. A damaged play or situation gets a message.
- **Defenders are tested only at ticks,** as README.md says. A low kick crossed a defender's 1.3 m reach
  untouched about 400 times in the 60,000 plays. That's more than the 346 that were cut out.
- **A stroke with over 40 turns can lose nearly all of them.** A zigzag from Ana, 4 m wide, is a run of
  161 m with 40 strokes, and of 21 m with 42. Only the first 65 m could be run in ten seconds, but
  those change too.
- **Biscuit doesn't always sit for the first half second,** which README.md says that he does. In a copy
  of "Warm-up" with him at (26.0, 22.0), and Ana holding 0.0 s with only "Pass to Cleo", he bolts at
  0.25 s as the ball comes near. That looks right, so the sentence may be what should change.
- **A typed place that isn't taken only gets "This isn't valid."** For 45 it doesn't give the pitch's
  size, and 2.50 is refused though 2.5 is taken.

## 2027-01-08, a second look, of 2b12ca9

The code is the same as above, so those two bugs are still open.

### What was tried

- **Biscuit and the defense,** in 30,000 random plays. Every "Decoy!" followed a kick that he bolted for
  and a teammate took. Neither he nor a defender left the pitch, or circled a ball that stood still.
- **The built page, in real Chromium:** leaving it and coming Back, 14 window sizes, larger fonts, dark
  and forced colors, a decimal comma, mangled links, keys inside sliders, menus and lists, and a replay
  of 125 lines.
- **Saving:** about 8,600 random clicks, drags, touches and keys. Nothing panicked, and a reload after
  every 120 showed the same board and stars. Saves and links made by a real build of 5142180, from
  before the box, opened, and "The wall" and its copy played as they had.

### Bugs

1. **After Back, one situation's replay or setting up is shown as another's, and a drag panics.**
   - Input: share the coach's play for "Shadows", and change the link's "#" to "?", which makes an older
     link. In a fresh browser, run "Warm-up" to its end. Open the link in that tab, and press Back.
   - Right answer: "Warm-up" with its replay, or "Shadows" with its own board. README.md says that older
     links open, that opening another situation ends setting up, and that the six can't be set up.
   - What it did: under the tab and briefing of "Shadows" were the lineup and replay of "Warm-up", with
     "Biscuit has it!", though the play for "Shadows" scores. That was 8 times of 8, on the built site
     and under `stet run`.
   - Or press "Copy this situation" and "Set up" before opening the link. After Back, "Shadows" had the
     panel for setting up, with no "Done". Dragging Ana panicked, with "Something went wrong.", 8 times
     of 8. Nothing that was saved changed, and a reload cleared it.
   - Setting up went wrong in the same way with today's link when it had a query added, as in
     "/?fbclid=x#play=…", or was opened from another page on the same host. It didn't with another
     site in between.
2. **With a large font on a laptop, the play-by-play disappears when the replay ends.**
   - Input: Chromium with a default font size of 24 px, which its settings call "Very large", in a window
     with 1366 × 625 or 1280 × 600 for the page. Run "Warm-up" to its end.
   - Right answer: the lines can be read, if need be by scrolling. SPEC.md has the replay show "why every
     pass was chosen or refused".
   - What it did: once the result's banner came, the list was 0 px tall. "Play by play" and "Pick a line
     to see that moment" had nothing between them, and scrolling the page didn't help. Going back in the
     replay takes the banner away, but before it came the list had only 91 or 66 px, for 763 px of lines.
     At 20 px, "Large", the list ends up 75 or 50 px tall.

### For the owner to decide

- **On a phone, picking a late line shows nothing of the field.** At 390 × 664, run the coach's play for
  "Parked bus", and tap the last line. The replay goes to 4.35 s, but the field is wholly above the
  screen and the page stays put, though it says "Pick a line to see that moment on the field".
- **A typed place is dropped without a word by "Done" or "Run the play".** Type 30 for Ana's first number
  and press either, and she's still at 22.0. Only "Move" or Enter takes it, while a typed name is taken
  on leaving its field.
- **"Decoy!" can be said with the ball inside 3 m,** since Biscuit goes by the tick before. In "The
  corner", with the coach's play and Ana holding 0.6 s, it's said at 3.85 s with the ball 2.4 m from him,
  and he bolts at 3.90 s. That happened in 113 of the 30,000 plays, and in 5 the decoy star rested on it.
  README.md says "none within 3 m", so either it or the rule could change.
- **After "Tackled", the ball is still drawn at the teammate's feet.** Run "The corner" as it opens. The
  banner says that Ivy took it, but the ball is where it's drawn when Ana holds it.
