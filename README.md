# The Dog on the Field

This page is a soccer puzzle. A park team has ten seconds for one last move. You draw the runs and
rank the passes, and then watch the play meet a sensible defense and a dog called Biscuit, who only
wants the ball. There are six situations, with three stars each, and you can set up 12 more of your
own.

## Run it

The page is HTML and SVG, written in Stet. With Stet and Node 22.15 or later, run this and open
http://127.0.0.1:8080:

    stet run --watch

## Try a play

The page opens on "Warm-up", whose play is nearly ready.

1. Press **Run the play**. Ana refuses her pass to Ben, since "Hal could cut it out after 15 m.",
   and goes to her backup, Cleo. Cleo finds Dev, but he's too far out to shoot, and the move ends
   with "Biscuit has it!"
2. Press **Try again**, and drag from Dev straight up to the edge of the penalty area, which is the
   bigger box.
3. Press **Run the play**. This time it ends with "Goal!", and you win the first star. The
   play-by-play has these lines, though the times may differ a little with your drag:

       0.30 s Ana goes to a backup
       0.55 s Biscuit bolts for where the ball is going.
       1.60 s Cleo takes the first choice
       2.75 s Dev takes the first choice

The other two stars are for a goal that fools Biscuit with a decoy, and for one in which all four
teammates touch the ball. If you're stuck, "Use the coach’s play" shows a play that wins all three.

You can do more than that example shows:

- **Shape a run.** Tap or drag on the grass to add a leg, and give each leg a wait and a pace. The
  Rehearse slider shows where your team will be at any moment.
- **Rank the passes.** Give each player up to four passes, lobs and shots, and drag them into order.
  "Holds it first" is how long they keep the ball before they look at that list.
- **Read the replay.** It shades each square meter by who could reach it first. The play-by-play
  says why each pass was chosen or refused, and each of its lines goes to that moment.
- **Set up your own.** Press "Copy this situation" and "Set up". Then drag anyone, or pick them and
  type their place.
- **Use the keys.** With the field in focus, the arrows move the end of the run, Shift and an arrow
  turns a corner, and Enter adds a leg. While you're setting up, N picks the next figure, and the
  arrows move them a meter, or a tenth with Shift. Press ? for the rest.

## Where the brief is open

The brief is SPEC.md. It leaves these questions, and the page answers them in this way:

- **What's a decoy pass?** It's a real pass to a teammate. Biscuit bolts for where it's going, and
  misses the next kick.
- **When does a defender "appear able" to intercept?** They do when they could get within reach of
  the ball, below head height, at some tick of its flight, given their momentum, reaction time and
  top speed. That's an estimate, so now and then a pass that appeared open is cut out.
- **What if no pass is open?** The holder keeps the ball, keeps to their run, and looks again at
  each tick. The game has 20 ticks to the second.
- **Can Biscuit close a player down?** No, only a defender can, and that includes Gus, the keeper. A
  player who passed because the dog was near would be anticipating him.

## What's proved and what's only tested

Each rule below is given once. One that's marked **Proved** holds for every plan and every lineup,
and `stet prove` checks that. **Every rule without that mark is only tested.**

In short, the proofs cover the brief's four rules, when a hold ends, who gets the ball, when Biscuit
is fooled, what a goal is, the shading, and that a start is fair. They're about the game's rules,
and not about what the page draws, says or saves, or which lineup and play it runs. They don't rule
out a crash or a hang. These things, which the proofs lean on or leave out, are only tested too:

- The game's formulas say who appears able to intercept, how the ball flies, and how near Biscuit
  came to it. The code is proved to match the ones in `terms.stet`. That those make sense is tested
  against figures worked by hand, the usual formulas, and a thousand looks along each stretch of a
  kick.
- The claims take the runs and their timing, and the turning of a spot's tenths into meters, from
  the game's own code.
- No claim says how hard a ball is kicked or how long it takes, or how the defenders and Biscuit
  run. Tests check that a kick ends up where it's aimed, that a shot is aimed inside the posts, and
  that a play runs to its end.

The tests' random plays reach every limit of a plan, have up to six defenders, tick "Sooner if
closed down" for about half of the players, and use the six real lineups half of the time. Stet's
pages are experimental, and this one has only been tried in Chromium, with phones emulated.

## Rules that must always hold

The first four are the brief's.

1. **Proved:** A player takes the first listed pass that no defender appears able to intercept. Once
   their hold is over, they do that at each tick until the ball is lost, or keep it if there's no
   such pass. There's no other kick. Each refusal has a defender who does appear able to intercept
   that pass, and a spot where they could.
2. **Proved:** A player never anticipates the dog. Wherever he starts and whatever he's doing,
   everyone else makes the same moves for the same reasons, until he gets to the ball.
3. **Proved:** The ball has one holder at most.
4. **Proved:** Neither the defense nor the dog can read the plan. Under any two plans, they make the
   same moves for as long as the teammates and the ball have done the same, whoever a pass is meant
   for.
5. **Proved:** Being closed down changes when a player looks, but not which pass they'd pick at that
   moment, or why. It never makes them wait longer than their set time.
6. With no "Sooner if closed down" ticked, every play goes exactly as it would if there were no such
   box, for the same reasons. It's **proved** that no hold then ends early. That the box has no
   effect on runs or kicks is only tested.
7. No move ever begins from an unfair start. It's **proved** that every lineup that a situation can
   have is fair, even one from storage or a link, and that the lineup that's handed to the game has
   just those who are playing, with their jobs, at their spots. That the game then puts every
   defender and Biscuit on those spots is only tested.
8. A situation never shows a star that wasn't won there with the lineup that it now has. It's
   **proved** that one of your own lists just the stars that are recorded for that lineup, and that
   a move from any other lineup adds none. That the page records each star for the right situation
   and lineup is only tested.
9. Nothing that you do in one situation changes another.
10. The name, briefing, lineup, play, replay and result on the screen all belong to one situation,
    and the six can never be set up. Every page test checks after each step that a replay is of the
    open situation and lineup, and that only your own are being set up.
11. When another tab deletes the situation that you have open, you're always told.

## Other rules, by subject

### The move

- Ana starts with the ball. Teammates keep to their runs, and have the same list of passes each time
  that they get the ball. Nobody collides, and there's no offside.
- **Proved:** A kick leaves from the passer, and a pass is aimed at where its receiver's run will
  have taken them. No other teammate gets it, and the receiver gets it only when its flight is over.
  Nothing but a kick turns a ball that's on its way.
- **Proved:** The ball is lost when, and only when, it's within reach of a defender or Biscuit at a
  tick, or it's a low kick that has come within Biscuit's reach since the tick before. That's so
  even if it would reach a teammate or the goal at that tick. It goes to whoever came nearest, and
  he wins a tie.
- Biscuit's reach is 0.8 m. He and the ball are each taken to go straight and steadily from tick to
  tick, and a kick is low if it's at or below head height, 1.8 m, at both. Defenders are tested only
  at ticks, since that's how passes are judged, so a hard kick can cross the edge of their reach
  between two.
- **Proved:** A goal is a shot that has had its whole flight with no opponent getting to it. The
  move ends at a goal, a lost ball or ten seconds, and no sooner.
- A shot has to reach the line by the whistle. One along the goal line is judged like any other, and
  the posts stop nothing.

### Holding the ball

- **Proved:** A player holds the ball until their set time is up or, if "Sooner if closed down" is
  ticked, until the first tick when a defender is within 4.0 m of them. Exactly 4.0 m counts, and so
  does the tick when they get the ball, unless it's lost at that tick. The hold stays over even if
  the defender drops off, and it starts afresh each time that they get the ball.
- **Proved:** Each hold that ends early, and no other, is put down to the nearest defender.
- A tie goes to the first name in alphabetical order. Distances are taken to the nanometer, so that
  the computer's rounding doesn't spoil a tie or an exact 4.0 m.
- Each teammate has the box. It's unticked at first, in the opening plays and the coach's, and in
  any save or link that doesn't mention it. It's part of the play, so it's saved, copied and shared
  with it.

### The defense

- Only Gus is judged to have a keeper's speed and reactions.
- A kick surprises the defenders, who run straight on for up to 0.45 s. Then they can't be surprised
  again for 0.3 s, so quick passing doesn't keep them from their jobs.

### Biscuit

- He acts on what he saw a tick before. He sits for the first half second, unless a ball, held or
  kicked, comes within 3 m and gets him up.
- **Proved:** A ball at someone's feet within 3 m of him always has him chasing at the next tick.
- When he sees a kick, he bolts for where it's going, and keeps on until he's there. If he's there
  first he pulls up to meet it, and so gets a kick that he's early for. If it has gone by, he goes
  on after it.
- **Proved:** Once he has bolted for a kick, he doesn't sniff while it's on its way, on the ground
  or in the air.
- **Proved:** He starts to sniff just when, a tick before, he was within 1.5 m of the place that he
  was running for, wasn't after a kick that was still on its way, and had no ball within 3 m, held
  or kicked.
- That's when he counts as fooled, even if the ball has come nearer since that tick. It only happens
  after a teammate has taken a kick that he bolted for. He sniffs for a second under a "?", and the
  play-by-play says "Decoy!"

### The replay

- The field shows every look that a holder takes. The play-by-play has a line for the first, and
  another whenever the defenders in the way change. It says that Biscuit bolts once at most for each
  kick.
- A hold that ends early has one line, just before that look's, as in "Ana is closed down by Ivy".
- **Proved:** Each square meter goes to the side of a runner whom nobody would beat to its middle,
  by the game's estimate, to the millisecond.
- That estimate agrees with the one that judges passes. The shading's ties and percentages, and how
  it's drawn, are only tested.

### Stars

- **Proved:** Every goal earns the first star, and no star is earned without one. A goal earns the
  decoy star just when its play-by-play has a "Decoy!" line.
- A goal earns the teamwork star when all four have had the ball. Each of the six can give all
  three.
- Stars are won when a replay reaches its end, and add up over plays. The coach's play wins them
  too.
- **Proved:** In a situation of your own, a change of play keeps the stars, and a change of place,
  job or who's defending clears them. Undo and Redo bring back only those of the lineup that they
  restore.
- Undo and Redo bring back all that were won with that lineup, and changing it back by hand brings
  none.

### Changing a play, and Undo

- A plan's limits are checked at run time, as it's edited or read from storage or a link. They cover
  its legs, spots and delays, and its passes, with none listed twice and none to oneself.
- A play of your own is never replaced unless you agree, or you're told that it couldn't be read.
- In the six, "Start over" and "Use the coach’s play" ask first, unless the board has the opening
  play or the coach's. Your own situations have no coach's play, and there "Start over" always asks,
  empties the play and keeps the lineup. Declining, or Escape, changes nothing. After a yes, Undo
  brings your play back.
- Each situation has one Undo for its lineup and its play, which lasts until you reload or another
  tab changes either. A drag, a typed place and a change of "Sooner if closed down" are each one
  step, and so is a string of arrow keys on one figure. Renaming isn't a step.

### Situations of your own

- "Copy this situation" copies the open lineup and play, but no stars, to "My situation 1", or the
  lowest such number that's free. You can have 12, oldest first. The six can't be renamed or
  deleted.
- A name has 1 to 30 characters once trimmed, counted as Unicode code points, and names may repeat.
- **Proved:** "Delete" deletes nothing until a question has been answered yes.
- It deletes the one that it asked about, can't be undone, and opens "Warm-up". Nothing else that
  you do can lose a situation.

### Setting up

- A start is fair if any two figures are at least 2.0 m apart, and the defenders and Biscuit are at
  least 5.0 m from Ana. A move that would break that is refused, names both figures, and adds no
  step to Undo.
- **Proved:** No fair lineup is called unfair. A refused move blames the figure who moved, and
  another who would be too close.
- **Proved:** Moving a figure, changing a job, or adding or removing a defender changes nobody
  else's place or job.
- Places are in tenths of a meter, on the pitch or its lines, where a drag or a key stops. A
  teammate who's moved keeps their orders, and the spots of their run.
- There are none to six defenders. Gus only keeps goal, and each of the others marks a teammate or
  minds the space where they start. There's always a fair spot for one who's added or brought back,
  who then minds it, and Gus goes in goal if there's room.
- The order of setting up makes no difference to the move.
- Running the play, or opening another situation, ends setting up.

### Typed places

- A typed place is taken, both numbers together, by "Move", "Done", running the play, copying the
  situation, or picking or adding another figure. If it can't be, the page says why, and stays on
  that figure, still setting up. Opening another situation takes it too, or says why not, but opens
  either way.
- The reason names both figures for an unfair place, gives the pitch's size for one beyond it, and
  asks for meters to a tenth for anything else, such as a finer number. A comma will do for the
  point.
- Going between the two numbers takes nothing, and unchanged numbers leave the stars and Undo alone.
  If a drag, a key, Undo or another tab moves that figure first, the fields follow them.

### Saving

- Situations, plays and stars are saved in the browser. **A browser that's killed can lose the last
  minute of changes.**
- Each play of the six is saved by itself, and so is each situation of your own, with its name and
  stars. Saving one never changes another, from any tab.
- A saved play for one of the six that can't be read costs only that situation, which shows its
  opening play. A message names it at each visit until you change that play. The browser keeps the
  text, even after later saves.
- A situation of your own that's unreadable or unfair is left out, and doesn't count toward the 12.
  The browser keeps its text, and a message says so at each visit, until you ask not to be reminded.
- An older kind of save has all six plays in one text. Each play in it that can be read counts until
  that situation is next changed, even if an older page set the text aside as unreadable. If a text
  is too damaged to tell which plays it had, the page says so at each visit until the next save.

### Several tabs, and Back

- A tab that has missed another's save shows the newer play or lineup at your next change, and drops
  the change. A typed place is taken into the newer lineup instead.
- A replay ends if another tab changes its lineup.
- If two tabs each make a situation, both are kept, even if they make a twelfth at the same instant.
- A deleted situation never comes back. A tab that had it open drops whatever was under way there,
  and opens "Warm-up". Its message stays until it's dismissed, even if that tab is unloaded or
  reloaded.
- A page that the browser restores on Back or Forward goes on with the situation that it had. One
  that's loaded afresh opens the one that its tab last showed.

### Links

- Share copies a link to what's open. All of that comes after a "#", so none of it goes to the host.
  A link can be opened, or pasted into a tab that has the page, and it leaves the address clean.
- A link to one of the six has its play. It asks before it replaces a play of your own, and says so
  if its play can't be read. The older kind, with "?play=", opens too.
- A link to a situation of your own has the name, lineup and play after "#situation=", and no stars.
  Opening it adds a situation, or opens the one that has all three the same. One that's unreadable,
  unfair or a thirteenth says so, and changes nothing.

### The screen

- The field is never taller than the screen, and leaves at least 44 px where a swipe scrolls,
  wherever the page is scrolled. On a phone held sideways, that's at each side.
- At any font from 16 to 24 px, the play-by-play is at least 150 px tall, or shows all of its lines.
  The page scrolls if there's no room for that.
- Your own situations have one row of tabs, under the six, which scrolls sideways.
- The result's banner is off the field, so it hides nobody. On a phone it's under the replay's
  controls, and the page scrolls to it if it has to.

## Known limits

- If the saved stars of the six are damaged, they go without a message.
- A stroke with over 40 turns can lose nearly all of them.
- On an upright phone, picking a late line of the play-by-play can leave the field off the screen.
- After "Tackled", the ball is drawn at the teammate's feet.
- Two tabs that save one situation at the same instant can lose a change.

## The code

These commands check it:

    stet prove
    stet test           # Many of the page tests need Chromium.
    stet test --scripts # This also drives the built site in Chromium, with Python 3.

The code is in site/src/, and each file's tests are beside it. They share the helpers in
`steps.tests`, `rules/drills.tests` and `rules/samples.tests`.

- **rules/** has the game, with no vars or views. Most of the claims are in rules/laws/, where
  `brief.stet` opens with one for each of the brief's four rules. Those on setting up are in
  `setup.stet`, `situations.stet` and app.stet.
- **state/** has what the page remembers. `current` has the open situation, and `activity` has
  whether you're drawing, setting up or watching, which `pencil`, `arranging` and `playback` carry
  out. A change goes through `playbook`, which catches up with `other_tabs`, records it in `history`
  and saves it in `boards`. No two of these modules import each other.
- **field/** draws the SVG, and **panels/** has the controls around it.

The claims take "appears able", the height limit, the ball's flight, a runner's reach, the holding
time, the 4.0 m and a fair start from `rules/terms.stet`, which uses none of the game's functions or
constants. So if you mean to change one of those, change it in both places.

The scripts in test/ try what a simulated tab can't: a page that's restored on Back, real tabs side
by side, and the browser's font. To run just one, use `stet build`, and then `SITE=site/tmp/site
test/large_fonts.py`.

The page uses Stet's look, icons, tabs, menus, dialogs, toasts, tooltips, shortcuts, extra/sortable
and extra/undo. It leaves out extra/data_table, since the play-by-play is a story with nothing to
sort or filter; extra/zoomable, since a drag on the field draws a run; and extra/panes, since the
window sets the field's size. Your own situations are kept with `Storage` and not `storage.records`,
where the later of two tabs' saves wins, so that a tab can read the newest before it saves.
