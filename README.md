# The Dog on the Field

A park team has ten seconds for one last move. You draw the runs and rank the passes, and then watch
the play meet a sensible defense and a dog called Biscuit, who only wants the ball. There are six
situations, with three stars each, and you can set up 12 more of your own.

It's a web page of HTML and SVG, written in Stet. Stet's pages are experimental, and this one has
only been tried in Chromium.

    stet run --watch    # serves it, with Node 22.15 or later
    stet prove
    stet test           # many of the page tests need Chromium
    stet test --scripts # also drives the built site in Chromium, with Python 3

## How to use it

1. **Draw the runs.** Drag from a teammate. Tap or drag on the grass to add a leg, and give each leg
   a wait and a pace. The Rehearse slider shows where your team will be at any moment. With the
   field in focus, the arrow keys move the end of the run, Shift and an arrow turns a corner, and
   Enter adds a leg.
2. **Rank the passes.** Give each player up to four passes, lobs and shots, and drag them into order.
   "Holds it first" is how long they keep the ball before they look at that list. Tick "Sooner if closed
   down", and they look as soon as a defender is within 4.0 m.
3. **Run the play.** The replay shades each square meter by who could reach it first. The
   play-by-play says why each pass was chosen or refused, and each of its lines goes to that moment.
4. **Set up your own.** "Copy this situation" makes one, with its name in a field that you can change.
   Press "Set up", and drag anyone, or pick them and type their place. With the field in focus, N picks
   the next figure, and the arrow keys move them a meter, or a tenth with Shift.

Situations, plays and stars are saved in the browser, and Share copies a link to what's open. Press ?
for the keys.

## Where the brief is open

- **What's a decoy pass?** Here it's a real pass to a teammate. Biscuit bolts for where it's going,
  and misses the next kick.
- **When does Biscuit count as fooled?** Only once a teammate has taken the kick that he bolted for,
  and he's at the place (within 1.5 m) with no ball there (none within 3 m of him, held or kicked).
  He acts on what he saw a tick before, so that's when the 3 m is measured, and the ball may be nearer
  by the time that he's fooled. Then he sniffs for a second under a "?", the play-by-play says "Decoy!",
  and a goal wins the decoy star. While that kick is on its way, on the ground or in the air, he stays
  after it. If he's at the place first he pulls up to meet it, and if it has gone by he goes on after it.
  The play-by-play says that he bolts once at most for each kick.
- **When does a defender "appear able" to intercept?** When they could get within reach of the ball,
  below head height, at some tick of its flight, given their momentum, reaction time and top speed.
  That's an estimate, so now and then a pass that appeared open is cut out.
- **What if no pass is open?** The holder keeps the ball, keeps to their run, and looks again 20
  times a second. The play-by-play has a new line when the defenders in the way change, and the field
  shows every look.
- **Can Biscuit close a player down?** No, only a defender can, and that includes Gus. The request for
  "Sooner if closed down" says "an opponent", but the brief says that a player never anticipates the
  dog, and one who passed because he was near would be doing that.

## The rules that it keeps

These are **proved** for every plan and every lineup. The proofs are about the game's rules, and not
about what the page draws, says or saves. They don't rule out a crash or a hang. The game moves in
ticks, 20 to the second.

The brief's rules hold all through a move:

- A player holds the ball until their set time is up or, if their box is ticked, until a defender has
  come within 4.0 m since they last got it. Then, at each tick until the ball is lost, they play the
  first listed pass that no defender appears able to intercept, or keep the ball if there's none.
  There's no other kick.
- Each refusal has a defender who does appear able to intercept that pass, and a spot where they could.
- A player never anticipates the dog. Wherever he starts and whatever he's doing, everyone else makes
  the same moves for the same reasons, until he gets to the ball.
- The ball has one holder at most.
- Neither the defense nor the dog can read the plan. Under any two plans, they make the same moves for
  as long as the teammates and the ball have done the same, whoever a pass is meant for.

Being closed down:

- With no box ticked, no hold ends early. Ticked or not, a player looks for a pass once their set time
  is up.
- Being closed down changes when a player looks, but not which pass they'd pick at that moment, or why.
- Each hold that ends early, and no other, is put down to the nearest defender. That a tie goes by the
  alphabet, and the line in the play-by-play, are only tested.

The ball:

- A kick leaves from the passer, and a pass is aimed at where its receiver's run will have taken them.
  No other teammate gets it, and the receiver gets it only when its flight is over. Nothing but a kick
  turns a ball that's on its way.
- The ball is lost when, and only when, it's within reach of a defender or Biscuit at a tick, or it's a
  low kick that has come within Biscuit's reach since the tick before. It goes to whoever came nearest,
  and he wins a tie.
- A goal is a shot that has had its whole flight with no opponent getting to it. The move ends at a
  goal, a lost ball or ten seconds, and no sooner.

Biscuit, the stars and the shading:

- Once Biscuit has bolted for a kick, he doesn't sniff while it's on its way.
- He starts to sniff just when, a tick before, he was at the place that he was running for, wasn't after
  a kick that was still on its way, and had no ball within 3 m. That he got there by bolting for a kick,
  so that a "Decoy!" is a real one, is only tested.
- A ball at someone's feet within 3 m of him always has him chasing at the next tick.
- Every goal earns the first star, and no star is earned without one. A goal earns the decoy star just
  when its play-by-play has a "Decoy!" line.
- Each square meter goes to the side of a runner whom nobody would beat to its middle, by the game's
  estimate, to the millisecond.

Setting up:

- Every lineup that a situation can have is a fair start, even one from storage or a link. No fair
  lineup is called unfair.
- A refused move blames the figure who moved, and another who would be too close.
- Moving a figure, changing a job, or adding or removing a defender changes nobody else's place or job.
- The lineup that's handed to the game has just those who are playing, with their jobs, at their spots.
  That the game then puts every defender and Biscuit on the field at those spots is only tested.
- A situation of your own lists just the stars that are recorded for the lineup that it has now. A move
  from any other lineup adds none, a change of lineup clears them, and a change of play keeps them.
  Undo brings back only those of the lineup that it restores. That the page records each star for the
  right situation and lineup is only tested.
- "Delete" deletes nothing until a question has been answered yes. That it deletes the one that was
  asked about, and that nothing else can lose a situation, are only tested.

The proofs stop there, and these are **only tested**:

- That the game's formulas make sense: who appears able to intercept, how the ball flies, and how near
  Biscuit came to it. The code is proved to match the ones in `terms.stet`. Those are tested against
  figures worked by hand, the usual formulas, and a thousand looks along each stretch of a kick.
- That the shading's times agree with the estimate that judges passes.
- How hard a ball is kicked and how long it takes, that it ends up where it's aimed, and that a shot is
  aimed inside the posts.
- Runs and their timing, and turning a spot's tenths into meters. The claims take both from the game's
  own code.
- How the defense and the dog move. That includes that only Gus is judged to have a keeper's speed and
  reactions, that defenders do their jobs however quick the passing is, when and where Biscuit bolts,
  that he keeps going until he's there, and that he gets a kick that he's early for.
- That the box has no effect on runs or kicks, so a ticked play is the same as an unticked one until a
  hold ends early. When the box was added, 3,000 random unticked plays were also compared with the
  version before, and came out the same.
- The teamwork star, and the shading's ties and percentages.
- That a play runs to its end without a crash, and that each of the six can give all three stars.
- That there's always a fair spot for another defender, that the order of setting up makes no
  difference, and that nothing you do in one situation changes another.
- That all on the screen belongs to one situation, and that the six can't be set up. Every page test
  checks after each step that a replay is of the open situation and lineup, and that only your own are
  being set up.
- That a tab is told of a deletion, that a typed place is taken or explained, that the field fits the
  screen, and that the play-by-play is tall enough. Phones are emulated.
- All else that the page shows and does, including which lineup and play it runs, the drawn shading,
  the "?", the rest of the play-by-play, saving plays and stars, reading old plays, asking before a
  play is replaced, Undo, names, the limit of 12, and links.

The tests' random plays reach every limit of a plan, have up to six defenders, tick about half of the
boxes, and use the six real lineups half of the time.

A plan's limits are **checked at run time**, as it's edited or read from storage or a link: its legs,
spots, delays and passes, with no pass listed twice and none to oneself.

Most of the claims are in site/src/rules/laws.stet, and those on setting up are in `setup.stet`,
`situations.stet` and app.stet. They take "appears able", the height limit, the ball's flight, a
runner's reach, the holding time, the 4.0 m and a fair start from `terms.stet`, which uses none of the
game's functions or constants. So if you mean to change one of those, change it in both places.

## Other rules that you'd notice

- Ana starts with the ball. Teammates keep to their runs, and a pass is aimed at where its receiver
  will be. Only that teammate takes it. Nobody collides, and there's no offside.
- A player has the same list each time that they get the ball.
- Only a shot scores, and it has to reach the line by the whistle. A shot along the goal line is judged
  like any other, and the posts stop nothing.
- The move ends at the first tick when a defender or the dog gets to the ball, even if it would reach
  a teammate or the goal then. If several do, the nearest has it, and the dog wins a tie.
- Biscuit gets a kicked ball that comes within 0.8 m of him between two ticks, as well as at one, and
  is as near as his least distance. He and the ball are each taken to go straight and steadily from
  tick to tick, and a stretch counts only if the ball is at or below head height (1.8 m) at both ends.
- A ball at someone's feet is tested only at ticks, 20 times a second. So are defenders, since that's
  how passes are judged, and a hard kick can cross the edge of a defender's reach between two.
- A kick surprises the defenders, who run straight on for up to 0.45 s. Then they can't be surprised
  again for 0.3 s, so quick passing doesn't stop them from defending.
- Biscuit acts on what he saw a tick before. He sits for the first half second, unless a ball, held or
  kicked, comes within 3 m and gets him up. One at someone's feet that near always gets his attention.
- The field is never taller than the screen, and leaves at least 44 px where a swipe scrolls, wherever
  the page is scrolled. On a phone held sideways, that's at each side.
- At any font from 16 to 24 px, the play-by-play is at least 150 px tall, or shows all of its lines. The
  page scrolls if there's no room for that.
- Stars are won when a replay reaches its end, and add up over plays. The coach's play wins them too.
- A play of your own is never replaced unless you agree, or you're told that it couldn't be read.
- Each situation has its own Undo, which lasts until you reload or another tab changes that play.
- In the six, "Start over" and "Use the coach's play" ask first, unless the board has the opening play
  or the coach's. Declining, or Escape, changes nothing. After a yes, Undo brings your play back.
- A link has its play after a "#", so none of it goes to the host. Opened, or pasted into a tab that
  has the page, a link to one of the six asks before it replaces a play of your own, says so if its
  play can't be read, and leaves the address clean. Older links, with "?play=", open too.
- A page that the browser restores on Back or Forward goes on with the situation that it had. One that's
  loaded afresh opens the one that its tab last showed.
- Each situation's play is saved by itself, so saving one never changes another, from any tab. **A
  browser that's killed can still lose the last minute of changes,** to plays and to stars.
- A tab that has missed another's save shows that play at your next change, and drops the change.
- A saved play for one of the six that can't be read costs only that situation, which shows its opening
  play. A message names it at each visit until you change that play. The browser keeps the text, even
  after later saves.
- Plays from when all six were saved as one text carry over, each one that can be read, until that
  situation is next changed. So do those in a text that the old page gave up on and set aside. If a
  text is too damaged to tell which plays it had, the page says so at each visit until the next save.

## Sooner if closed down

These must always hold:

- With no box ticked, every play goes exactly as it did before there were boxes, for the same reasons.
- Being closed down never makes a player play a pass that they'd otherwise refuse, or wait longer than
  their set time.

And these are the rules:

- Each teammate has the box. It's unticked at first, in the opening plays and the coach's, and in saves
  and links from before it was there.
- A ticked player's hold ends early at the first tick when they have the ball and a defender is within
  4.0 m of them. Exactly 4.0 m counts, and so does the tick when they get the ball. A ball that's lost
  at that tick is still lost.
- From then on they look down their list as usual, even if the defender drops off. The hold starts
  afresh each time that they get the ball, and ends at its set time if nobody closes them down.
- A hold that ends early has one line in the play-by-play, just before that look's, as in "Ana is closed
  down by Ivy". It names the nearest, or on a tie the first in alphabetical order. There's no such line
  once the set time is up.
- These distances are taken to the nanometer, so that the computer's rounding doesn't spoil an exact
  4.0 m or a tie.
- The box is part of the play, so it's saved, copied and shared with it, and changing it keeps the stars.
  Each change is one step of Undo.

## Situations of your own

These must always hold:

- No move ever begins from an unfair start, however the lineup got there.
- A situation never shows a star that wasn't won there with the lineup that it now has.
- Nothing that you do in one situation changes another.
- The name, briefing, lineup, play, replay and result on the screen all belong to one situation, and the
  six can never be set up.
- When another tab deletes the situation that you have open, you're always told.

And these are the rules:

- "Copy this situation" copies the open lineup and play, but no stars, to "My situation 1", or the
  lowest such number that's free. You can have 12, oldest first. The six can't be set up, renamed or
  deleted.
- A name has 1 to 30 characters once trimmed, counted as Unicode code points, and names may repeat.
  Renaming isn't a step of Undo. "Delete" asks first, can't be undone, and opens "Warm-up".
- **A start is fair** if any two figures are at least 2.0 m apart, and the defenders and Biscuit are at
  least 5.0 m from Ana. A move that would break that is refused, names both figures, and adds no step
  to Undo.
- Places are in tenths of a meter, on the pitch or its lines. A drag or a key stops at the line, and a
  typed place that's beyond it, or finer than a tenth, isn't taken. A teammate who's moved keeps their
  orders, and the spots of their run.
- A typed place is taken, both numbers together, by "Move", "Done", running the play, copying the
  situation, or picking or adding another figure. If it can't be, the page says why, and stays on that
  figure, still setting up. The reason names both figures for an unfair place, gives the pitch's size for
  one beyond it, and otherwise asks for meters to a tenth. A comma will do for the point.
- Opening another situation takes a typed place too, or says why not, but opens either way. Going between
  the two numbers takes nothing, and unchanged numbers leave the stars and Undo alone. If a drag, a key,
  Undo or another tab moves that figure first, the fields follow them.
- There are none to six defenders. Gus only keeps goal, and each of the others marks a teammate or
  minds the space where they start. One who's added or brought back appears on a fair spot and minds
  it, and Gus goes in goal if there's room. The order of setting up makes no difference to the move.
- The lineup and the play share one Undo. A drag or a typed place is one step, and so is a string of
  arrow keys on one figure. Running the play, or opening another situation, ends setting up.
- There's no coach's play. "Start over" always asks, empties the play and keeps the lineup.
- Changing a place, a job or who's defending clears the stars, even if you change it back by hand. Undo
  and Redo bring back those that were won with the lineup that they restore.
- Each is saved by itself, with its name and stars, under the rules above for tabs. If two tabs each
  make one, both are kept, even in the rare case that they make a twelfth at the same instant.
- A deleted one never comes back. A tab that had it open says so, drops whatever was under way there,
  and opens "Warm-up". The message stays until it's dismissed, even if that tab is unloaded or reloaded.
  A replay also ends if another tab changes its lineup.
- One that's unreadable or unfair is left out, and doesn't count toward the 12. The browser keeps its
  text, and a message says so at each visit, until you ask not to be reminded.
- Its link has the name, lineup and play after "#situation=", and no stars. Opening it adds a
  situation, or opens the one that has all three the same. A link that's unreadable, unfair or a
  thirteenth says so, and changes nothing.
- They have one row of tabs, under the six, which scrolls sideways. The result's banner is off the
  field, in every situation, so it hides nobody. On a phone it's under the replay's controls, and the
  page scrolls to it if it has to.

## The code

In site/src/, rules/ has the game, with no vars or views. state/ has what the page remembers, field/
draws the SVG, and panels/ has the controls around it. The scripts in test/ try what a simulated tab
can't: a page that's restored on Back, real tabs side by side, and the browser's font. To run just one,
use `stet build`, and then `SITE=site/tmp/site test/large_fonts.py`.

The page uses Stet's look, icons, tabs, menus, dialogs, toasts, tooltips, shortcuts, extra/sortable
and extra/undo. It leaves out extra/data_table, since the play-by-play is a story with nothing to sort
or filter; extra/zoomable, since a drag on the field draws a run; and extra/panes, since the window
sets the field's size. Your own situations are kept with `Storage` and not `storage.records`, where the
later of two tabs' saves wins, so that a tab can read the newest before it saves.
