# Butter Side Up Tuesday

This is a time-loop puzzle, set in an apartment building. Every Tuesday runs from 8:10 to 8:40, when
Mr Pell's toast lands butter side down. You have to find out why, and arrange a morning on which it
doesn't.

The game is a web page of HTML and SVG, written in Stet. To start it, run `stet run --watch` in this
folder, and open the address that it prints. You need Node 22.15 or later. Stet's pages are
experimental, and this one has been tried only in Chromium.

## How to play

Click a room to walk there, and choose what to do in the side panel. You hear the whole building, but
learn a clue only by being there. Clues go in the notebook, which also has hints, and some of them
give you new things to try.

When something goes well, save it as a *routine.* It appears on the timeline, and runs itself on later
Tuesdays. Try that in a new game:

1. Press *Wake up,* and then *Make tea.* The clock shows 8:11.
2. Press *Save a routine,* and then *Save.* "Make tea" is now on the timeline, at 8:10.
3. Press *Skip to 8:40* to see the toast fall, and then *Wake up again.*
4. The tea is gone, but the side panel says that "Make tea" is running. Press *Carry on.* At 8:11
   you're carrying hot tea again.

You can drag a routine to another time, untick it to leave it out, or press *Edit* to rework it. *Do it
now* sets off for it at once, and *Take over* calls it off for one morning. If one of its steps no
longer works, it stops and tells you why. There are several ways to win, and after any of them you can
*Take a bow.*

## What is proved, and what is only tested

`stet prove` proves that the same steps always make the same morning, that only your knowledge and
routines survive a reset, and that a routine stops at the first step that no longer works. It also
proves that an edit or *Do it now* changes just what it says.

The proofs are about calls that don't panic, and they take the building as given. So the length of a
walk, where the residents go, and what each deed requires and changes are only tested. So are what
the page draws and says, how it handles clicks and keys, and that each button calls the right rule for
the right routine. No test listens to the waltz.

`stet test` runs the tests, some of them in Chromium, and `stet test --scripts` also checks the built
page on small screens. Each rule below is listed under the way in which it's checked.

## The rules

You don't need these in order to play. A *report* is today's record of how a routine ended: it
finished, it stopped, or you took over. A routine is *under way* while it's partway through its steps.
A proof that's marked † relies on Stet's experimental model of a page.

### The clock

**These are proved.**
- Two mornings that begin with the same steps are the same for as long as their steps are.
- No morning goes past 8:40, or holds a step whose requirements weren't met. No minute that has been
  lived is ever changed.
- A pause stops the clock, and leaves the morning and what you'd asked for as they were.†

**These are only tested,** as is when the clock stops by itself.
- A walk takes a minute for each floor, and at least one. Anything else takes a minute. A deed's time,
  in the notebook as in the diary, is what the clock showed when you began it.
- A noise that's worth a visit leaves a **?** on the timeline. Click it on a later Tuesday to go and
  wait for it. That, or a minute on the ruler, stops the clock at its time, even in a routine.
- If the clock stops partway through a walk, a **?** or a wait, *Let it run* takes that up again, with
  the same steps and the same end. Otherwise it runs towards 8:40.
- A **?** or a wait is over once its minute has come, and a plain walk once a routine interrupts it.
  Choosing something else, taking over or *Do it now* replaces what was unfinished.
- A walk that would make you late for a routine can't be chosen, and goes on only if you untick or
  move the routine. The side panel suggests a room only while there's one that you can walk to.

### What survives a reset

Only your routines and your knowledge do, and the browser keeps both. Knowledge is your clues, when
and where you heard things, how many Tuesdays you've finished, and your latest win.

**These are proved.**
- Waking puts the building back as it is at 8:10, with the clock stopped, and with no steps, running
  routine, reports or unfinished walk. It doesn't touch the save.†
- The page saves only when it takes notes on a minute, changes your routines, starts afresh, or deals
  with a change that something else has made to the save.†
- Taking notes adds just the clues that you were shown, and loses none. It keeps just the latest time
  and place of each scene with a clue, counts a Tuesday at 8:40, and replaces your win only with another.
- *Start afresh,* in the help, forgets it all, and only after you've answered yes to a question.†

**These are only tested.**
- Notes are taken once on each minute, each save changes only what it's for, and a reload reads it
  back. *Wake up again* shows just what a reload would.
- Starting afresh ends every offer to *Undo* in that tab, and keeps the old routines' ids out of use.
- *Take a bow* retells the morning that you've just won, with a waltz. *Your winning morning* retells
  the latest win that's saved.

### The timeline

**These are proved.**
- A saved routine holds exactly the stretch of the morning that you chose, at the same minutes.
- Moving or unticking one changes only its start or its tick. Forgetting removes only that one, and
  hands it over as it was saved. Restoring it puts it back in its old row.
- No two routines share an id, and no edit frees an old id for a new routine.
- The running order has just the ticked routines, with the sooner first, or the higher row in a tie.
- A ticked routine whose start has passed has begun, has a report, or waits for next Tuesday. One that
  waits isn't in charge, and has no step marked as done.

**This is checked whenever a routine is made:** it has a step, and lies within 8:10 to 8:40.

**These are only tested,** as are the timeline's other remarks.
- If a routine is saved, moved or ticked once its start has passed, its row says that it waits for
  next Tuesday, unless there's a warning to show.
- Forgetting a routine offers *Undo* for a while, which restores what was handed over.

### Running a routine

**These are proved.**
- A routine that has begun is in charge until it ends or stops. Otherwise the next one takes charge at
  the last minute at which you could set off, and each minute's walk takes you nearer.
- In any other minute your own step is taken, if it can be and wouldn't make you late.
- If there's time to get to the next routine, no step takes that away. Moving or ticking one can still
  leave too little time, and so can the routine before it.
- If a routine's step can be taken, it is, and any other that starts then is told to give way. If one
  says that you were busy with another, you did spend that minute on the other's step.
- If the step can't be taken, the routine stops there, and the morning is unchanged. Its earlier steps
  were all taken at their minutes, and the requirement that it names didn't hold.
- A routine that has stopped gets no second go that morning, unless its start or its steps change.
- Taking over calls off just the routine that's in charge. It isn't a stop, and the clock never says
  that you took over when you didn't.
- The clock never passes a ticked routine's start without running it or reporting on it, and drops
  none halfway without a report. Skipping always gets to 8:40, with a report on each that was to come.
- No report is changed, except that *Do it now* can take back a take-over that came before the
  routine's first step. That drops no other report.
- Whatever has been done to a routine, each step that counts as done was taken today, at its minute.
- The stop that a losing ending names is the morning's earliest.

**These are only tested.**
- The page gives the clock every ticked routine, and marks every step that was taken as done.
- A stop is explained in a red notice. A test gets to each kind of explanation by a player's steps.
- A routine that's moved, or whose steps change, loses today's marks, and runs today only if its start
  hasn't passed. If it's put back to just the steps and start that it ran with, it has its marks
  again, and no second go.

### Doing a routine now

**These are proved.**
- *Do it now* ticks the routine, and moves it to this minute plus the walk there. No other way of
  walking is quicker, and nothing else on the timeline changes.
- It's refused, and changes no routine, in just these four cases:
  - Any routine is under way.
  - This one is gone.
  - This one would run past 8:40.
  - Another would come first, and this one hasn't just stopped at its new start. The other is ticked,
    still to begin today, and due sooner, or at the same minute and in a higher row.
- So it doesn't matter that a step is going to fail, that this routine will make a later one late, or
  that it has already run or been called off today.
- Unless it has just stopped at that start, it's the very next routine to begin, and you set off for
  it or try its first step in this minute.

**These are only tested.**
- The start and the tick are saved, today's steps stay, and the clock runs as it does after *Carry on.*
  If the routine has just stopped at that start, it stops there still, and no time passes.
- A refusal says why, and leaves the clock and an unfinished wait as they were. It names the first
  routine that's in the way, and says to untick it. At 8:40 the button is disabled.

### Editing a routine

*Edit* is in a routine's row, in the notice of a stop, and in a losing ending that names one. It pauses
the clock and lists the steps, marking the one at which the routine stopped today.

**These are proved,** including that a trim, a wait or a split is possible just where they say.
- **Renaming** changes only the name.
- **Trimming** drops the steps before the chosen one, or after it. The rest keep their minutes.
- **Adding or removing a wait** between two steps keeps the start, and shifts the later steps. An added
  wait is where the step before leaves you, and can't take the routine past 8:40. A wait at either end
  has to be trimmed instead.
- **Splitting,** before any step but the first, keeps every step at its minute. The second part is a
  new routine with the same tick.
- **Joining** a routine to the next ticked one in running order keeps all their steps at their minutes,
  and the earlier one's name and row. In the gap you wait, and then set off at the last minute, in time
  for the later one. The steps can be joined unless they overlap or there's no time for that walk.
- An edit replaces only the routine that it was aimed at, and the next if it's a join. They were still
  in the save as you saw them, and neither was under way. A refusal changes nothing.
- ***Undo*** works only if the routines that the edit touched are as it left them. It puts back what
  they were, and changes no other.

**These are only tested.**
- The edit that you asked for is the one that's made, and today's steps stay. A refusal says why.
- An edit is refused if the routine is under way, and so is a join of an unticked one. None is refused
  without cause, or because a step would fail.
- On renaming as on saving, a name has up to 40 characters, and a blank one gets the suggestion. So
  does a split's second part, which goes in the last row.
- After any split or join, a morning with no stops is the same when it's left to itself from 8:10.
- *Undo* is for this tab's latest edit, and is in the editor or else under the timeline. It's offered,
  and works, until a routine that the edit touched is changed in any tab, or takes a step or stops in
  this one. Waking doesn't end the offer, but a reload does.

### Full storage and damaged saves

**The compiler checks** that only two functions write to storage. One makes this tab's changes, and
the other deals with a change from outside.

**This is checked whenever a save is read:** its routines fit in the morning, and their ids are in
order and below the next one. Otherwise it counts as damaged.

**These are only tested,** as is that the first function calls the second before each change.
- If the browser won't store a routine, an edit, an edit's *Undo* or what *Do it now* changes, the page
  says that it couldn't be saved. The tab still has the change, and stores it with the next save that
  works.
- A save is also damaged if it can't be read, or has a misspelt field in place of the notebook or the
  routines. It isn't repaired, and a notice says so until it's dismissed.
- If the page opens on a damaged save, a new game begins. If the page was already open, that tab's game
  is stored in its place at once. If there's no room, the notice says that instead, and the game counts
  as a change that couldn't be stored.
- The damaged text stays where it is until a save works, and a reload shows the notice again only until
  then. It then moves to `butter-side-up.unread`, with a number after that if the name is taken.

### Two tabs

Each tab has its own morning, and they share the save. **These are only tested.**
- If one tab moves or edits a routine that's running in another, that run goes on as it was. If the new
  start falls within it, the explanation is "It was already running."
- The editor shows what another tab does to its routine, and closes with a notice if that's gone.
- A tab that had missed another's change goes by the routine as it now is. That's the one that *Do it
  now* does, that the arrows count from, and that *Undo* brings back after forgetting it. An edit that
  was aimed at the routine as it used to be is refused.
- Two games aren't merged. If another tab saves while this one has changes that it couldn't store, the
  stored game wins. This tab shows it, says that its unsaved changes were lost, and saves as usual from
  then on. Today's steps stay.

### Small screens and the keyboard

**These are only tested.**
- From 320 wide, and with font sizes up to 24, every button can be scrolled into view whole, with
  nothing over its middle. The picture's frame grows so that no ending is cut off, so you may have to
  scroll the page.
- The welcome and the help open at their top, with their buttons in view.
- The editor and *Do it now* work on a phone, and by keyboard alone.

### The puzzle

<details>
<summary>These rules give the puzzle away.</summary>

**This is proved:** the toast lands butter side up exactly when Mr Pell is up the ladder and isn't
jogged.

**These are only tested.** The last two are tried in every world that can be reached, merging those that
differ only in times that no longer matter.
- It can be won, in two ways that were worked out by hand.
- Each hint leads to its clue, and each time in the notebook's notes is the one that's found by playing.
- No person skips a floor, each scene's star is in the building, and no morning is won with a slam, a
  startled dog or a hungry pigeon.
- Gus refuses hot tea only for the reason in the notebook, or because you have the ladder.

</details>

## Limits

- A reload starts the morning again, so steps that aren't in a routine are lost.
- The save is in ordinary browser storage, where a crash, or two tabs saving in one instant, can lose
  the latest change.
- Damage that leaves a possible game, such as one digit changed for another, isn't noticed.
- A frozen tab can't replace a damaged save until it wakes, and by then another may have begun anew.
- A losing ending names the morning's first stop, even one that was since put right.
- Neither a move nor *Do it now* has an *Undo.*
- A notice can cover the clock or a button until it's dismissed.
- On a phone, a stop's notice may be scrolled out of sight.
- A few of Mr Pell's lines don't follow the morning.

## The code

| In site/src | What it holds |
|-|-|
| rules/ | The building, the morning, routines and knowledge, with no vars or views |
| words/ | The diary, the verdict and the retelling. This and rules/ give the puzzle away |
| game.stet | Today's morning, the player's errand and the clock |
| planning.stet | What the player can do to their routines |
| undo.stet | The offer to undo an edit |
| saving.stet | The save, and its notices |
| art/, ui/, app.stet | The pictures and the views |

A rule is tested beside its code in rules/, and on the page beside the view that shows it. Full storage
and two tabs' saves are in saving.tests, and damage is in damaged_save.tests. The tests share their
helpers through player.tests, stored.tests and rules/scripts.tests. A spec function or a test's model
may look like the code that it checks, and is kept apart so that one slip can't change both. The scripts
in test/ drive Chromium themselves, since a page test can't set the font size.

The page uses Stet's look, icons, dialog, tabs, toasts, tooltips, shortcuts and range slider. It
leaves these parts:
- extra/sortable and extra/data_table, since a routine is dragged to a minute and not into an order,
  and the timeline has nothing to sort or filter.
- extra/zoomable and extra/panes, since the whole building has to stay in view, and its shape sets
  the layout.
- extra/undo, since it takes a whole document back, and *Undo* has to leave other routines alone.
- A toast for an edit's *Undo,* since that offer has no time limit, and would cover the editor or the
  rooms for as long as it lasted.
