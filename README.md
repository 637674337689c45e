# Butter Side Up Tuesday

A time-loop puzzle in an apartment building. Every Tuesday runs from 8:10 to 8:40, when Mr Pell's
toast lands butter side down. Find out why, and arrange a morning on which it doesn't.

It's a web page of HTML and SVG, written in Stet. Stet's pages are experimental, and this one has
been tried only in Chromium.

    stet run --watch      # serves it, with Node 22.15 or later
    stet prove            # proves the claims
    stet test             # runs the tests, some of them in Chromium
    stet test --scripts   # also checks the built page on small screens, with large text

## How to play

- **Explore.** Click a room to walk there. A walk takes a minute for each floor, and at least one,
  and anything else that you do takes a minute. You hear the whole building, but learn a clue only
  by being there. A noise that's worth a visit leaves a **?** on the timeline, which you can click
  on a later Tuesday to go and wait for it. That, or a minute on the timeline's ruler, stops the
  clock at its time, even in the middle of a routine. The side panel suggests choosing a room only
  while there's one that you can walk to.
- **Pause.** If the clock stops partway through a walk, a **?** or a wait on the ruler, *Let it run*
  takes that up again, and stops where it would have. Otherwise it runs towards 8:40. A **?** or a
  wait is over once its minute has come, and a plain walk once a routine interrupts it. A walk that
  would make you late goes on only if you untick or move the routine. Choosing something else to do,
  or taking over, replaces what was unfinished.
- **Remember.** Clues go in the notebook, which also has hints. Some give you new things to try.
- **Rehearse.** *Save a routine* keeps any stretch of this morning. On later Tuesdays you set off
  for its first step at the last minute, and it runs itself. Drag it to another time, untick it to
  leave it out, or press *Take over* to call it off for one morning. You can't take a walk that
  would make you late for it. If it's saved, moved or ticked once its start has passed, its row says
  that it waits for next Tuesday, unless there's a warning to show.
- **Seize the moment.** *Do it now,* in a routine's row, moves it to the earliest minute at which you
  could begin it, ticks it, and sets off.
- **Rework.** *Edit,* in a routine's row, pauses the clock and lists its steps, marking the one at
  which it stopped today. The red notice of a stop offers it too, and so does a losing ending, which
  names the first routine that stopped. Taking over isn't a stop.
- **Win,** in one of several ways, and *Take a bow* to see that morning retold, with a waltz. *Your
  winning morning* retells the latest win that's saved.

A deed's time, in the notebook as in the diary, is what the clock showed when you began it. The
notebook and the routines are kept in the browser. Starting afresh, from the help, forgets them, and
ends every offer to *Undo* in that tab.

A tab that had missed another's change goes by the routine as it now is. *Undo* after forgetting it
brings that one back, and its arrows count from that start.

### Doing a routine now

The new start allows for the walk from where you are, and for nothing else, so a step that's going to
fail does so when you get there. The start and the tick are saved. The press replaces any unfinished
walk, **?** or wait, and the clock then runs as it does after *Carry on.*

It works on a routine that has already run today, or that you've taken over from. If the routine has
just stopped at its first step, and would start here and now again, it stops there still, and no time
passes.

It's refused while any routine is partway through its steps, if the routine would run past 8:40, or
if another tab has removed it. A refusal says why, and changes nothing, so a running clock runs on.
At 8:40 the button is disabled. A tab that had missed another's edit does the routine as it now is.

It calls no other routine off, so it's also refused if another would come first. That's one that's
ticked, still to begin today, and due sooner, or at the same minute and in a higher row. The refusal
names it, and says to untick it first. A press that would start before the other goes ahead, even if
it makes that one late, and so does one that stops where it has just stopped.

### Editing a routine

- **Rename** it. As on saving, a name has up to 40 characters, and a blank one gets the suggestion.
- **Trim** the steps before the chosen one, or after it. The rest keep their minutes.
- **Add or remove a wait** between two steps, which shifts the later ones. An added wait is where the
  step before leaves you, and can't take the routine past 8:40. A wait at either end is trimmed instead.
- **Split** it before any step but the first. The second part is a new routine in the last row, with
  the same tick and the suggested name.
- **Join** a ticked routine to the next ticked one, unless they overlap or there's no time to walk.
  In the gap you wait, and then set off at the last minute. The earlier one keeps its name and row.

A refusal says why, and changes nothing. No edit is refused because a step would fail, but a routine
that's partway through its steps can't be edited or joined.

A routine whose steps have changed is like one that has been moved. Its row loses today's marks, and
it runs today only if its start hasn't passed. If it's edited or moved back to just the steps and
start that it ran with, it has its marks again, and no second go. Renaming changes only what it's called.

*Undo* puts back the routines that this tab's latest edit touched. It's in the editor, or else under
the timeline, until one of them is changed in any tab, or takes a step or stops in this one. Waking
doesn't end the offer, but a reload does.

The editor shows what another tab does to its routine, and closes with a notice if that's gone. An
edit that was aimed at a routine as it no longer is, in a tab that had missed the change, is refused.

## Limits

- A reload starts the morning again, so steps that aren't in a routine are lost.
- The save is in ordinary browser storage, where a crash, or two tabs saving in one instant, can
  lose the latest change.
- Two games aren't merged. If another tab saves while this one has changes that it couldn't store,
  the stored game wins. This tab shows it, says that its unsaved changes were lost, and saves as usual
  from then on. Today's steps stay.
- Damage that leaves a possible game, such as one digit changed for another, isn't noticed.
- A frozen tab can't replace a damaged save until it wakes, and by then another may have begun anew.
- A losing ending names the morning's first stop, even one that was since put right.
- Neither a move nor *Do it now* has an *Undo.*
- A notice can cover the clock or a button until it's dismissed.
- On a phone, a stop's notice may be scrolled out of sight.
- A few of Mr Pell's lines don't follow the morning.

## The rules that it keeps

These limits apply to all of the proofs below:
- They're about calls that don't panic, and never about what the page draws.
- They take the building as given. How long a walk takes, where the residents go, and what each deed
  requires and changes are only tested.
- That each button and dialog calls the right rule, for the right routine, is only tested.

A *report* is today's record of how a routine ended: it finished, it stopped, or you took over.

### The same actions at the same minutes make the same morning

**Proved:** two mornings that begin with the same steps are the same for as long as their steps
are. No morning goes past 8:40, or holds a step whose requirements weren't met.

### Pausing changes neither the steps of a walk, a "?" or a wait, nor when it ends

**Proved,** on Stet's experimental model of a page: a pause stops the clock, and leaves the morning
and what you'd asked for as they were.

**Only tested:** taking it up again. One test plays each kind straight through, and then with a stop
at every minute, and compares them.

### Only knowledge and routines survive a reset

Knowledge includes when and where you heard things, how many Tuesdays you've finished, and your
latest win.

**Proved,** with the first three relying on Stet's experimental model of a page:
- Waking puts the building back as it is at 8:10, with the clock stopped, and with no steps, running
  routine, reports or unfinished walk. It doesn't touch what's saved.
- The page saves only when it takes notes on a minute, changes your routines, starts afresh, or
  deals with a change that something else has made to the save.
- It starts afresh only after you've answered yes to a question.
- Taking notes on a minute adds just the clues that you were shown, and loses none. It keeps just the
  latest time and place at which each scene with a clue was heard, counts a Tuesday at 8:40, and
  replaces your win only with another.

**Only tested:** that *Wake up again* wakes you, that notes are taken once on each minute, that each
save changes only what it's for, and that what's saved is read back after a reload. One test checks
that waking after a busy morning shows the same text as a reload, which covers what the views keep
for themselves.

### A routine stops and explains itself at the first step that no longer works

A second tab can move or edit a routine that's running in the first. That run goes on as it was, and
if the new start falls within it, the explanation is "It was already running."

**Proved, about the timeline:**
- A saved routine holds exactly the stretch that was chosen, at the minutes when it was done.
- Moving or unticking one changes only its start or its tick. Forgetting removes only that one, and
  hands it over as it was saved. Restoring a routine puts it back in its old row.
- No two routines share an id, and no edit frees an old id for a new routine.
- The running order has just the ticked routines, with the sooner first, or the higher row in a tie.

**Proved, about the morning:**
- A routine that has begun is in charge until it ends or stops. Otherwise the next one takes charge at
  the last minute at which you could set off, and each minute's walk takes you nearer.
- In any other minute your own step is taken, if it can be and wouldn't make you late.
- If there's time to get to the next routine, no step takes that away. Moving or ticking one can
  still leave too little time, and so can the routine before it.
- If a routine's step can be taken, it is, and any other that starts then is told to give way.
- If it can't, the routine stops there, and the morning is unchanged. Its earlier steps were all
  taken at their minutes, and the requirement that it names didn't hold.
- If a routine says that you were busy with another, you did spend that minute on the other's step.
- The clock never says that you took over. Taking over calls off just the routine that's in charge.
- A routine that has stopped gets no second go that morning, unless its start or its steps change.
- The clock never passes a ticked routine's start without running it or reporting on it, and none is
  dropped halfway without a report.
- No earlier minute is ever changed. Nor is a report, except that *Do it now* can take back a
  take-over that came before the routine's first step.
- A ticked routine whose start has passed has begun, has a report, or waits for next Tuesday. One
  that waits isn't in charge, and has no step marked as done.
- Skipping always gets the morning to 8:40, with a report on each ticked routine that was to come.

**Checked when a save is read:** that its routines fit in the morning, and that their ids are in
order and below the next one. A save that fails is treated as unreadable.

**Only tested:** that the page gives the clock every ticked routine, that starting afresh keeps old
ids out of use, when the clock pauses, which rooms are disabled, the explanations' words and when
they show, the timeline's remarks, how long *Undo* is offered, that it restores what forgetting
handed over, and play in two tabs. Each kind of refusal is read in a test that gets there by a
player's steps.

### An edit changes just what it says, and never the past

**Proved, about each edit:**
- Renaming changes only the name. A trim or a split leaves each step that stays at its old minute,
  and a split loses none. Adding or removing a wait keeps the start, and the other steps in order.
- A join keeps both routines' steps at their minutes. Each minute between them is a wait, or from the
  last minute at which you could set off, a walk, and these bring you to where the later one begins.
- A trim, a wait or a split is possible just where "Editing a routine" says, and a join just when
  there's time for the walk. The next routine is the first ticked one after it in running order.

**Proved, about the timeline and the morning:**
- An edit replaces only the routine that it was aimed at, and the next if it's a join. Those were
  still in the save as they were seen, and neither was under way. A refusal changes nothing.
- *Undo* works only if the routines that the edit touched are as it left them. It puts back what
  they were, and changes no other.
- Whatever has been done to a routine, each step that counts as done was taken today, at its minute.
- The stop that a losing ending names is the morning's earliest, and is never a take-over.

**Checked whenever a routine is made:** that it has a step, and lies within 8:10 to 8:40.

**Only tested:** that after any split or join, a morning with no stops is the same when it's left to
itself from 8:10. The tests try every split and join of generated timelines, and a join between each
pair of rooms. These are only tested too:
- That the edit you asked for is the one that reaches the timeline, that it isn't refused without
  cause, and that an unticked routine can't be joined.
- That *Undo* still works after other routines have changed, and when its offer ends.
- That the editor knows which routine is under way, and leaves today's steps alone.
- That every step that was taken is marked as done.
- What a routine is renamed to, the words for refusals, two tabs, the keyboard and the phone.

### *Do it now* changes one start and one tick, and never the past

**Proved, about the timeline:**
- It changes only that routine's start and tick. The start is this minute plus the walk there, and no
  other way of walking is quicker.
- It's refused just when a routine is partway through, this one is gone or would run past 8:40, or
  another would come first, as "Doing a routine now" says. A refusal changes no routine.
- If it goes ahead, it's the very next routine to begin, unless it has just stopped at that start.

**Proved, about the morning:**
- Taking back a take-over changes no lived minute, and drops no other report.
- Nothing that the routine did earlier today keeps it from running, unless it has stopped at this
  very minute.
- If no other routine is due first, you set off for it or try its first step in this minute.

**Only tested:** that the press as a whole leaves today's steps alone and replaces what was
unfinished, that a refusal leaves the clock and an unfinished wait as they were, which routine it
names, when the clock stops, the notices, two tabs, the keyboard and the phone.

### Nothing is called saved when it isn't, and no save is set aside without a word

If the browser won't store a routine, an edit, an edit's *Undo* or what *Do it now* changes, the page
says that it couldn't be saved. That tab still has it, and it's stored with the next save that works,
unless another tab saves first (see "Limits").

A save that can't be read, or that has a misspelt field in place of the notebook or the routines,
isn't repaired, and a notice says so until it's dismissed. If the page opens on one, a new game
begins. If the save is damaged while the page is open, that tab's game is stored in its place at
once. If there's no room for it, the notice says that instead, and the game counts as a change that
couldn't be stored. The old text stays where it is until a save works, which moves it to
`butter-side-up.unread`, with a number after that if the name is taken. A reload shows the notice
again only until then.

**Checked by the compiler:** only two functions write to storage. One makes this tab's changes, and
the other deals with a change from outside.

**Only tested:** that the first calls the second before each change, all of these notices, and that
the old text is kept. One test draws sessions of full storage, damage and another tab's saves, heard or
missed, and compares the page and the save with a plain model.

### Every button is in reach, from 320 wide and with font sizes up to 24

The welcome and the help open at their top, with their buttons in view. The picture's frame grows to
fit an ending, so you may have to scroll the page.

**Only tested:** test/buttons_in_reach.mjs shows each screen in Chromium, at eight sizes and three font
sizes. Each button has to scroll into view whole, with nothing over its middle, and no ending may be
cut off. The other script in test/ checks how the two dialogs open.

### The puzzle

**Proved:** the toast lands butter side up exactly when Mr Pell is up the ladder and isn't jogged.

**Only tested:** that it can be won, in two ways that were worked out by hand, and that each hint
leads to its clue. Each time in the notebook's notes is found by playing, and compared with the
words. One test tries every step in every world that can be reached, merging those that differ only
in times that no longer matter. It checks that no person skips a floor, that each scene's star is in
the building, that no morning is won with a slam, a startled dog or a hungry pigeon, and that Gus
refuses hot tea only for the reason in the notebook, or because you have the ladder. What the page
draws, and how it handles clicks and keys, is only tested. No test listens to the waltz.

## The code

| In site/src | |
|-|-|
| rules/ | The building, the morning, routines and knowledge, with no vars or views |
| words/ | The diary, the verdict and the retelling. This and rules/ give the puzzle away |
| game.stet | The page's state, and its clock |
| art/ | The pictures |
| ui/, app.stet | The views |

The page uses Stet's look, icons, dialog, tabs, toasts, tooltips, shortcuts and range slider. It
leaves these parts:
- extra/sortable and extra/data_table, since a routine is dragged to a minute and not into an order,
  and the timeline has nothing to sort or filter.
- extra/zoomable and extra/panes, since the whole building has to stay in view, and its shape sets
  the layout.
- extra/undo, since it takes a whole document back, and *Undo* has to leave other routines alone.
- A toast for an edit's *Undo,* since that offer has no time limit, and would cover the editor or the
  rooms for as long as it lasted.
