# Butter Side Up Tuesday

A time-loop puzzle in an apartment building. Every Tuesday runs from 8:10 to 8:40, when Mr Pell's
toast lands butter side down. Find out why, and arrange a morning on which it doesn't.

It's a web page of HTML and SVG, written in Stet. Stet's pages are experimental, and this one has
been tried only in Chromium.

    stet run --watch    # serves it, with Node 22.15 or later
    stet prove          # proves the claims
    stet test           # runs the tests, some of them in Chromium

## How to play

- **Explore.** Click a room to walk there. A walk takes a minute for each floor, and at least one,
  and anything else that you do takes a minute. You hear the whole building, but learn a clue only
  by being there. A noise that's worth a visit leaves a **?** on the timeline, which you can click
  on a later Tuesday to go and wait for it.
- **Remember.** Clues go in the notebook, which also has hints. Some give you new things to try.
- **Rehearse.** *Save a routine* keeps any stretch of this morning. On later Tuesdays you set off
  for its first step at the last minute, and it runs itself. Drag it to another time, untick it to
  leave it out, or press *Take over* to call it off for one morning.
- **Win,** in one of several ways, and *Take a bow* to see that morning retold, with a waltz.

The notebook and the routines are kept in the browser. A reload starts the morning again.

## The rules that it keeps

### The same actions at the same minutes make the same morning

**Proved:** two mornings that begin with the same steps are the same for as long as their steps
are. No morning goes past 8:40, or holds a step whose requirements weren't met.

### Only knowledge and routines survive a reset

**Proved:** a new day has no steps, no running routine and no reports. Learning never loses a clue.

**Only tested:** that the page really starts a new day when you wake or reload, and keeps the
notebook and the routines. Knowledge includes when and where you heard things, how many Tuesdays
you've finished, and your latest win.

### A routine stops and explains itself at the first step that no longer works

**Proved:**
- A saved routine holds exactly the stretch that was chosen, at the minutes when it was done.
- If a routine's step can't be taken, the routine stops there, and the morning is unchanged. Its
  earlier steps were all taken at their minutes, and the requirement that it names didn't hold.
- A routine that has stopped doesn't run again that morning, unless it's moved to a new time.
- The clock never passes a routine's start without running it or reporting on it, and none is
  dropped halfway without a report.

**Only tested:** which routines the timeline hands to the clock, that one goes on while it can, which
requirements each deed has, the words of the explanations, the walk to a routine's first step, and
overlaps. If two routines overlap, the one that began first goes on, or the older one in a tie, and
the other stops and says so.

### The puzzle

**Proved:** the toast lands butter side up exactly when Mr Pell is up the ladder and isn't jogged.

**Only tested:** that it can be won, in two ways that were worked out by hand, and that each hint
leads to its clue. One test tries every step in every world that can be reached, merging those that
differ only in times that no longer matter. It checks that no person skips a floor, and that no
morning is won with a slam, a startled dog or a hungry pigeon. All that the page draws and handles
is only tested. No test listens to the waltz.

## The code

| In site/src | |
|-|-|
| rules/ | The building, the morning, routines and knowledge, with no vars or views |
| words/ | The diary, the verdict and the retelling. This and rules/ give the puzzle away |
| game.stet | The page's state, and its clock |
| art/ | The pictures |
| ui/, app.stet | The views |

The page uses Stet's look, icons, dialog, tabs, toasts, tooltips, shortcuts and range slider. It
leaves these parts:
- extra/sortable and extra/data_table, since a routine is dragged to a minute and not into an order,
  and the timeline has nothing to sort or filter.
- extra/zoomable and extra/panes, since the whole building has to stay in view, and its shape sets
  the layout.
