# Reviews

Bugs 1 to 8 below have been fixed, and the owner has settled the question about *Do it now.*

## 2027-01-08, at 4182315

Three bugs, all in saving, and each needs a full or damaged store. I found none in the morning's
rules, in editing or in *Do it now.* "The four routines" are those in TICKET.md's cases.

### What I tried

I played the built page in Chromium, at 1280 by 900 and on a 360 by 740 touch screen.
- About 7,300 random presses in 80 games, with no failure. After each, no lived minute had changed,
  the starts shown were those saved, and each step marked as done had been taken. The 1,934 presses
  of *Do it now* were compared with a model of the ticket, written apart from the code.
- Double clicks, a held Enter, keys inside dialogs, drags off the lane and past both ends, a drag as
  the routine begins, forgetting all four and getting them back, and an encore.
- Pausing, waking and declining to start afresh, whose proofs rely on the experimental page model.
- A store that was really full, a save cut short or misspelt, and two tabs with each.
- Names of Unicode spaces, markup and emoji (in the simulated browser).
- 300 routines of 25 steps, which load in about 2.5 s and skip to 8:40 in about 1.2 s.

### Bugs

**1. A tab stops saving for good if another tab saves after its own save failed.**
- *Input:* open the four routines in tabs A and B, and fill the site's storage. In A, make tea and
  save it as a routine, which rightly says that it couldn't be saved. Free the storage. In B, move
  "Parcel" a minute later, and close B. In A, skip to 8:40, which wins, and then reload.
- *Right answer:* the tea routine and the win are there. README.md says of a change that failed,
  "That tab still has it, and it's stored with the next save that works", and there's room again.
  Without B's move, the routine is stored.
- *What it did:* A stored nothing more, and never showed B's move. It went on saying that it couldn't
  save, even a new routine, with under 3 KB in use. The reload lost the routine, the win and that
  Tuesday.

**2. A game that's said to take a damaged save's place can still be lost.**
- *Input:* open the four routines in tab A, and from elsewhere cut the save to its first 90
  characters. A says "the game in this tab takes its place". Make tea in A. Then either reload A, or
  open tab B and skip to 8:40 there.
- *Right answer:* the 17 clues and four routines survive, as the notice and README.md say. A has the
  only good copy, and has played a minute since.
- *What it did:* either way A had a new game, with no routines, and only the 90 characters were kept.
  With B, A's routines and notebook emptied while it still showed that notice.

**3. A save with one damaged letter in a field's name loses every routine without a word.**
- *Input:* in the save of the four routines, change `"routines"` to `"routinez"`. Reload, and skip
  to 8:40. Misspelling `"playbook"` does the same.
- *Right answer:* the notice of a damaged save, since "no save is set aside without a word".
- *What it did:* it showed an empty timeline and no notice, and then saved over the routines. The old
  text went to `butter-side-up.replaced`, which neither the page nor README.md mentions.

### For the owner to decide

- **Should *Do it now* go ahead when another routine is due first?** This is README.md's open
  question, and it can cost a win. With the four routines, walk to the bakery and do "Door" now. A
  notice says that "Shoe" comes first, and you spend 8:12 waiting. "Door" is saved at 8:15, inside
  "Shoe", so this Tuesday and later ones are lost until you move it back. There's no *Undo.*
- **Should a losing ending name a stop that you've since put right?** Move "Parcel" to 8:36. Do
  "Shoe" now, wait until 8:14, do it now again, and skip to 8:40. The ending says that "Shoe" stopped
  at 8:12, though it then ran in full. It doesn't name "Parcel", whose stop lost the morning.
- **On a phone, should a stop's reason come into view?** Do "Door" now at 8:10. It stops at 8:11,
  with the red notice scrolled out of sight above and the row's remark cut off at the right.
- **On a phone, may a notice cover the clock and *Pause?*** The refusal in the ticket's case 4 does,
  and a refusal leaves a running clock running.

## 2027-01-08, a second look, at cbc1353

Five more bugs, numbered on from those above. One is in the puzzle, one needs two tabs, and three are
in the layout. None loses saved work. The code hasn't changed since the review above, so I didn't try
its bugs again.

### What I tried

I played the built page in Chromium, where the first review hadn't looked.
- I read each note, hint, refusal and diary line against the rules, and played those that looked wrong.
- The endings and the performance at 16 sizes from 320 to 1920 wide, and with larger text. The dialogs
  at six sizes. Dark mode and forced colours.
- 5,800 random presses in 29 games, shared between two tabs with a healthy store. Nothing failed, and
  after each press both timelines showed what was saved.
- The slider in *Save a routine* by mouse and by touch, double taps, and four pins on one minute.
- Storage that's blocked or cleared, and coming back by *Back* after another tab's changes.
- Names with a NUL, half an emoji, a right-to-left mark or too many letters, through a reload.

### Bugs

**4. Gus won't lend the ladder when all that the notebook asks for is true.**
- *Input:* in a new game, go to the lobby and talk to Gus. The notebook says, "Once the ladder’s in the
  boiler room, Gus will lend it for hot tea." Wait until 8:18, take the ladder, and stand it up in the
  boiler room. Go to your flat, make tea, and go back to the boiler room. It's 8:26.
- *Right answer:* he trades, since he's there with the ladder and your tea is hot. If he isn't meant
  to, the note mustn't promise it, and the refusal must name what's missing.
- *What it did:* it refused *Trade tea for the ladder* with "The ladder is standing in the boiler
  room.", which is the note's own condition. *Take the ladder* was refused too, as Gus was there. It
  was the same at 8:33 and 8:34. If Gus carries the ladder there himself, the trade is offered at 8:33.

**5. With large text or a narrow screen, a winning ending cuts off its buttons.**
- *Input:* on a 360 by 740 touch screen, with the browser's font size at 24 in place of 16, open the
  four routines and skip to 8:40.
- *Right answer:* *Wake up again* can be seen and pressed, since no other control starts the next Tuesday.
- *What it did:* the button was wholly hidden below the picture's edge, and a swipe didn't bring it up,
  so by touch it takes a reload to go on. The performance's *Encore* was hidden too, as it was at font
  size 20 in a 960 by 900 window. At the usual font size and 320 by 568, 7 of its 44 pixels showed.

**6. *Take a bow* can retell a morning other than the one that you've just won.**
- *Input:* open the four routines in tab A, and skip to 8:40. In tab B, make tea and skip to 8:40, which
  also wins. In A, press *Take a bow.*
- *Right answer:* A's morning, which has no tea. README.md says "*Take a bow* to see that morning retold".
- *What it did:* it told B's, with "You pour a mug of tea from a showy height" at 8:10. If B starts afresh
  instead, A's performance stays at 8:10 with nothing to tell, and *Skip to the toast* is disabled.

**7. On a phone, the welcome opens scrolled to its end, past the goal of the game.**
- *Input:* open a new game on a touch screen with 375 by 553 for the page, or 740 by 360.
- *Right answer:* it opens at its top. "Make it land butter side up." is there, and isn't in the help.
- *What it did:* the picture, the heading, the story and the goal were all out of sight above, with
  *Wake up* in view. At 360 by 740 the picture and heading were. The help opens at its end too.

**8. In a window 900 to about 975 wide, the top bar runs off the right edge.**
- *Input:* open the four routines in a window 900 by 700. Or win with them at 960 by 800.
- *Right answer:* the bar fits, as it does at 899 and at 1000.
- *What it did:* *Skip to 8:40* was cut off, by 50 pixels at 900, and the whole page scrolled sideways.
  The exact widths depend on the fonts.

### For the owner to decide

- **Should what's said follow the morning more closely?** Forget "Parcel", wait until 8:38, and warn
  Mr Pell. He has just said "That clock is SLOW" and gone up the ladder, and now says that his clock
  "has never been wrong. If it were, I’d be up the nearest ladder". If you're holding the ladder in
  his kitchen at 8:38, he "looks about for a ladder, and there isn’t one".
- **Should a move have an *Undo?*** At 360 wide, "Ladder" can fill all that's seen of its lane. A swipe
  there to scroll the timeline moved it from 8:28 to 8:26 and saved that, with no notice.
