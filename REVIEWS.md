# Reviews

## 2027-01-08, at 4182315

Three bugs, all in saving, and each needs a full or damaged store. I found none in the morning's
rules, in editing or in *Do it now.* "The four routines" are those in TICKET.md's cases.

### What I tried

I played the built page in Chromium, at 1280 by 900 and on a 360 by 740 touch screen.
- About 7,300 random presses in 80 games, with no failure. After each, no lived minute had changed,
  the starts shown were those saved, and each step marked as done had been taken. The 1,934 presses
  of *Do it now* were compared with a model of the ticket, written apart from the code.
- Double clicks, a held Enter, keys inside dialogs, drags off the lane and past both ends, a drag as
  the routine begins, forgetting all four and getting them back, and an encore.
- Pausing, waking and declining to start afresh, whose proofs rely on the experimental page model.
- A store that was really full, a save cut short or misspelt, and two tabs with each.
- Names of Unicode spaces, markup and emoji (in the simulated browser).
- 300 routines of 25 steps, which load in about 2.5 s and skip to 8:40 in about 1.2 s.

### Bugs

**1. A tab stops saving for good if another tab saves after its own save failed.**
- *Input:* open the four routines in tabs A and B, and fill the site's storage. In A, make tea and
  save it as a routine, which rightly says that it couldn't be saved. Free the storage. In B, move
  "Parcel" a minute later, and close B. In A, skip to 8:40, which wins, and then reload.
- *Right answer:* the tea routine and the win are there. README.md says of a change that failed,
  "That tab still has it, and it's stored with the next save that works", and there's room again.
  Without B's move, the routine is stored.
- *What it did:* A stored nothing more, and never showed B's move. It went on saying that it couldn't
  save, even a new routine, with under 3 KB in use. The reload lost the routine, the win and that
  Tuesday.

**2. A game that's said to take a damaged save's place can still be lost.**
- *Input:* open the four routines in tab A, and from elsewhere cut the save to its first 90
  characters. A says "the game in this tab takes its place". Make tea in A. Then either reload A, or
  open tab B and skip to 8:40 there.
- *Right answer:* the 17 clues and four routines survive, as the notice and README.md say. A has the
  only good copy, and has played a minute since.
- *What it did:* either way A had a new game, with no routines, and only the 90 characters were kept.
  With B, A's routines and notebook emptied while it still showed that notice.

**3. A save with one damaged letter in a field's name loses every routine without a word.**
- *Input:* in the save of the four routines, change `"routines"` to `"routinez"`. Reload, and skip
  to 8:40. Misspelling `"playbook"` does the same.
- *Right answer:* the notice of a damaged save, since "no save is set aside without a word".
- *What it did:* it showed an empty timeline and no notice, and then saved over the routines. The old
  text went to `butter-side-up.replaced`, which neither the page nor README.md mentions.

### For the owner to decide

- **Should *Do it now* go ahead when another routine is due first?** This is README.md's open
  question, and it can cost a win. With the four routines, walk to the bakery and do "Door" now. A
  notice says that "Shoe" comes first, and you spend 8:12 waiting. "Door" is saved at 8:15, inside
  "Shoe", so this Tuesday and later ones are lost until you move it back. There's no *Undo.*
- **Should a losing ending name a stop that you've since put right?** Move "Parcel" to 8:36. Do
  "Shoe" now, wait until 8:14, do it now again, and skip to 8:40. The ending says that "Shoe" stopped
  at 8:12, though it then ran in full. It doesn't name "Parcel", whose stop lost the morning.
- **On a phone, should a stop's reason come into view?** Do "Door" now at 8:10. It stops at 8:11,
  with the red notice scrolled out of sight above and the row's remark cut off at the right.
- **On a phone, may a notice cover the clock and *Pause?*** The refusal in the ticket's case 4 does,
  and a refusal leaves a running clock running.
