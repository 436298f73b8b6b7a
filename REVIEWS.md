# Reviews

## 2027-01-09, at 4367283

Two bugs, both small and both in how counsel is handled. Each rows a move that the player didn't choose, and **Take back** undoes it. I found no wrong score, reply or sentence.

"The long game" is the one in TICKET.md: sea 77, against the Principality.

### What I tried

I drove the built page in Chromium, with keys, mouse and touch.

- Twelve whole games, three against each opponent, with random moves, asking, take-backs and reloads. I compared them with a model of my own, written in JavaScript: replies, scores, counsel, the lookout, the inquiry, the atlas's table and its sentences about the Admiral. Nothing differed.
- The ticket's case 4, and the longest sentences on the saved picture and a 320 px phone.
- Two windows taking turns, and asking in one while the other moves. A hidden tab, the Back button, full storage, a save cut short and a save with a refused move.
- Held keys on the buttons, double clicks and double taps, Caps Lock, and shortcuts behind a dialog and on the atlas.
- Slips planted in a copy, to see what the page's claims let through. The prover refused a save from another function, and asking that plays a move. It passed a take-back that wipes the record, a move that adds a false round to it, asking or returning that saves some other game, a wrong number in a sentence, and an extra sentence on the picture. The real code has none of those slips, but README.md called most of them ruled out, and is corrected.

### Bugs

**1. Holding Enter on "Ask the Admiral" rows the counseled move.**

- Input: open the long game's first 20 moves. Tab to **Ask the Admiral**, press Enter once, and hold it until the key repeats, which takes about half a second.
- Right answer: the counsel is shown and aimed, and it's still red's turn. README.md says that asking never moves a boat. Holding H, holding Space on that button, and holding Enter on **Take back** or **New game** each act just once.
- What it did: at the first repeat it rowed 3H10, and saved 21 moves. From the first 22 moves, the same press rowed red's last move, and the game ended 183 to 186.

**2. A mouse that hasn't left its point can knock the aim off the counsel.**

- Input: open the long game's first 20 moves, rest the mouse on G7, and reload. Press H, move the mouse by one pixel, still on G7, and press Enter.
- Right answer: it rows 3H10. README.md says that the pointer takes over the aim "once it moves to another point". Without the reload, the aim does stay on H10.
- What it did: it rowed 3G7, which drops red's haul from 15 to 9.
- It also happens after **Launch**, where that button lies over the chart, as in a 1920 × 950 window. Launch sea 77, press H and move one pixel. The aim jumps from E2 to M10, and Enter is refused as too far.

### For the owner to decide

- **Help can go unrecorded while a save can't be read.** With the save `{`, press H, reload, and row the counseled 1E2. The record is empty. README.md says so, but the ticket says that a reload keeps the record.
- **So can help when the storage is full.** The counsel is given, the page says that it couldn't save, and a reload forgets the asking.
- **Pressing Enter twice on "New game" abandons the game.** The second press launches a random sea, however soon it comes, and the old game can't be got back. The warning shows only between the two presses. A double tap that lands on **Launch** is ignored.
- **A save with a refused move is cut short with no notice.** With the long game's fifth move changed to 1M11, the page opens in round 3 and says nothing. It takes a damaged or edited save, and README.md's notice is only for one that can't be read at all.
