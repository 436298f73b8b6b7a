# Reviews

## 2027-01-09, at 4367283

Two bugs, both small and both in how counsel is handled. Each rows a move that the player didn't choose, and **Take back** undoes it. I found no wrong score, reply or sentence.

"The long game" is the one in TICKET.md: sea 77, against the Principality.

### What I tried

I drove the built page in Chromium, with keys, mouse and touch.

- Twelve whole games, three against each opponent, with random moves, asking, take-backs and reloads. I compared them with a model of my own, written in JavaScript: replies, scores, counsel, the lookout, the inquiry, the atlas's table and its sentences about the Admiral. Nothing differed.
- The ticket's case 4, and the longest sentences on the saved picture and a 320 px phone.
- Two windows taking turns, and asking in one while the other moves. A hidden tab, the Back button, full storage, a save cut short and a save with a refused move.
- Held keys on the buttons, double clicks and double taps, Caps Lock, and shortcuts behind a dialog and on the atlas.
- Slips planted in a copy, to see what the page's claims let through. The prover refused a save from another function, and asking that plays a move. It passed a take-back that wipes the record, a move that adds a false round to it, asking or returning that saves some other game, a wrong number in a sentence, and an extra sentence on the picture. The real code has none of those slips, but README.md called most of them ruled out, and is corrected.

### Bugs

**1. Holding Enter on "Ask the Admiral" rows the counseled move.**

- Input: open the long game's first 20 moves. Tab to **Ask the Admiral**, press Enter once, and hold it until the key repeats, which takes about half a second.
- Right answer: the counsel is shown and aimed, and it's still red's turn. README.md says that asking never moves a boat. Holding H, holding Space on that button, and holding Enter on **Take back** or **New game** each act just once.
- What it did: at the first repeat it rowed 3H10, and saved 21 moves. From the first 22 moves, the same press rowed red's last move, and the game ended 183 to 186.

**2. A mouse that hasn't left its point can knock the aim off the counsel.**

- Input: open the long game's first 20 moves, rest the mouse on G7, and reload. Press H, move the mouse by one pixel, still on G7, and press Enter.
- Right answer: it rows 3H10. README.md says that the pointer takes over the aim "once it moves to another point". Without the reload, the aim does stay on H10.
- What it did: it rowed 3G7, which drops red's haul from 15 to 9.
- It also happens after **Launch**, where that button lies over the chart, as in a 1920 × 950 window. Launch sea 77, press H and move one pixel. The aim jumps from E2 to M10, and Enter is refused as too far.

### For the owner to decide

- **Help can go unrecorded while a save can't be read.** With the save `{`, press H, reload, and row the counseled 1E2. The record is empty. README.md says so, but the ticket says that a reload keeps the record.
- **So can help when the storage is full.** The counsel is given, the page says that it couldn't save, and a reload forgets the asking.
- **Pressing Enter twice on "New game" abandons the game.** The second press launches a random sea, however soon it comes, and the old game can't be got back. The warning shows only between the two presses. A double tap that lands on **Launch** is ignored.
- **A save with a refused move is cut short with no notice.** With the long game's fifth move changed to 1M11, the page opens in round 3 and says nothing. It takes a damaged or edited save, and README.md's notice is only for one that can't be read at all.

## 2027-01-09, at 73efbfe

Two more bugs, both in which point a tap picks. Each rows a move that the player didn't choose, and **Take back** undoes it. The code hasn't changed since the review above, so its two bugs are still open.

### What I tried

I drove the built page in Chromium, and looked where that review didn't.

- Whether a tap rows the move that's drawn and previewed under it, on screens from 280 to 412 px wide, in two fonts. That found both bugs.
- Sixty random games between friends, many with waters that are only a line, against a model of my own. The gazette, the plates' captions and hauls, the rope's figures and the screen reader's description of the chart all matched.
- About 1,900 random keys, clicks, two-finger touches and pauses in two windows, without waiting for boats to arrive. Both windows and a reload always agreed afterward, and the game could go on.
- A whole game with the browser's storage blocked. Unsaved moves in full storage, while another window reloads, asks and turns the lookout on and off.
- Seventeen odd sea numbers, sorting the table by each column, the atlas's slider, taking back while the picture saves, and double clicks on both **Return** buttons at six sizes.
- Dark mode, a phone on its side, and a processor six times slower, on which asking and the Empire's reply held up the page for under 0.2 seconds at a time.

### Bugs

**1. On a narrow screen, the chart jumps under a finger, and a tap rows to the point north of it.**

- Input: open the long game's first 20 moves on a touch screen 288 px wide, which is a 360 px phone zoomed to 125%. Tap boat 3 at H9, and then tap the very center of G7, without moving the finger.
- Right answer: it rows 3G7, as it does at 320 px. README.md says to "click the boat and then the mark", and that the page shows what a move would do before it's made.
- What it did: while the finger was down, the page said "Row to G7", and the chart dropped by 23 px. On lifting, it rowed and saved 3G6. At 288 px, 66 of that position's moves made the chart jump.
- Another input: from the first 14 moves, tap F1 and then D2. It rowed 1D1, at 280, 288 and 300 px.
- The width depends on the device's fonts. Those figures are for Liberation Serif, in which I saw no jump at 312 px or more. With just the wider DejaVu fonts installed, the first input also failed at 320 px, and the second at 320, 360 and 375 px. I had no real phone to try.

**2. Pressing an arm of the Admiral's star rows a different move.**

- Input: launch sea 77 on a 390 px phone, and tap **Ask the Admiral**, who counsels 1E2. Tap inside the star's right arm, 17 px right of its center and 5 px up.
- Right answer: it rows 1E2. The page's rules say "Press Enter or the star to row it".
- What it did: it rowed 1F2, for a haul of 2 in place of 4. The left arm rowed 1D2, both lower arms rowed 1E3, and the top arm rowed nothing. The star's middle works, but about a third of its area, and nine tenths of its green outline, pick another point.
- A mouse does the same, though it previews the other move first.

### For the owner to decide

- **After a refused click, leaving the chart doesn't aim at the star again.** From the long game's first 20 moves, press H, click A1, point at G8 and move the mouse off the chart. The page goes back to saying "A1 is too far", and Enter does nothing until the boat is aimed again. A comment in the code shows that this is meant, but README.md's rule for counsel has no such exception.
