# The Republic of Rowboat

This is a game for a web page. You have declared three rowboats and a buoy to be a sovereign state, and the rope around them is your border. Row outward for fish, or drive a wedge into your neighbor's grounds. After twelve rounds the page draws a pompous atlas of it all, which you can save as a picture.

It's written in Stet, whose pages are experimental, and has been tried only in Chromium.

    stet run --watch    # serves it at http://127.0.0.1:8080
    stet test           # needs Node 22.15 or later, and Chromium
    stet prove
    stet release        # writes the site to site/dist

## How to play

Drag a boat to a gold mark, or click the boat and then the mark. With a keyboard, 1, 2 and 3 pick a boat, the arrows aim and Enter rows. The chart and both hauls show what a move would do before you make it. **New game** offers three rivals, or a friend at the same screen, on any of 9,999 seas.

Here is a first round to try.

1. Press **New game**, choose the Principality of Pedalo, type 77 for the sea and press **Launch**.
2. Press 1 to pick your boat at C4, and then right, right, up and up. The page says "Row to E2: your haul rises from 2 to 4, and the Principality’s stays at 2."
3. Press Enter. The Principality replies by rowing to I10, and the gazette says "Round 1: the Republic lands 4, the Principality 4".

The game is saved in your browser, and moves can be taken back. **Lookout** (L) shows a wedge coming, **Ask the Admiral** (H) suggests a move, and after a defeat **Hold an inquiry** says where the war was lost.

## The rules

### The game

- In each of twelve rounds, the red Republic moves one boat, the blue nation moves one boat, and then both land their fish. Whoever lands more in all wins, and there can be a tie.
- A boat goes to a free point of the grid, at most four leagues away. A league is one step of the grid. The buoy never moves, and nobody may pass.
- A nation's waters are what a tight rope around its four vessels encloses. A ground that's exactly on the rope is inside, for either nation, even if the waters are only a line. A ground that both nations enclose scores for neither.
- The rope is 16 leagues long, and gains one each round. A move that needs more is refused. A fleet needs the length of its border, with each side rounded up to a millionth of a league. Waters that are only a line have two sides, out and back.
- A ground starts with one fish. It gains one after each round in which just one nation held it, up to three, and otherwise goes back to one.
- A ground that's under a boat gets a tag on every map, which shows each of its fish in the holder's color, and no numeral. Disputed fish are gray and struck out.

### The rivals

- A rival tries every legal move. Its profit is the fish that its rope would enclose, less those in dispute. Separately, it credits itself with 60% to 90% of the disputed fish for keeping them from you, and that's why it drives wedges. Of moves that it rates the same, it takes the one that needs the least rope, which keeps a wedge thin.
- The Duchy counts one haul, and takes off a little for a long row. The Principality counts two hauls and the Empire three, as if the shoals grew in peace, but never one after the twelfth round. The Empire also adds the best move that it could make next, once the shoals have grown, as if you stayed still.
- On the game's last move, a rival wins if it can, and otherwise ties if it can. Among the moves with that result it chooses as always, so it doesn't chase a wider margin.

### The Admiralty

Looking out, asking and holding an inquiry never move a boat. The lookout reports, and the Admiral counsels, on a person's turn and at no other time.

- **The lookout** starts off, and its button or L turns it on and off. It goes by the move that's previewed or, with no legal move in hand, by the boats as they stand.
- A ground is in danger if the mover holds it alone, and the other nation could dispute it by one legal move on its next turn. A haul follows blue's move, so blue's dangers go by the next round's shoals and rope, and in round 12 it has none. They're listed by column and then by row, and each has a warning triangle on the chart.
- The worst wedge, outlined with a zigzag, is the move that would spoil the most of those fish. Ties go to the least rope, then the lowest boat, the northmost point and the westmost.
- **Counsel** is the move that the Empire would choose in the mover's place. It's named, picked and aimed, and Enter rows it. Its words and its star stay until the position changes or a game is launched. The star is solid, with the boat's number, while that boat is aimed at it, and is otherwise hollow.
- **The inquiry** is offered by the atlas of a game that was lost or tied against a rival. It finds the latest round from which red would have won by following counsel to the end, against the rival's real replies. A tie isn't a win. It stops if the game changes.
- Returning to that round first warns that it replaces the atlas. It drops every move from red's in that round onward, and saves as a take-back does.

### Owning up

- A nation has consulted the Admiral in a round if its player asked during that turn, whichever move was then rowed. Asking twice counts once. Asking when it's no person's turn doesn't count, and nor does the lookout, an inquiry or happening on the Admiral's move.
- Taking back and returning to a round keep the record of those rounds. Launching a game wipes it, even on the same sea.
- Under its verdict, the atlas and its picture give a sentence for each nation that consulted, red's first, and never one for a rival. It never names a round in which that nation didn't ask. The rounds are in rising order: "The Republic consulted the Admiral in round 11.", "in rounds 11 and 12.", "in rounds 8, 9 and 12." or, for all twelve, "in every round."
- Owning up costs no fish. The same moves give the same replies, scores and verdict, whatever the record says.

### Saving

- A game is saved as its sea's number, its opponent, its moves and its record, so a sea's layout must never change. Every game that has been saved must still open, with the same moves, and one that has no record starts with an empty one. A saved move stays as it was played, and taking one back has no redo.
- Asking is saved at once, and changes only the record. The lookout and the inquiry don't change the saved game. The browser remembers apart from it whether the lookout is on, and an inquiry's finding isn't saved.
- While the storage is full, the game goes on, counsel is still given, and the page says that it couldn't save. The next save that works, even one made by asking, stores all that was left unsaved. A reload before that forgets it.
- If the save can't be read, the page shows a fresh game and says so. The notice stays, and the save is left as it is, until the player moves or launches a game. Asking meanwhile is saved with the first move, so a reload before that forgets it.
- A tab only saves over the game that it shows. If another tab has changed the game first, this one shows that game, and drops its own move, take-back or request for counsel. **Launch** then has to be pressed again.

### Input

- A tap or click never rows anywhere but to the point that it pressed. Every part of the Admiral's star picks the counseled point, and it covers no other point's square. A press that moves more than 8 px is a drag, and rows to where it ends.
- Aiming never moves the chart, at any width from 280 px and in any font. Both hauls and their changes can be read meanwhile.
- The pointer takes over the aim from counsel once it moves to another point, or clicks any. Where the page can't tell which point the mouse was resting on, as after a reload, it takes the first that it sees it on.
- When the pointer leaves the chart, the counseled boat is aimed at the star again if it's still picked. But after a refused click, leaving shows the refusal instead.
- A held key acts once, even if it has moved the focus, so rowing after **Ask the Admiral** takes a fresh press. The arrows repeat.
- **New game** opens with the focus on the chosen opponent. It warns that it will abandon an unfinished game, or replace a finished game's atlas. While it shows either warning, Enter on an opponent launches nothing. **Launch**, and Enter in the sea's number, still do. Apart from those two, only **Return** lets Enter in a dialog throw away moves.

## What's proved

These hold for every input, in calls that return. Those about the page's moves, its saves and its picture rely on Stet's model of a page, which is experimental. Each is proved for whatever game it's given, and the next section says where the proofs stop.

- **Waters and rope.** A point is outside a nation's waters exactly when a straight line parts it from all four vessels, so the waters are what a tight rope encloses, with the rope itself. The rope is measured and grows as the rules say, and no fleet ever needs more than it has.
- **Scoring.** Each ground is counted once: for one nation, as disputed, or as open. An overlap earns nothing. If the nations swapped fleets they would swap hauls, so both have the same rule for borders. A score changes only at the end of a round, by that round's haul, and the leader is the nation with more fish.
- **Shoals.** They start, grow and shrink as the rules say, once a round and after the haul. No ground moves, appears or goes during a game.
- **Turns.** A move is accepted exactly when the game isn't over, and the point is free, in reach and within the rope. It moves that one boat and no other vessel, and passes the turn. A refused move changes nothing. There are at most 24 turns, every vessel is on a grid point, and no two ever share one.
- **The rivals.** A rival weighs every legal move, and no other. It counts the grounds that it would hold alone in full, those in dispute at 60% to 90%, and no haul after the twelfth round. Only the Empire looks a move ahead. A rival chooses by its rating and then by the least rope, but on the game's last move it wins if it can, and otherwise ties if it can.
- **Who moves.** Each opponent plays as the rival of its own name. A move is either that rival's choice, or a player's move that the rules have allowed. A rival's reply is exactly one move, unless it's stopped first, as by a take-back.
- **Saved games.** A saved game is replayed from its sea, move by move, until one is refused. A new move keeps the accepted ones before it. Taking back drops just the last person's move and any rival's reply, and returning to a round keeps just the moves before it. Only a move, a take-back, asking, returning and a launch can save the game, and apart from the page's views, only a rival's reply does.
- **The lookout.** It lists every ground in danger and no other, in order, and finds the worst wedge and its fish. Once the move is rowed, no reply can dispute a ground that the lookout left out for that move, or spoil more fish than it said.
- **Counsel.** It's the move that the Empire would choose in the mover's place, and is legal.
- **The inquiry.** There's one exactly for a finished game that red lost or tied against a rival. If red follows counsel from the round that it finds, the first move is the one that it names, and red wins by exactly the score that it gives. No later round wins, and it finds none only if no round does.
- **Help moves no boat.** The lookout, asking and an inquiry never play a move themselves, and only asking saves the game. Whatever it saves has the sea, the opponent and the moves of the game that the page has open. Saving passes on just the game that it's given, as far as the line that hands it to Stet's storage slot, whose text a claim can't see.
- **Owning up.** Recording a request for counsel adds just the turn that's being played, and changes no move or score. The rules for moving, taking back and returning to a round keep the record. Each person's nation that's in the record gets one sentence, red's first, made from just its own rounds in rising order, and a rival gets none.
- **The atlas.** It's made from the turns that were played, with one plate for each round, in order. The verdict gives both scores, and names the nation with more fish, or a tie. The saved picture has those rounds in that order, that verdict, each plate's title and each sentence about the Admiral.

## What's only tested

These rules rest on tests alone. The page's tests run in Chromium.

- **The page's use of the rules.** Except for what asking saves, no proof says that the page gives a rule the current game, at the right moment, and then shows or saves the answer. Nor does one say what each key and button does, that each nation moves only on its own turn, or that a player moves only once.
- **Input.** Every rule under that heading is only tested. The chart's stillness is tested in windows from 220 to 844 px wide. Tests have one font and no scrollbars, so four more fonts and a desktop's scrollbar were tried by hand.
- **The seas.** Each has 24 grounds on different points, looks the same from both sides, and keeps its layout. The tests try all 9,999.
- **Legal moves.** A nation always has one, and rounding never refuses a fleet that fits. The tests try every fleet, and the page also checks for a legal move on each of a rival's turns.
- **The rivals.** Each one's own percentage, cost of rowing and number of hauls are tested against whole games that a separate model played. That rivals find wedges and prefer open water is tested in set positions, and that each beats the one below it, on three seas.
- **Saving.** It's only tested that a save is read back, including an old one, and that the open game is the stored one. So are the rules on full storage, a save that can't be read and other tabs. `stet check` also compares the saved type with the earlier ones in saved/.
- **Asking and owning up.** It's only tested that H and the button do nothing but ask, and that the stored text then has the same sea, opponent and moves. That the atlas never names a round in which a nation didn't ask is only partly proved. Tests alone show that the page saves every request, that it adds or loses no round in any other way, that a launch wipes the record, and that a sentence prints the right numbers.
- **The inquiry.** It's only tested that it comes to an end, that saving and replaying each move on the way gives the same game, that it stops when the game changes, and that returning warns first. Page tests have no real worker, so the longest inquiry was timed by hand. It took 1.5 seconds, or 3 without its worker, and never held up the page for more than 25 ms.
- **What's drawn and written.** No proof covers the border that's drawn or its area, the tags under boats, the lookout's words and marks, the star, the scoreboard, the gazette, the atlas's table, the nations' names or the titles' wording. The Admiralty's words are in status regions and the notice of a lost save is an alert, but no screen reader has been tried.
- **The saved picture's layout and look.** Tests find every boat on its thirteen maps, but can't read its letters. They see only that the verdict changes with the opponent's name when the opponent has won, that every plate has a title and the last follows the last round, and that each sentence about the Admiral is about the right length and fits in the test machine's fonts.

## The code

It's all in site/src, where x.tests has the tests of x.stet.

| Where | What |
|-|-|
| rules/ | The game, the rivals and the lookout, with their claims. Nothing here knows about the page. convexity, border, rating and peril have only definitions and proofs |
| words/ | The advice, the gazette's news and the atlas's captions and admissions |
| paint/ | The drawing on the canvases |
| voyage.stet, saving.stet | What's saved, and how it's kept in the browser |
| session.stet, pacing.stet, opposition.stet | The game on the screen, the timing of a move, and the rival's turn |
| helm.stet, pointer.stet, commands.stet | The move that a player has in hand, the mouse and fingers, and the keys |
| watch.stet, admiral.stet, inquiry.stet | The lookout, counsel, and the inquiry, which views/court.stet runs in a worker |
| views/, app.stet | The markup, and the claims about the whole page |

The page uses Stet's look, icons, dialog, shortcuts, toasts and data_table. It leaves out extra/undo, since a game is saved as its moves and taking back just drops the last of them, which still works after a reload. It leaves out extra/zoomable, since the whole chart fits a phone and a drag on it rows a boat, and tooltips, since every control has its words on it.
