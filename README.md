# The Republic of Rowboat

A game for a web page. You have declared three rowboats and a buoy to be a sovereign state, and the rope around them is your border. Row outward for fish, or drive a wedge into your neighbor's grounds. After twelve rounds the page draws a pompous atlas of it all, which you can save as a picture.

    stet run --watch    # serves it at http://127.0.0.1:8080
    stet test           # needs Node 22.15 or later, and Chromium
    stet prove
    stet release        # writes the site to site/dist

Drag a boat to a gold mark, or click the boat and then the mark. The chart and both hauls show what a move would do before you make it. With a keyboard, 1, 2 and 3 pick a boat, the arrows aim and Enter rows. **New game** offers three rivals, or a friend at the same screen, on any of 9,999 seas. The game is saved in your browser, and moves can be taken back. **Lookout** (L) shows a wedge coming, **Ask the Admiral** (H) suggests a move, which the atlas owns up to, and after a defeat **Hold an inquiry** says where the war was lost.

It's written in Stet, whose pages are experimental. It has been tried only in Chromium.

## The rules

- In each of twelve rounds, the red Republic moves one boat, the blue nation moves one boat, and then both land their fish. Whoever lands more in all wins, and there can be a tie.
- A boat goes to a free point of the grid, at most four leagues away. A league is one step of the grid. The buoy never moves, and nobody may pass.
- A nation's waters are what a tight rope around its four vessels encloses. A ground that's exactly on the rope is inside, for either nation, even if the waters are only a line.
- The rope is 16 leagues long, and gains one each round. A move that needs more is refused.
- A ground that both nations enclose scores for neither.
- A ground starts with one fish. It gains one after each round in which just one nation held it, up to three, and otherwise goes back to one.
- A rival tries every legal move. It takes the fish that its rope would enclose and subtracts those in dispute, which gives its profit. Separately, it credits itself with 60% to 90% of the disputed fish for keeping them from you, and that's why it drives wedges. Of moves that it rates the same, it takes the one that needs the least rope, which keeps a wedge thin.
- The Duchy counts one haul, and takes off a little for a long row. The Principality counts two hauls and the Empire three, as if the shoals grew in peace, but never one after the twelfth round. The Empire also adds the best move that it could make next, once the shoals have grown, as if you stayed still.
- On the game's last move, a rival takes a move that wins, or failing that, one that ties. Among the moves with that result it chooses as always, by its rating and then by the least rope, so it doesn't chase a wider margin.
- A ground that's under a boat gets a tag on every map, which shows each of its fish in the holder's color, and no numeral. Disputed fish are gray and struck out.
- A game is saved as its sea's number, its moves and its record of asking the Admiral, so a sea's layout must never change. Every game that has been saved must still open, with the same moves. A saved move stays as it was played, and taking one back has no redo.
- If the save can't be read, the page shows a fresh game and says so. The notice stays, and the save is left as it is, until the player moves or launches a game.
- **New game** opens with the focus on the chosen opponent. It warns that it will abandon an unfinished game, or replace a finished game's atlas. While it shows either warning, Enter on an opponent launches nothing. **Launch**, and Enter in the sea's number, still do.
- A tab only saves over the game that it shows. If another tab has changed the game first, this one shows that game, and drops its own move, take-back or request for counsel. **Launch** then has to be pressed again.
- A tap or click never rows anywhere but to the point, or the star, that it pressed. A press that moves more than 8 px is a drag, and rows to where it ends.
- Aiming never moves the chart, at any width from 280 px and in any font. Both hauls and their changes can be read meanwhile.
- A held key acts once, even if it has moved the focus, so rowing after **Ask the Admiral** takes a fresh press. The arrows repeat.

### The Admiralty

Looking out, asking and holding an inquiry never move a boat. Only asking changes the saved game, and only its record. Like any save, it also stores whatever full storage had left unsaved.

- **The lookout** is turned on and off by its button or L. It starts off, and the browser remembers the choice apart from the game. It shows on a person's turn, and at no other time. It goes by the move that's previewed or, with no legal move in hand, by the boats as they stand.
- A ground is in danger if the mover holds it alone, and the other nation could dispute it by one legal move on its next turn. A haul follows blue's move, so blue's dangers go by the next round's shoals and rope, and in round 12 it has none. They're listed by column and then by row, and each has a warning triangle on the chart.
- The worst wedge, outlined with a zigzag, is the move that would spoil the most of those fish. Ties go to the least rope, then the lowest boat, the northmost point and the westmost. Rope is measured as it is for a move, with each side rounded up to a millionth of a league.
- **Counsel,** from **Ask the Admiral** or H, is the move that the Empire would choose in the mover's place. It's named, picked and aimed, and Enter rows it. Its words and its star stay until the position changes or a game is launched. Every part of the star picks the counseled point, and it covers no other point's square. It's solid, with the boat's number, while that boat is aimed at it, and otherwise hollow. Asking does nothing unless it's a person's turn.
- The pointer takes over the aim from counsel once it moves to another point, or clicks any. Where the page can't tell which point the mouse was resting on, as after a reload, it takes the first that it sees it on. When the pointer leaves the chart, the counseled boat is aimed at the star again if it's still picked. But after a refused click, leaving shows the refusal and doesn't aim at the star.
- **The inquiry** is offered by the atlas of a game that was lost or tied against a rival. It finds the latest round from which red would have won by following counsel to the end, against the rival's real replies. A tie isn't a win. It stops if the game changes, and its finding isn't saved.
- Returning to that round first warns that it replaces the atlas. It drops every move from red's in that round onward, and saves as a take-back does.

### Owning up

The atlas never names a round in which that nation didn't ask. Owning up costs no fish: the same moves give the same replies, scores and verdict, whatever the record says.

- A nation has consulted the Admiral in a round if its player asked during that turn, whichever move was then rowed. Asking twice counts once. Asking when it's no person's turn doesn't count, and nor does the lookout, an inquiry or happening on the Admiral's move.
- The record of those rounds is saved with the game, as soon as the player asks. Taking back and returning to an inquiry's round keep it. Launching a game wipes it, even on the same sea. A game that was saved without a record starts with an empty one.
- While a save can't be read, asking leaves it as it is. The round is saved with the player's first move, so a reload before that move forgets it.
- While the storage is full, counsel is still given, and the page says that it couldn't save. The round goes with the next save that works, so a reload before that forgets it.
- Under its verdict, the atlas and its picture give a sentence for each nation that consulted, red's first, and never one for a rival. The rounds are in rising order: "The Republic consulted the Admiral in round 11.", "in rounds 11 and 12.", "in rounds 8, 9 and 12." or, for all twelve, "in every round."

## What's proved

These hold for every input, in calls that return. Those about the page's moves, its saves and its picture rely on Stet's model of a page, which is experimental.

They share one gap. Each rule is proved for whatever game it's given. Except for what asking saves, that the page gives it the current game, at the right moment, and then shows or saves the answer, is only tested. So is what each key and button does.

- **Waters.** A point is outside a nation's waters exactly when a straight line parts it from all four vessels. So the waters are what a tight rope encloses, with the rope itself.
- **Scoring.** Each ground is counted once: for one nation, as disputed, or as open. An overlap earns nothing. If the nations swapped fleets they would swap hauls, so both have the same rule for borders. A score changes only at the end of a round, by that round's haul, and the leader is the nation with more fish.
- **Shoals.** Every ground starts with one fish. It gains one, up to three, if just one nation held it, and otherwise goes back to one. That happens once a round, after the haul, and no ground moves, appears or goes during a game.
- **Turns.** A move is accepted exactly when the game isn't over, and the point is free, in reach and within the rope. It moves that one boat and no other vessel, and passes the turn. A refused move changes nothing. There are at most 24 turns, every vessel is on a grid point, and no two ever share one.
- **The rope.** It's 16 leagues long in the first round and gains one in each, and no fleet ever needs more than it has. A fleet needs the length of its border, with each side rounded up to a millionth of a league. Waters that are only a line have two sides, out and back. The border that's drawn, and its area, are only tested.
- **The rivals.** A rival weighs every legal move, and no other. It counts the grounds that it would hold alone in full, those in dispute at 60% to 90%, and no haul after the twelfth round. Only the Empire looks a move ahead. A rival chooses the move that it rates highest and, of equals, the one that needs the least rope. But on the game's last move it wins if it can, and otherwise ties if it can. Each rival's own percentage, cost of rowing and number of hauls are only tested.
- **Who moves.** Each opponent plays as the rival of its own name. A move is either that rival's choice, or a player's move that the rules have allowed. A rival's reply is exactly one move, unless it's stopped first, as by a take-back. That each moves only on its own turn, and a player only once, is only tested.
- **Saved games.** A saved game is replayed from its sea, move by move, until one is refused. A new move keeps the accepted ones before it. Taking back drops just the last person's move and any rival's reply, and returning to a round keeps just the moves before it. Only a move, a take-back, asking, returning and a launch can save the game. Reading the save, and keeping another tab's newer game, are only tested.
- **The lookout.** It lists every ground in danger and no other, in order, and finds the worst wedge and its fish as the rules above say. Once the move is rowed, no reply can dispute a ground that the lookout left out for that move, or spoil more fish than it said. Its words and marks are only tested.
- **Counsel.** It's the move that the Empire would choose in the mover's place, and is legal.
- **The inquiry.** There's one exactly for a finished game that red lost or tied against a rival. If red follows counsel from the round that it finds, the first move is the one that it names, and red wins by exactly the score that it gives. No later round wins, and it finds none only if no round does. That it comes to an end, and that saving and replaying each move on the way gives that same game, are only tested.
- **Help moves no boat.** The lookout, asking and an inquiry never play a move themselves. The lookout and the inquiry never save the game, and adding a round to the record of asking changes no move or score.
- **Asking keeps the saved game.** Whatever asking saves has the sea, the opponent and the moves of the game that the page has open, and saving passes on just the game that it's given. Apart from the page's views, only a rival's reply saves. The proof ends at the one line that hands the game to Stet's storage slot, whose text a claim can't see. That the open game is the stored one, and that H and the button do nothing but ask, are only tested.
- **Owning up.** Recording a request for counsel adds just the turn that's being played. The rules for moving, taking back and returning to a round keep the record. Each person's nation that's in the record gets one sentence, red's first, made from just its own rounds in rising order, and a rival gets none. Each sentence is written on the saved picture. That the atlas never names a round in which a nation didn't ask is only partly proved. It's only tested that the page saves every request, that it adds or loses no round in any other way, that a launch wipes the record, and that a sentence prints the right numbers.
- **The atlas.** It's made from the turns that were played, with one plate for each round, in order. The verdict gives both scores, and names the nation with more fish, or a tie. The saved picture has those rounds in that order, that verdict and each plate's title. The nations' names, the titles' wording and the picture's layout and look are only tested.

## What's only tested

- The rope's corners and area, against a separate model made of triangles. That rounding never refuses a fleet that fits, by trying every fleet.
- That a nation always has a legal move, by trying every fleet that the west could have. The east's are the same upside down. The page also checks that at run time, on each of a rival's turns.
- That all 9,999 seas have 24 grounds on different points, and look the same from both sides.
- That all 9,999 keep their layouts, by one fingerprint of them all, and that games saved on the first and the last still end with the same scores.
- That rivals find wedges and prefer open water in set positions, and that each beats the one below it over three seas. Three whole games between them match those that a separate model played, move for move.
- The notice of a save that can't be read, and that only a move or a launch replaces that save. The notice is an alert, but no screen reader has been tried.
- The New game dialog's warning after each move of a game, and its focus for each opponent. That Enter in a dialog replaces a game only from **Launch**, the sea's number or **Return**.
- That a resting mouse leaves the aim on the counsel, after a reload, a launch, a dialog, a scroll or a resize. That a key acts once when it's held on the chart, or on any button beside it or in its dialogs.
- That a tap or click that slips a little picks the boat or point that it pressed.
- That aiming doesn't move the chart, in windows from 220 to 844 px wide, scrolled to the top or the foot. Tests have one font and no scrollbars, so four more fonts and a desktop's scrollbar were tried by hand.
- The tags under boats, by counting the fish on every one in an atlas, and on the chart at a desktop's width and a phone's.
- The lookout against a model that plays every reply, and the inquiry against one that plays on from the save, for each rival.
- The triangles, the zigzag and the star, by their pixels at a desktop's width and a phone's. That the star's edge picks its point, by pressing it in twenty directions. The Admiralty's words are in status regions, but no screen reader has been tried.
- That a save without a record opens with its moves. `stet check` also compares the saved type with the earlier ones in saved/.
- That asking leaves the sea, opponent and moves in the browser's storage as they were, by key and by button, in 48 drawn games that cover every turn.
- The record, over reloads, in two tabs, with the storage full and with a save that can't be read. That the longest sentences fit a phone, and the picture in the test machine's fonts.
- That an inquiry stops when the game changes, and that returning warns first. Page tests have no real worker, so the longest inquiry was timed by hand in Chromium. It took 1.5 seconds, or 3 when the worker couldn't be loaded and it ran between frames, and never held up the page for more than 25 ms.
- The rest of what the page does and shows. Tests in Chromium use the pointer, fingers and keys, hold keys down, interrupt moves, reload, and open a second tab or miss its saves. They read back each opponent's reply, the scoreboard, the gazette, the atlas and sample pixels of the maps.
- The saved picture, which the tests decode. They find every boat on its thirteen maps, and see that its verdict changes with the opponent's name only when the opponent has won. They can't read its letters, so they see only that every plate has a title, that the last one follows the last round, and that each nation that consulted the Admiral has a line of about the right length.

## The code

It's all in site/src.

| Where | What |
|-|-|
| rules/ | The game, the rivals and the lookout, with their claims. Nothing here knows about the page. convexity, border, rating and peril have only definitions and proofs |
| words/ | The advice, the gazette's news and the atlas's captions and admissions |
| paint/ | The drawing on the canvases |
| voyage.stet, session.stet | What's saved, and whose turn it is on the screen |
| helm.stet, commands.stet | The move that a player has in hand, the Admiral's counsel, and the keys |
| watch.stet | Whether the lookout is on, and what it sees |
| inquiry.stet | The search for a round that could have been won, which views/court.stet runs in a worker |
| views/, app.stet | The markup |

The page uses Stet's look, icons, dialog, shortcuts, toasts and data_table. It leaves out extra/undo, since a game is saved as its moves and taking back just drops the last of them, which still works after a reload. It leaves out extra/zoomable, since the whole chart fits a phone and a drag on it rows a boat, and tooltips, since every control has its words on it.
