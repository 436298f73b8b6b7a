# The Republic of Rowboat

A game for a web page. You have declared three rowboats and a buoy to be a sovereign state, and the rope around them is your border. Row outward for fish, or drive a wedge into your neighbor's grounds. After twelve rounds the page draws a pompous atlas of it all, which you can save as a picture.

    stet run --watch    # serves it at http://127.0.0.1:8080
    stet test           # needs Node 22.15 or later, and Chromium
    stet prove
    stet release        # writes the site to site/dist

Drag a boat to a gold mark, or click the boat and then the mark. The chart and both hauls show what a move would do before you make it. With a keyboard, 1, 2 and 3 pick a boat, the arrows aim and Enter rows. **New game** offers three rivals, or a friend at the same screen, on any of 9,999 seas. The game is saved in your browser, and moves can be taken back.

It's written in Stet, whose pages are experimental. It has been tried only in Chromium.

## The rules

- In each of twelve rounds, the red Republic moves one boat, the blue nation moves one boat, and then both land their fish. Whoever lands more in all wins, and there can be a tie.
- A boat goes to a free point of the grid, at most four leagues away. A league is one step of the grid. The buoy never moves, and nobody may pass.
- A nation's waters are what a tight rope around its four vessels encloses. A ground that's exactly on the rope is inside, for either nation, even if the waters are only a line.
- The rope is 16 leagues long, and gains one each round. A move that needs more is refused.
- A ground that both nations enclose scores for neither.
- A ground starts with one fish. It gains one after each round in which just one nation held it, up to three, and otherwise goes back to one.
- A rival tries every legal move. It takes the fish that its rope would enclose and subtracts those in dispute, which gives its profit. Separately, it credits itself with 60% to 90% of the disputed fish for keeping them from you, and that's why it drives wedges. The Empire also tries each move that it could make next, as if you stayed still.

The brief left three things open. A rope that's too short refuses the move, where it might have snapped. The rope grows, so that borders keep shifting. And shoals grow in peace, since with fixed values an overlap costs both sides the same, and the lead wouldn't depend on where the two nations meet.

## What's proved

These hold for every input, in calls that return.

- **Waters.** A point is outside a nation's waters exactly when a straight line parts it from all four vessels. So the waters are the convex hull, with its border.
- **Scoring.** Each ground on the list is counted once: for one nation, as disputed, or as open. An overlap earns nothing. If the nations swapped fleets they would swap hauls, so both have the same rule for borders. A score changes only at the end of a round, by that round's haul, and the leader is the nation with more fish.
- **Turns.** A move is accepted exactly when the game isn't over, and the point is free, in reach and within the rope. It moves that one boat and no other vessel, and passes the turn. A refused move changes nothing. There are at most 24 turns, and no two vessels ever share a point. Being on a grid point is part of a vessel's type.
- **The rope.** No move leaves a fleet needing more rope than it has. Each straight stretch is measured exactly and rounded up to a millionth of a league. Finding the stretches and adding them up is only tested, and that the starting fleets fit is checked whenever a game is made.
- **The rivals.** The profit that a rival reckons on counts only grounds that it would hold alone, and it always values a disputed fish below a landed one. Its plans are all legal, and the first is the one that it rates highest. How profit and spite add up to a rating, and that no legal move is overlooked, are only tested.

## What's only tested

- The rope's length and corners, against a separate model made of triangles.
- That a nation always has a legal move, by trying every fleet that the west could have. The east's are the same upside down.
- That all 9,999 seas have 24 grounds on different points, and look the same from both sides.
- How shoals grow, against a plain model over random games.
- That rivals find wedges and prefer open water in set positions, and that each beats the one below it over three seas.
- Everything that the page does and shows. Tests in Chromium use the pointer, fingers and keys, interrupt moves, reload, and open a second tab. They read back the scoreboard, the gazette, the atlas and sample pixels of the maps. Of the saved picture, they check only the format and the size.

## The code

It's all in site/src.

| Where | What |
|-|-|
| rules/ | The game and the rivals, with their claims. Nothing here knows about the page |
| words/ | The advice, the gazette's news and the atlas's captions |
| paint/ | The drawing on the canvases |
| voyage.stet, session.stet | What's saved, and whose turn it is on the screen |
| helm.stet, commands.stet | The move that a player has in hand, and the keys |
| views/, app.stet | The markup |

The page uses Stet's look, icons, dialog, shortcuts, toasts and data_table. It leaves out extra/undo, since a game is saved as its moves and taking back just drops the last of them, which still works after a reload. It leaves out extra/zoomable, since the whole chart fits a phone and a drag on it rows a boat, and tooltips, since every control has its words on it.
