# Snow Under the Midnight Sun

A puzzle game on a canvas. Take a sled across twelve Arctic valleys, on snow that's firm only where the shade has just been. Every move swings the sun one point round the horizon, and every shadow with it. Reach the hut in as few moves as you can. Then make valleys of your own, and share them by link.

    stet run --watch    # serves it at http://127.0.0.1:8080
    stet prove          # proves the claims
    stet test           # runs the tests, which need Chromium
    stet test --scripts # also drives the built site, with Python 3
    stet release        # writes the site to site/dist

It's written in Stet, and needs Node 22.15 or later. Stet's pages are experimental, and this one has been tried only in Chromium.

## Playing

- **Steer** with the arrow keys or WASD, or by a tap or a swipe. Drive into a crate to push it.
- **Read the snow.** Blue is shaded and white is thawing, and both bear the sled. The rest is slush. A snowflake marks where the shade falls next, if no crate moves.
- **The picture's spoken description** gives the sun, what stands where, and the open snow that's shaded or thawing, nearest first. It then says how far the valley reaches in each direction, and names the bare ground within that reach. It never calls a square something that it isn't, so only snow is left as slush. It counts from the sled, whose own square is "here". While you look ahead, it gives the snow that's shown.
- **Look ahead** by dragging the sun, or with the buttons, or E and Q. It costs no moves.
- **A finger's stroke** that starts on the ground is a swipe if it ends 16 pixels or more away, and otherwise a tap. For a mouse, that's 24. A tap steers the sled toward the spot, unless that's the sled's own square.
- **One press acts on one thing.** If the first half of a double press puts the picture in a control's place, or the other way round, the second half is dropped.
- **A second finger** cancels a gesture, wherever on the page it lands. No finger then steers or drags the sun until every one has lifted.
- **Z** undoes, **R** restarts and **H** gives a hint. At a dead end, the hint offers to go back to where there was still a way. That takes a fresh press, so a double click or a held key won't do it. Going back is one step for Undo, as a restart is.

At the hut, a card with your stars takes the place of the figures, and covers none of the picture. In a low window, the valley's note makes room for it. Par earns three stars, up to eight moves more earns two, and any other arrival earns one. Hints and undos are free, and every valley is open from the start.

**The smallest window is 320 by 256.** From there up, and at 740 by 360 with the browser's font at 24 pixels, every control is whole and can be pressed, and nothing scrolls sideways. In a window that's under 560 pixels wide, or upright and at most 760, the picture sits above the controls, and you may have to scroll down to them.

## Making a valley

"Make a valley", in the list, opens the maker on your draft. It can start again from 9 by 9 squares of snow, or from a copy of the open valley's start, which is put in the middle.

- **Paint** with the mouse or a finger. On the keyboard, the arrows choose a square, and Space or Enter paints it. A second finger cancels a stroke.
- **The sled and the hut** move to where a stroke ends, and leave snow behind. Painting over either removes it.
- **The picture** shows the shade and the snow that play would start with. Its spoken description goes by rows and columns. In a small window it leaves out the sky, so that the squares fit a finger.
- **Undo,** or Z, takes back one whole stroke, change of sun or fresh start. One that changed nothing isn't a step. A reload forgets the steps, and so does another tab's change to the draft.
- **A name** has up to 30 characters, as a reader counts them, and no spaces at its ends. No name gives "Unnamed valley". A fresh start clears the name, except that a copy of a made valley takes that valley's.
- **The verdict** is "Par N", "No way to the hut", which of the sled and the hut is missing, or "Too tangled to check". Until it's known, it reads "Checking…". "Save and play" and Replace need a par.

**The search's limit is 10,000 positions,** on every device. A verdict, or a hint in a made valley, gives up only once it has seen more than that. The hint then says that it can't tell. Those searches run in a worker, so the page carries on, and take about half a second at the limit on a desktop computer. Only if the worker's script can't be loaded does the page do the search itself. Hints in the twelve have no limit.

## My valleys, and links

A made valley is listed under "My valleys", and plays like any other, with its own best and trip. Its stars don't count toward the 36, and its card at the hut offers the list.

- Two made valleys are the same when their drawings and starting suns match, whatever their names or margins of bare ground. Saving one that you have renames it. A made valley is never one of the twelve.
- Delete asks first, and removes the valley with its best and its trip. In any tab where it was open, valley 1 opens.
- "Copy link" gives the page's address with `?valley=ROWS&sun=POINT&name=NAME`, and shows it if the browser won't copy. ROWS is at most nine rows of nine letters, north to south, joined by hyphens: o (snow), x (bare ground), w (water), b (boulder), c (crate), t (spruce), h (hut) and s (sled). Missing squares are bare. POINT is n, ne, e, se, s, sw, w or nw. Both are in lower case. The name is optional, a long one is cut, and other parameters are ignored.
- Opening a link adds its valley and opens it. One that you have resumes, under your name for it. The link then leaves the address, so a reload returns to the valley last opened.
- A link that's malformed, or has no par, gets a message that says why, and changes nothing saved. An address counts as a link if it has `valley` or `sun`.
- A par is never read from a link or from storage. It's found again at each visit, so a made valley takes a moment to open. One whose saved drawing has no par is listed with its verdict, and can be deleted but not played.

## Replacing a valley

While the open valley is a made one, the maker has Replace beside "Save and play". It never makes My valleys longer or changes the order of its cards, and the old version's best and trip never show up in a changed one.

- Replace asks first, naming the open valley. The draft then takes that valley's place in the list, under the draft's name, and opens at Moves 0 with no best. It stays in the maker too.
- The old version goes as it does by Delete, with its best and its trip. A link to it still opens it, as a valley that you don't have.
- If the draft is still the open valley, whatever its margins, Replace asks nothing and only renames it.
- **If the draft is another valley that you have,** the list can't hold it twice, and moving its card would change the order. So that card stays where it is, with its own best and trip, and takes the draft's name. The open valley goes, and the question says all this first. The ticket left this case open.
- **A yes does what its question said, or nothing.** It's for the draft as it was when Replace was pressed. If another tab has added, renamed, deleted or replaced the open valley or the draft's valley by then, nothing changes. You stay in the maker, and a message says why.
- Enter in the name's field is always "Save and play".

## What's saved

The browser remembers your best scores, each valley's unfinished trip, your made valleys and your draft. **While there's room, one tab's saving never loses a valley, a best or another valley's trip that any tab has saved,** even if they save at the same moment.

If there's no room, the page says so, once for each kind of thing, and the tab holds its changes until it's closed or reloaded. Once there's room, the next move saves them all, and the notice goes.

- What other tabs have saved meanwhile is kept. Of two bests, the better stays. Another tab's trip in the same valley, name for it, or draft is the later, and takes the place of the held one. A valley that another tab deleted stays deleted.
- Delete needs no room. A Replace does, and until there is some, storage keeps the old version with its best and its trip. Those then go as the question said, even if another tab has played it since, unless that tab has renamed it.
- Opening a valley, from the list or by Next valley, resumes its trip, and Undo then takes its moves back one by one. A valley whose trip ended at the hut opens afresh.
- The list shows which valleys have a trip under way, and its count of moves.
- A reload returns to the valley that was last opened or played, in whichever tab, just as it was left, even at the hut.
- If two tabs play one valley, the later change is kept. Choosing the valley that's open takes up the other tab's change, if there is one.
- A best that isn't a whole number, or is below its valley's par, counts as no score for that valley alone. The next arrival there sets a true one.
- A trip or a made valley that can't be read costs no other valley its own. A draft that can't be read starts again from snow.

A browser has no lock for storage, so no two valleys share a key there. Below, VALLEY is the name of one of the twelve, or `made/POINT/ROWS`.

| Key | Holds |
|-|-|
| `card/VALLEY` | A made valley's name and its place in the list, or else the time when it was deleted |
| `best/MOVES/VALLEY` | Nothing. There's one for each best that the valley has had, and the least counts |
| `trip/VALLEY` | Its trip's moves |
| `open`, `draft`, `sound` | The latest valley, the draft as it's spelled in a link, and whether sound is on |
| `valleys`, `scores`, `routes`, `bookmark` | What earlier versions saved. It still counts, unless a valley has its own card or trip, and it's written only to take out a valley that's deleted |

An earlier version of the page doesn't see what this one saves, apart from the draft and the sound.

## The rules

These are **proved**, for every valley and every move:

- A square is shaded exactly when something tall enough stands between it and the sun. That's something at least as many squares tall as it is squares away, or something on the square itself.
- Each move turns the sun one point clockwise. It's back at its starting point after every eighth move, and at no other time.
- The sled enters only snow that is firm when the move begins. Until it's home, it's never refused a firm square that's clear, or whose crate has open snow behind it.
- Snow is slush exactly when the sun has been on it for both of the last two turns.
- The sled is never in the water, on bare ground, off the map, or inside anything but the hut.
- A pushed crate goes one square on, and nothing else on the ground appears, vanishes or moves.
- A refused move changes nothing and isn't counted, and the reason for it is true.
- Looking ahead gives the sun, the ground and the snow that so many moves would really make, if none pushes a crate. "Now" is the valley as it is.
- Par earns three stars, up to eight moves more earns two, and any more earns one.

These are **proved** of your trip, which is the moves that you've made in the open valley:

- The position is always the open valley's start with those moves played, and the rules allowed each of them. The trail is the squares that the sled stood on.
- Steering makes just the move that you asked for, if it's allowed, and Restart goes to the start.
- Undo straight after a move, a restart or going back gives exactly the trip from before it.
- Steering, Undo, Restart, hints and going back keep the same valley open.
- Looking ahead changes neither the trip nor its hint. A press or a drag on the picture makes no move while it's held.
- A hint gives the first move of a shortest way home, and that way's length. One that arrives after the trip has changed is dropped.
- A hint says to go back only at a dead end. Going back then ends at the latest position that still had a way.
- In one of the twelve, a hint never gives up, and there's always one short of the hut if the valley can be crossed. In a made valley, the hint may say that it can't tell, and it's only tested that one arrives at all.

These are **proved** of bests and saved trips:

- A score is recorded only at the hut, under the open valley, with the number of moves in the trip.
- A valley's best is the least of its saved scores. One below par counts as no score, and any other counts.
- A saved trip resumes just where it was left. One that has been tampered with is followed up to its first refused move. Opening a valley whose trip ended at the hut starts it afresh.
- Saving a card, a best or a trip writes its own key alone, and erasing a valley removes no other's keys. No two made valleys, and no made valley and one of the twelve, are saved under the same key.
- When a tab takes in what others have saved, it gives up a change that it's holding exactly if one of them has changed that very key, or deleted that valley.

These are **proved** of made valleys:

- A made valley's par is the fewest moves from its start, whatever a link or storage says.
- A verdict belongs to its own drawing. "No way to the hut" means that there's none, and what's called missing is missing.
- The rows and the sun in a link are never read as another drawing.
- The list is in the order of its valleys' places. A new valley's place is after all the rest, and adding or renaming one changes no other's drawing, name or place.
- Replacing a valley never makes the list longer, or changes the order of the valleys that stay. The new version takes the old one's position, unless it's in the list already. No other valley's drawing or name changes, and nothing does if the old one has gone.
- Delete, and a Replace that changes the drawing, go ahead only after you've said yes.
- Painting a square changes that square alone, except that the sled or the hut leaves snow where it was.
- Undo straight after a stroke, a change of sun or a fresh start that changed the draft gives exactly the draft from before it.

**Where the proofs stop.** They don't say that a hint or a verdict comes quickly. And the rules above depend on these jobs, which are only tested:

- **Saving and loading.** The proofs are about one tab's bests, trips, list and held changes. It's only tested that the right ones reach storage and come back from it, that held changes are saved once there's room, that tabs which save at the same moment lose nothing, and that a deletion leaves the other valleys in what earlier versions saved.
- **Delete and Replace.** It's only tested that they act on the valley that you were asked about, that Replace uses your draft and does what its question said or nothing, that the old best and trip go, and that the new version starts with none.
- **Giving up.** "Too tangled to check" and "can't tell" should come only after more than 10,000 positions. It's proved that the search keeps to the limit that it's given, but not that those answers come only from a search that reached 10,000.
- **From a drawing to a valley.** It's only tested that play starts with the ground, the sled and the sun that were drawn, and that trimming bare margins leaves play the same.
- **Links.** It's only tested that a copied link is accepted, and that its drawing and its name come through the address unchanged.
- **Controls and what's shown.** The proofs don't say what a key or a button does, which squares a stroke paints, or that the words and the picture match the game.

These are **checked at run time**, and panic if they're false: a valley's chart can be read, and the valley that's asked for is one of the twelve. The tests open all twelve.

These are also **only tested**:

- The heights: 1 for a boulder or the hut, 2 for a crate and 3 for a spruce.
- Each of the twelve can be crossed in par and in no fewer moves, by the hints' search and by a separate one. Following the hints from the start makes par.
- Reading the valleys' charts, and adding up their stars.
- Any other undo, such as a second in a row or one after a reload, against a plain stack of trips.
- That the keys, the buttons, the mouse and a finger do the right thing, and that one press acts on one thing.
- That each arrival, each change to a trip and each opening of a valley is saved and read back, across reloads and tabs, and that an action which does none of those leaves the saved trips alone.
- That a best, a trip or a made valley which can't be read costs no other valley its own. If an earlier version's bests as a whole aren't JSON, those are all lost.
- What two tabs do at the same moment, or round a spell of full storage, against a plain model. A script opens four links at once in Chromium, 20 times.
- Links: what's added, resumed or refused, that a refused one changes nothing saved, and how names are cut.
- The maker: painting by mouse, finger and keyboard, that no key there steers, that the verdict shown is the shown drawing's, and that the draft is kept. At 390 by 800, 740 by 360 and 1280 by 800, the 81 squares and the verdict are in view together.
- Replace: when it's offered, what it asks, what then opens, and what happens with other tabs or full storage. At those three sizes, it and the rest of the maker's form can be reached.
- What the page shows. The tests read back its figures, its messages and the picture's description, and read the sun, snow, shadows, sled, trail, marks and each look ahead from the canvas's pixels. They cross every valley at 390 by 800, 740 by 360 and 1280 by 800, and find the picture, the card and Undo all in view.
- The spoken description in play. From it alone, a model of a listener works out every square of generated valleys.
- Windows of other sizes. A script tries every control of play, the hut, the rules, the list and the maker at 38 sizes, and at 740 by 360 with the large font.

Nothing checks how the chimes sound. That a search doesn't hold up the page was measured by hand, and no test covers a worker that can't be loaded.

## Where the brief was silent

- The sled moves one square north, east, south or west. It can't wait, since the brief's moves are slides and pushes, so it can be stranded.
- Snow that has had one turn of sun is still firm. One turn of shade firms slush.
- A thing shades the square that it stands on, since it's between that snow and the sun. So the sled can follow a crate over slush, and can always enter the hut. The sled is too low to cast shade, and so are the distant mountains.
- Snow that melts under the sled does it no harm, and a crate can be pushed onto slush.
- A valley starts with the previous turn's shade still in its snow.
- Restarting at the start does nothing, so it isn't a step for Undo.
- Undo remembers the last 1,000 steps. Going back from a dead end has no such limit.

## The code

It's all in site/src.

| | |
|-|-|
| The rules, with no vars or views | compass, grid, terrain, valley, trip, course, session, scores |
| The rules of made valleys | drawing, verdict, draft, shelf, and design for links and names |
| What's saved | entries has the keys, ledger what a tab holds, earlier the older saves, and vault reads and writes storage |
| The valleys and the hints | levels, chart, solver, and its lemmas in proofs/solver |
| State, input and sound | game, progress, checks, workshop, keys, pointer, sound, copier |
| The picture | stage has the canvas, scene eases it toward the game, camera fits it, and draw/ paints it |
| The rest of the page | app, panel, arrival, atlas, maker, board, help, notice, stars, words |

To add a valley to the twelve, draw its chart in levels.stet. The tests fail until its par is right.

The page uses Stet's look, icons, dialog, toasts, tooltips, shortcuts, list_keys and extra/undo. Toasts are only for links and for a Replace that came too late, because any other message here is about one position or drawing, and has to last exactly as long as that does. The card at the hut isn't a dialog, so that Undo still works. Saving doesn't use storage.slot, which stops hearing other tabs once a save has failed, or storage.records, whose saves come a moment late. The notice that there's no room isn't a toast, since the page has to take it down.
