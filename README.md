# Snow Under the Midnight Sun

This is a puzzle game that runs in a web page. You take a sled across twelve Arctic valleys, on snow that's firm only where the shade has just been. Every move swings the sun one point round the horizon, and every shadow with it. The aim is to reach the hut in as few moves as you can. You can also make valleys of your own, and share them by link.

## Run it, and cross a valley

The game is written in Stet, and needs Node 22.15 or later. Run this at the top of the project, and open http://127.0.0.1:8080.

    stet run --watch

The page opens on the first valley, Follow the Shade, with the sun in the east. In this map of it, S is the sled, H is the hut, o is a boulder, T is a spruce and a dot is snow.

     T..
    .....
    S.o.H
    .....
     T..

1. Press ↓. The sled stays where it is, and the page says "That's slush. The sled needs snow that's firm already."
2. Press →, ↑, →, →, ↓ and →. The sled follows the boulder's shadow as it swings round.
3. A card says "Home in 6 moves", and gives you three stars. Press Enter to go on to the next valley.

To try a made valley, open this link. It's the same ground with the sun starting in the north, which takes eight moves: →, ↑, ↓, ↑, →, →, → and ↓.

    http://127.0.0.1:8080/?valley=xtoo-ooooo-soboh-ooooo-xtoo&sun=n&name=Midnight

## The rules of play

- **Moves.** The sled moves one square north, east, south or west, and enters only snow that's firm when the move begins. It can't wait, so it can be stranded.
- **The sun** turns one of eight compass points clockwise after each move, so eight moves bring it back.
- **Shade.** A boulder or the hut shades one square, a crate shades two and a spruce shades three. Each also shades the square that it stands on, so the sled can follow a crate over slush, and can always enter the hut. The sled casts no shade, and nor do the distant mountains.
- **Snow** is still firm after one turn of sun, and is slush after two. One turn of shade firms it again. A valley starts with the previous turn's shade still in its snow. Snow that melts under the sled does it no harm.
- **Crates.** Drive into a crate to push it one square on. It needs open snow behind it, which may be slush.
- **Stars.** Par is the fewest moves that reach the hut. It earns three stars, up to eight moves more earns two, and any other arrival earns one. Hints and undos are free, and every valley is open from the start.

## Playing

- **Steer** with the arrow keys or WASD, or by a tap or a swipe.
- **Read the snow** by its color. Blue is shaded and white is thawing, and both bear the sled. The rest is slush. A snowflake marks where the shade falls next, if no crate moves.
- **Look ahead** by dragging the sun, with the buttons, or with E and Q. It costs no moves.
- **Z undoes** a step, and Undo remembers the last 1,000. **R restarts,** which is one such step. At the start it does nothing, and isn't a step.
- **H gives a hint.** At a dead end, the hint offers to go back to where there was still a way, however many moves ago that was. That takes a fresh press, so a double click or a held key won't do it. Going back is one step for Undo.
- **At the hut,** a card with your stars takes the place of the figures, and covers none of the picture. In a low window, the valley's note makes room for it.
- **A finger's stroke** that starts on the ground is a swipe if it ends 16 pixels or more away, and otherwise a tap. For a mouse, that's 24. A tap steers the sled toward the spot, unless that's the sled's own square.
- **One press acts on one thing.** If the first half of a double press puts the picture in a control's place, or the other way round, the second half is dropped.
- **A second finger** cancels a gesture, wherever on the page it lands. No finger then steers or drags the sun until every one has lifted.
- **The picture's spoken description** gives the sun, what stands where, and the open snow that's shaded or thawing, nearest first. It then says how far the valley reaches in each direction, and names the bare ground within that reach. It never calls a square something that it isn't, so only snow is left as slush. It counts from the sled, whose own square is "here". While you look ahead, it gives the snow that's shown.

**The smallest window is 320 by 256.** From there up, and at 740 by 360 with the browser's font at 24 pixels, every control is whole and can be pressed, and nothing scrolls sideways. In a window that's under 560 pixels wide, or upright and at most 760, the picture sits above the controls, and you may have to scroll down to them.

## Making a valley

"Make a valley", in the list, opens the maker on your draft. It can start again from 9 by 9 squares of snow, or from a copy of the open valley's start, which is put in the middle.

- **Paint** with the mouse or a finger. On the keyboard, the arrows choose a square, and Space or Enter paints it. A second finger cancels a stroke.
- **The sled and the hut** move to where a stroke ends, and leave snow behind. Painting over either removes it.
- **The picture** shows the shade and the snow that play would start with. Its spoken description goes by rows and columns. In a small window it leaves out the sky, so that the squares fit a finger.
- **Undo,** or Z, takes back one whole stroke, change of sun or fresh start. One that changed nothing isn't a step. A reload forgets the steps, and so does another tab's change to the draft.
- **A name** has up to 30 characters, as a reader counts them, and no spaces at its ends. No name gives "Unnamed valley". A fresh start clears the name, except that a copy of a made valley takes that valley's.
- **The verdict** is "Par N", "No way to the hut", which of the sled and the hut is missing, or "Too tangled to check". Until it's known, it reads "Checking…". "Save and play" and Replace need a par.

**The search's limit is 10,000 positions,** on every device. A verdict, or a hint in a made valley, gives up only once it has seen more than that. The hint then says that it can't tell. Those searches run in a worker, so the page carries on, and take about half a second at the limit on a desktop computer. Only if the worker's script can't be loaded does the page do the search itself. Hints in the twelve have no limit.

## My valleys, and links

A made valley is listed under "My valleys", and plays like any other, with its own best and trip. Its stars don't count toward the 36, and its card at the hut offers the list.

- Two made valleys are the same when their drawings and starting suns match, whatever their names or margins of bare ground. Saving one that you have renames it. A made valley is never one of the twelve.
- Delete asks first, and removes the valley with its best and its trip. In any tab where it was open, valley 1 opens.
- "Copy link" gives the page's address with `?valley=ROWS&sun=POINT&name=NAME`, and shows it if the browser won't copy. ROWS has at most nine rows of nine letters, north to south, joined by hyphens: o (snow), x (bare ground), w (water), b (boulder), c (crate), t (spruce), h (hut) and s (sled). Missing squares are bare. POINT is n, ne, e, se, s, sw, w or nw. Both are in lower case. The name is optional, a long one is cut, and other parameters are ignored.
- Opening a link adds its valley and opens it. One that you have resumes, under your name for it. The link then leaves the address, so a reload returns to the valley last opened.
- A link that's malformed, or has no par, gets a message that says why, and changes nothing saved. An address counts as a link if it has `valley` or `sun`.
- A par is never read from a link or from storage. It's found again at each visit, so a made valley takes a moment to open. One whose saved drawing has no par is listed with its verdict, and can be deleted but not played.

## Replacing a valley

While the open valley is a made one, the maker has Replace beside "Save and play". It never makes My valleys longer or changes the order of its cards, and the old version's best and trip never show up in a changed one.

- Replace asks first, naming the open valley. The draft then takes that valley's place in the list, under the draft's name, and opens at Moves 0 with no best. It stays in the maker too.
- The old version goes as it does by Delete, with its best and its trip. A link to it still opens it, as a valley that you don't have.
- If the draft is still the open valley, whatever its margins, Replace asks nothing and only renames it.
- **If the draft is another valley that you have,** the list can't hold it twice, and moving its card would change the order. So that card stays where it is, with its own best and trip, and takes the draft's name. The open valley goes, and the question says all this first.
- **A yes does what its question said, or nothing.** It's for the draft as it was when Replace was pressed. If another tab has added, renamed, deleted or replaced the open valley or the draft's valley by then, nothing changes. You stay in the maker, and a message says why.
- Enter in the name's field is always "Save and play".

## What's saved

The browser remembers your best scores, each valley's unfinished trip, your made valleys and your draft. **While there's room, one tab's saving never loses a valley, a best or another valley's trip that any tab has saved,** even if they save at the same moment.

- Opening a valley, from the list or by Next valley, resumes its trip, and Undo then takes its moves back one by one. A valley whose trip ended at the hut opens afresh.
- The list shows which valleys have a trip under way, and its count of moves.
- A reload returns to the valley that was last opened or played, in whichever tab, just as it was left, even at the hut.
- If two tabs play one valley, the later change is kept. Choosing the valley that's open takes up the other tab's change, if there is one.
- A best that isn't a whole number, or is below its valley's par, counts as no score for that valley alone. The next arrival there sets a true one.
- A trip or a made valley that can't be read costs no other valley its own. A draft that can't be read starts again from snow. If the earlier form's `scores` as a whole isn't JSON, all of its bests are lost.

If there's no room, the page says so, once for each kind of thing, and the tab holds its changes until it's closed or reloaded. Once there's room, the next move saves them all, and the notice goes.

- What other tabs have saved meanwhile is kept. Of two bests, the better stays. Another tab's trip in the same valley, name for it, or draft is the later, and takes the place of the held one. A valley that another tab deleted stays deleted.
- Delete needs no room. A Replace does, and until there is some, storage keeps the old version with its best and its trip. Those then go as the question said, even if another tab has played it since, unless that tab has renamed it.

A browser has no lock for storage, so no two valleys share a key there. Below, COURSE is the name of one of the twelve, or `made/POINT/ROWS`.

| Key | Holds |
|-|-|
| `card/COURSE` | A made valley's name and its place in the list, or else the time when it was deleted |
| `best/MOVES/COURSE` | Nothing. There's one for each best that the valley has had, and the least counts |
| `trip/COURSE` | Its trip's moves |
| `open`, `draft`, `sound` | The latest valley, the draft as it's spelled in a link, and whether sound is on |

The page also opens an **earlier form** of saves, in which all the valleys share the keys `valleys`, `scores`, `routes` and `bookmark`. What's there still counts, unless a valley has its own card or trip, and it's written only to take a valley out. A version of the page that knows only that form doesn't see what this one saves, apart from the draft and the sound.

## Known limits

Stet's pages are experimental, and this one has been tried only in Chromium. Nobody has tried it with a real touch screen or a screen reader.

- With forced colors, as in Windows' high contrast, the maker doesn't show which brush or sun is chosen, and the key to the snow loses its colors.
- On a Russian keyboard layout, the letter keys, such as those in the places of D, H and Z, do nothing. Ctrl+Z still undoes.
- A name can be invisible. `?valley=sh&sun=n&name=%E2%80%8B` gives a blank heading and a card with no name.
- Typing at the front of a name that has 30 characters drops its last ones, which may be out of sight.
- If the page misses the mouse's release, a stroke in the maker goes on with no button held. It's shown, but isn't yet in the saved draft.
- A very long list is slow. With 1,000 made valleys it takes several seconds to open, and their pars can take minutes to come while it stays open.

## What's proved

`stet prove` checks each of these for every input.

These hold for **every valley and every move:**

- A square is shaded exactly when something tall enough stands between it and the sun. That's something at least as many squares tall as it is squares away, or something on the square itself.
- Each move turns the sun one point clockwise. It's back at its starting point after every eighth move, and at no other time.
- The sled enters only snow that is firm when the move begins. Until it's home, it's never refused a firm square that's clear, or whose crate has open snow behind it.
- Snow is slush exactly when the sun has been on it for both of the last two turns.
- The sled is never in the water, on bare ground, off the map, or inside anything but the hut.
- A pushed crate goes one square on, and nothing else on the ground appears, vanishes or moves.
- A refused move changes nothing and isn't counted, and the reason for it is true.
- Looking ahead gives the sun, the ground and the snow that so many moves would really make, if none pushes a crate. "Now" is the valley as it is.
- Par earns three stars, up to eight moves more earns two, and any more earns one.

These hold for **your trip,** which is the moves that you've made in the open valley:

- The position is always the open valley's start with those moves played, and the rules allowed each of them. The trail is the squares that the sled stood on.
- Steering makes just the move that you asked for, if it's allowed, and Restart goes to the start.
- Undo straight after a move, a restart or going back gives exactly the trip from before it.
- Steering, Undo, Restart, hints and going back keep the same valley open.
- Looking ahead changes neither the trip nor its hint. A press or a drag on the picture makes no move while it's held.
- A hint gives the first move of a shortest way home, and that way's length. One that arrives after the trip has changed is dropped.
- A hint says to go back only at a dead end. Going back then ends at the latest position that still had a way.
- In one of the twelve, a hint never gives up, and there's always one short of the hut if the valley can be crossed. In a made valley, the hint may say that it can't tell.

These hold for **bests and saved trips:**

- A score is recorded only at the hut, under the open valley, with the number of moves in the trip.
- A valley's best is the least of its saved scores. One below par counts as no score, and any other counts.
- A saved trip resumes just where it was left. One that has been tampered with is followed up to its first refused move. Opening a valley whose trip ended at the hut starts it afresh.
- Saving a card, a best or a trip writes its own key alone. No two made valleys, and no made valley and one of the twelve, are saved under the same key.
- Deleting a valley removes its bests and its trip, and touches no other valley's keys. In the earlier form, every other valley keeps its best, and its lines, which hold its name, its place and its trip.
- When a tab takes in what others have saved, it gives up a change that it's holding exactly if one of them has changed that very key, or deleted that valley.

These hold for **made valleys:**

- A made valley's par is the fewest moves from its start, whatever a link or storage says.
- A verdict belongs to its own drawing. "No way to the hut" means that there's none, and what's called missing is missing.
- The rows and the sun in a link are never read as another drawing.
- The list is in the order of its valleys' places. A new valley's place is after all the rest, and adding or renaming one changes no other's drawing, name or place.
- Replacing a valley saves the new version's card, and only then deletes the old version. That never makes the list longer, or changes the order of the valleys that stay. The new version takes the old one's position, unless it's in the list already. No other valley's drawing or name changes, and nothing does if the old one has gone.
- Delete, and a Replace that changes the drawing, go ahead only after you've said yes.
- Painting a square changes that square alone, except that the sled or the hut leaves snow where it was.
- Undo straight after a stroke, a change of sun or a fresh start that changed the draft gives exactly the draft from before it.

Three things are **checked at run time,** and panic if they're false: a valley's chart can be read, a valley that's asked for by number is one of the twelve, and the valley that Replace is about to delete is in the list.

## What's only tested

The proved rules depend on these jobs, and no proof covers them.

- **The twelve valleys.** The tests read each chart, check the heights of things, and add up the stars. Each valley can be crossed in par and in no fewer moves, by the hints' search and by a separate one. Following the hints from the start makes par.
- **Other undos,** such as a second in a row or one after a reload, are compared with a plain stack of trips.
- **Searches.** It's only tested that a hint in a made valley arrives at all, and that hints and verdicts still come if the worker's script can't be loaded. A search is proved to keep to the limit that it's given, but it's only tested that "Too tangled to check" and "can't tell" come only after more than 10,000 positions.
- **Saving and loading.** The proofs are about one tab's bests, trips, list and held changes. It's only tested that the right ones reach storage and come back from it, across reloads and tabs. The tests check that each arrival, each change to a trip and each opening of a valley is saved, and that any other action leaves the saved trips alone. They also check how the texts of both forms of saves are read, and that a best, a trip or a made valley which can't be read costs no other valley its own.
- **Several tabs, and full storage.** What two tabs do at the same moment, or round a spell of full storage, is compared with a plain model. That checks that nothing is lost, and that held changes are saved once there's room. A script opens four links at once in Chromium, 20 times.
- **Delete and Replace.** It's only tested that they act on the valley that you were asked about, and that its best and its trip then leave storage. The tests check when Replace is offered, what it asks and what then opens. They also check that it uses your draft, that the new version starts with no best or trip, and that it does what its question said or nothing, even with other tabs or full storage.
- **The maker.** The tests paint by mouse, finger and keyboard. They check that no key there steers, that the verdict shown is the shown drawing's, and that the draft is kept. They also check that play starts with the ground, the sled and the sun that were drawn, and that trimming bare margins leaves play the same.
- **Links.** The tests check which links are added, resumed or refused, that a refused one changes nothing saved, and how names are cut. A copied link is accepted, and its drawing and its name come through the address unchanged.
- **Controls.** The tests check that the keys, the buttons, the mouse and a finger do the right thing, and that one press acts on one thing.
- **What the page shows.** The tests read back its figures, its messages and the picture's description, and read the sun, snow, shadows, sled, trail, marks and each look ahead from the canvas's pixels. From the spoken description alone, a model of a listener works out every square of generated valleys.
- **Windows.** At 390 by 800, 740 by 360 and 1280 by 800, the tests cross every valley, and find the picture, the card and Undo all in view. At those sizes the maker's 81 squares and its verdict are in view together, and its form can be reached. A script tries every control of play, the hut, the rules, the list and the maker at 38 sizes, and at 740 by 360 with the large font.

Nothing checks how the chimes sound, or that a hint or a verdict comes quickly. That a search doesn't hold up the page was measured by hand.

## The code

These commands check the game and build it.

    stet prove          # proves the claims
    stet test           # runs the tests, which need Chromium and take about ten minutes
    stet test --scripts # also drives the built site, with Python 3
    stet release        # writes the site to site/dist

The code is all in site/src. What a player calls a valley is a *course* there, and storage knows it by its *id*. A *level* is a course that's one of the twelve, and a `Valley` is one position in play. To *clear* a made valley is to remove its bests, its trip and what the earlier form has of it. To *delete* one is to clear it and mark its card as deleted.

| Part | Files |
|-|-|
| The rules, with no vars or views | compass, grid, terrain, valley, trip, course, session, scores |
| The rules of made valleys | drawing, verdict, draft, card, shelf, replacement, and design for links and names |
| What's saved | entries has the keys, ledger what a tab holds, earlier the whole of the earlier form, and vault reads and writes storage |
| The valleys and the hints | levels, chart, solver, and its lemmas in proofs/solver |
| State, input and sound | game, progress, checks, workshop, keys, pointer, sound, copier |
| The picture | stage has the canvas, scene eases it toward the game, camera fits it, and draw/ paints it |
| The rest of the page | app, panel, arrival, atlas, maker, board, help, notice, stars, words |

Most tests sit beside the file that they check. The tests of saving are split by subject, among progress, tabs, full_storage and earlier_saves. One that says `each(Form.all)` tries both forms of saves.

To add a valley to the twelve, draw its chart in levels.stet. The tests fail until its par is right.

The page uses Stet's look, icons, dialog, toasts, tooltips, shortcuts, list_keys and extra/undo. Toasts are only for links and for a Replace that came too late, because any other message here is about one position or drawing, and has to last exactly as long as that does. The card at the hut isn't a dialog, so that Undo still works. Saving doesn't use storage.slot, which stops hearing other tabs once a save has failed, or storage.records, whose saves come a moment late. The notice that there's no room isn't a toast, since the page has to take it down.
