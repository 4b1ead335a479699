# Snow Under the Midnight Sun

A puzzle game on a canvas. Take a sled across twelve Arctic valleys, on snow that's firm only where the shade has just been. Every move swings the sun one point round the horizon, and every shadow with it. Reach the hut in as few moves as you can.

    stet run --watch    # serves it at http://127.0.0.1:8080
    stet prove          # proves the claims
    stet test           # runs the tests, which need Chromium
    stet release        # writes the site to site/dist

It's written in Stet, and needs Node 22.15 or later. Stet's pages are experimental, and this one has been tried only in Chromium.

## Playing

- **Steer** with the arrow keys or WASD, or by a tap or a swipe. Drive into a crate to push it.
- **Read the snow.** Blue is shaded and white is thawing, and both bear the sled. The rest is slush. A snowflake marks where the shade falls next, if no crate moves.
- **Look ahead** by dragging the sun, or with the buttons, or E and Q. It costs no moves.
- **Z** undoes, **R** restarts and **H** gives a hint. At a dead end, the hint offers to go back to where there was still a way.

Par earns three stars, up to eight moves more earns two, and any other arrival earns one. Hints and undos are free, and every valley is open from the start. The browser remembers your best scores and where you left off.

## The rules

These are **proved**, for every valley and every move:

- A square is shaded exactly when something tall enough stands between it and the sun. That's something at least as many squares tall as it is squares away, or something on the square itself.
- Each move turns the sun one point clockwise. It's back at its starting point after every eighth move, and at no other time.
- The sled enters only snow that is firm when the move begins. Until it's home, it's never refused a firm square that's clear, or whose crate has open snow behind it.
- Snow is slush exactly when the sun has been on it for both of the last two turns.
- The sled is never in the water, on bare ground, off the map, or inside anything but the hut.
- A pushed crate goes one square on, and nothing else on the ground appears, vanishes or moves. A refused move changes nothing, and isn't counted.
- A move that pushes nothing doesn't change which squares the forecast says will be firm on any turn that you can look ahead to.
- Recording a score keeps the better of it and the old best, and never loses or worsens another.

These are **only tested**:

- The heights: 1 for a boulder or the hut, 2 for a crate and 3 for a spruce.
- Each valley can be crossed in par and in no fewer moves, by two separate searches. Following the hints from the start makes par.
- Reading the valleys' charts, and counting stars.
- That the keys, the mouse and a finger ask for the right move, and that undo, restart and saving work.
- What the page shows. The tests read back its figures and messages, and read the sun, snow, shadows, sled and marks from the canvas's pixels.

Nothing checks how the chimes sound.

## Where the brief was silent

- The sled moves one square north, east, south or west. It can't wait, since the brief's moves are slides and pushes, so it can be stranded.
- Snow that has had one turn of sun is still firm. One turn of shade firms slush.
- A thing shades the square that it stands on. So the sled can follow a crate over slush, and can always enter the hut. The sled is too low to cast shade, and so are the distant mountains.
- Snow that melts under the sled does it no harm, and a crate can be pushed onto slush.
- A valley starts with the previous turn's shade still in its snow.

## The code

It's all in site/src.

| | |
|-|-|
| The rules, with no vars or views | compass, grid, terrain, valley, trip, scores |
| The valleys and the hints | levels, chart, solver |
| State, input and sound | game, progress, keys, pointer, sound |
| The picture | stage has the canvas, scene eases it toward the game, camera fits it, and draw/ paints it |
| The rest of the page | app, panel, arrival, atlas, help, stars, words |

To add a valley, draw its chart in levels.stet. The tests fail until its par is right.

The page uses Stet's look, icons, dialog, tooltips, shortcuts and extra/undo. It leaves out toasts, because a message here is about one position and has to last exactly as long as that does. The card at the hut isn't a dialog, so that the route stays in view and Undo still works.
