# Reviews

## 2027-01-08, of a1274e2

I found three bugs, all with more than one tab open, and no fault in the game's rules. I drove the built site in Chromium, with its real clock and storage.

SMALL stands for `xtoo-ooooo-soboh-ooooo-xtoo`, and a route such as `enees` is east, north, east, east, south. Each case starts with nothing saved.

### Bugs, worst first

**1. Links that are opened together lose a valley, with no message.**

- Input: open `?valley=SMALL&sun=n&name=A` and `?valley=SMALL&sun=se&name=B` in two new tabs at the same moment, as opening a folder of bookmarks does.
- Right: each tab shows its valley, and My valleys has both. README.md says "Opening a link adds its valley and opens it."
- Seen: B's tab shows "Follow the Shade", and My valleys has only A. That tab has no message, and the link has left its address, so a reload can't try it again.
- A valley was lost in 2 of 10 tries with two links, 4 of 10 with three, and 9 of 10 with four. None was lost in 10 tries with two links 50 ms apart.

**2. A tab that once met full storage stops saving, if another tab saves before it does.**

- Input: in tab 1, go `enees` in valley 1. Fill the site's storage with another key, and go east to the hut. Dismiss the notice that it couldn't be saved, and remove that key. In tab 2, cross valley 2 by `eenneenwn`, and close the tab. In tab 1, cross valley 3 by `nnneesenen`, go `eee` in valley 4, and reload.
- Right: bests of 6, 9 and 10, with valley 4 open at Moves 3. There's room again, and README.md says that the page tries again at the next move, and says so if it can't save. Without tab 2, the bests of 6 and 10 and the trip are all kept.
- Seen: until the reload, tab 1 lists its bests of 6 and 10 and its trip, with no new notice, and never lists tab 2's best. After it, only valley 2 has a best, and valley 4 has no trip. So play that came after there was room is lost too.
- Made valleys go the same way. Open link A in tab 1 while storage is full, make room, and open link B in tab 2. Tab 1 then lists only A, and its next move saves nothing.

**3. Replace can rename another valley, and leave the old one's place, without having said so.**

- Input: set up the ticket's case 1, and press Replace. While the question is up, open the maker in tab 2, name the draft Third, press "Save and play", and go `ensneee`. Say yes in tab 1.
- Right: what the question said, or else no change and a message. For a draft that's another of my valleys, README.md says that "the question says all this first".
- Seen: the question said only "Its best and its trip will go." The list is then Second, and First with Best 7. The name Third is gone, and no message says so.

### For the owner to decide

- **Replace with a draft that's already another of my valleys** is in README.md, but differs from the ticket's "at the same position" and "with no best". With First, Second and Third, replacing First by Third's drawing leaves Second, and then Third with Best 7. First is gone. The question does warn of it.
- **A Replace that doesn't fit in storage is half saved.** I filled storage, and replaced First under a name of 30 emoji. The notice showed. After a reload the old version was back, without its best or its trip, and the new one wasn't listed.
- **If the text of "scores" is cut short, every best goes,** with no notice. README.md's rule that an unreadable best costs no other valley its own holds only while that text is JSON. I could cause this only by editing storage.
- **The spoken description in play leaves out bare ground,** and ends "The rest is slush." In `?valley=txt-osh-ooo&sun=n`, the square north of the sled sounds like slush that shade will firm, but it can never be entered. The maker's description does name bare ground.
- **Typing into the front of a name that has 30 characters** drops its last ones, which may be out of sight.

### Tried, and sound

- **The rules,** against a separate model: all twelve pars, crossed for 36 stars, and the verdicts on 188 random links with bare margins. In the 147 that had a par, the model also agreed on the moves allowed, undo, hints and going back, some after a reload.
- **Links:** 15 odd names, with newlines, `%`, `&`, markup, emoji and bad UTF-8, and 12 odd or malformed addresses.
- **Doing it twice:** double presses and held keys on Hint and Replace, and double presses on Delete and "Save and play", by mouse and by finger.
- **Other tabs:** a Replace while Delete's question is up, and going Back to a page whose valley had been replaced or deleted.
- **Failures and size:** storage that's blocked, a worker that can't be loaded, quick painting and undoing of a tangled draft, and 60 valleys of 9 by 9, each with five crates. With those, a link opened in 0.2 s.

I didn't try another browser, a real touch screen, a screen reader or the sound.

### What the claims permit

In a scratch copy, these six slips together passed `stet prove`. I didn't run the tests on them. README.md now says that these parts are only tested.

- Any valley with a par over 20 is called too tangled.
- At any dead end in a made valley, the hint says that it can't tell.
- A made valley starts with its sun one point on from the drawing's.
- Saving a valley removes the oldest one, with no question.
- A yes to deleting one valley deletes another.
- The hint's words give one move too many.

## 2027-01-08, of 60ccebb

I found one more bug, in the layout, and no lost data or wrong answer. The code is the same as in the review above, so I didn't try its three bugs again. I drove the built site in Chromium, with emulated sizes, fingers and keyboards.

### Bug

**In a small window that's wider than it's tall, the picture covers Valleys and Hint.**

- Input: open the page at 390 by 380, with a finger. That's about what a phone's split screen leaves.
- Right: every control can be seen and pressed, as they all can at 390 by 391. README.md gives no smallest size, and Valleys is the way to the list and the maker.
- Seen: Valleys, Hint and the looks ahead from +5 to +7 lie wholly under the picture. Tapping where Valleys or Hint is doesn't press it, and the page won't scroll sideways. With no keyboard there's no hint, and no way to the list but the card at the hut of valley 12 or of a made valley. That card also covers some of the picture, though README.md says that it covers none.
- At 427 by 267, which is 1280 by 800 zoomed to 300%, Hint is hidden and so is most of Valleys. At 740 by 360 with the browser's font at 24 pixels, most of each is. At 568 by 320, over half of each shows. With the usual font, both are clear at 667 by 375.

### For the owner to decide

- **With forced colors, as in Windows' high contrast,** the maker doesn't show which brush is chosen, and its sun buttons all look alike. The key to the snow loses its three colors too.
- **A stroke goes on with no button held, if the page misses the mouse's release.** I pressed on the first square with Water, and then moved along the row with the button up. All nine showed water, and the saved draft had none. I caused this only with injected events. A menu that opens during a press might do the same.
- **On a Russian keyboard layout,** the keys in the places of D, H and Z do nothing. Ctrl+Z still undoes.
- **A name can be invisible.** `?valley=sh&sun=n&name=%E2%80%8B` gives a blank heading and a card with no name, and not "Unnamed valley".
- **Pars come slowly while a very long list is open.** With 1,000 valleys of 9 by 9, the list took 8 s to open, and 323 still read "Checking…" after 90 s. With the list closed, all were done in about 30 s. With 300 valleys and the list open, all were done in 15 s.

### Tried, and sound

- **Two tabs that take turns,** against a separate model of the list, the bests and the trips. They agreed after each of 828 random steps: links, moves, Restart and Undo, reloads, choosing a valley, Delete, Replace and "Save and play".
- **The draft,** after going Back to a page that the browser had kept, and in a frozen tab, when it had been changed elsewhere meanwhile. Also a stroke let go off the grid, both mouse buttons at once, and Z behind Replace's question.
- **The name's field:** composing Chinese past 30 letters, the field's own undo, and steering straight after Enter, "Save and play" or Replace.
- **Keys:** Caps Lock, the number pad, and steering after the focused button is disabled or removed.
- **A double press on a card in the list that lies over Restart,** by mouse and by finger. The trip is kept.
- **Hints:** moving, or opening the maker, while one is being sought. By the model, none of the twelve has more than 1,274 positions, so their hints need no limit.
- **Sound:** the first key or swipe starts it, moves and a refusal ask for the right notes, and turning it off stops them. I didn't listen to it.

I didn't try another browser, a real touch screen or a screen reader.
