# Reviews

## 2027-01-08, of a1274e2

I found three bugs, all with more than one tab open, and no fault in the game's rules. I drove the built site in Chromium, with its real clock and storage.

SMALL stands for `xtoo-ooooo-soboh-ooooo-xtoo`, and a route such as `enees` is east, north, east, east, south. Each case starts with nothing saved.

### Bugs, worst first

**1. Links that are opened together lose a valley, with no message.**

- Input: open `?valley=SMALL&sun=n&name=A` and `?valley=SMALL&sun=se&name=B` in two new tabs at the same moment, as opening a folder of bookmarks does.
- Right: each tab shows its valley, and My valleys has both. README.md says "Opening a link adds its valley and opens it."
- Seen: B's tab shows "Follow the Shade", and My valleys has only A. That tab has no message, and the link has left its address, so a reload can't try it again.
- A valley was lost in 2 of 10 tries with two links, 4 of 10 with three, and 9 of 10 with four. None was lost in 10 tries with two links 50 ms apart.

**2. A tab that once met full storage stops saving, if another tab saves before it does.**

- Input: in tab 1, go `enees` in valley 1. Fill the site's storage with another key, and go east to the hut. Dismiss the notice that it couldn't be saved, and remove that key. In tab 2, cross valley 2 by `eenneenwn`, and close the tab. In tab 1, cross valley 3 by `nnneesenen`, go `eee` in valley 4, and reload.
- Right: bests of 6, 9 and 10, with valley 4 open at Moves 3. There's room again, and README.md says that the page tries again at the next move, and says so if it can't save. Without tab 2, the bests of 6 and 10 and the trip are all kept.
- Seen: until the reload, tab 1 lists its bests of 6 and 10 and its trip, with no new notice, and never lists tab 2's best. After it, only valley 2 has a best, and valley 4 has no trip. So play that came after there was room is lost too.
- Made valleys go the same way. Open link A in tab 1 while storage is full, make room, and open link B in tab 2. Tab 1 then lists only A, and its next move saves nothing.

**3. Replace can rename another valley, and leave the old one's place, without having said so.**

- Input: set up the ticket's case 1, and press Replace. While the question is up, open the maker in tab 2, name the draft Third, press "Save and play", and go `ensneee`. Say yes in tab 1.
- Right: what the question said, or else no change and a message. For a draft that's another of my valleys, README.md says that "the question says all this first".
- Seen: the question said only "Its best and its trip will go." The list is then Second, and First with Best 7. The name Third is gone, and no message says so.

### For the owner to decide

- **Replace with a draft that's already another of my valleys** is in README.md, but differs from the ticket's "at the same position" and "with no best". With First, Second and Third, replacing First by Third's drawing leaves Second, and then Third with Best 7. First is gone. The question does warn of it.
- **A Replace that doesn't fit in storage is half saved.** I filled storage, and replaced First under a name of 30 emoji. The notice showed. After a reload the old version was back, without its best or its trip, and the new one wasn't listed.
- **If the text of "scores" is cut short, every best goes,** with no notice. README.md's rule that an unreadable best costs no other valley its own holds only while that text is JSON. I could cause this only by editing storage.
- **The spoken description in play leaves out bare ground,** and ends "The rest is slush." In `?valley=txt-osh-ooo&sun=n`, the square north of the sled sounds like slush that shade will firm, but it can never be entered. The maker's description does name bare ground.
- **Typing into the front of a name that has 30 characters** drops its last ones, which may be out of sight.

### Tried, and sound

- **The rules,** against a separate model: all twelve pars, crossed for 36 stars, and the verdicts on 188 random links with bare margins. In the 147 that had a par, the model also agreed on the moves allowed, undo, hints and going back, some after a reload.
- **Links:** 15 odd names, with newlines, `%`, `&`, markup, emoji and bad UTF-8, and 12 odd or malformed addresses.
- **Doing it twice:** double presses and held keys on Hint and Replace, and double presses on Delete and "Save and play", by mouse and by finger.
- **Other tabs:** a Replace while Delete's question is up, and going Back to a page whose valley had been replaced or deleted.
- **Failures and size:** storage that's blocked, a worker that can't be loaded, quick painting and undoing of a tangled draft, and 60 valleys of 9 by 9, each with five crates. With those, a link opened in 0.2 s.

I didn't try another browser, a real touch screen, a screen reader or the sound.

### What the claims permit

In a scratch copy, these six slips together passed `stet prove`. I didn't run the tests on them. README.md now says that these parts are only tested.

- Any valley with a par over 20 is called too tangled.
- At any dead end in a made valley, the hint says that it can't tell.
- A made valley starts with its sun one point on from the drawing's.
- Saving a valley removes the oldest one, with no question.
- A yes to deleting one valley deletes another.
- The hint's words give one move too many.
