# Reviews

## 2027-01-09, of 9cc5ecf

I drove the built page in Chromium, with keys, a mouse and two fingers, at 1280x800, 800x380 and 390x664. These held up:

- 9,500 random steps of building, tools, blowing, reloading and Undo. None broke rule 1, changed a sealed count or overdrew the kit, and 1,088 undos each gave back the right shape and colors.
- All seven tricks, and the largest fern, which fills in 8.0 seconds and stays smooth with eight pegs and four pins.
- A breath that's held through a question, the help or trick 5.
- Odd and long names, damaged ferns, and storage that's full or blocked.

I didn't try the sound, a screen reader, a real phone or another browser.

### Bugs, worst first

**1. After she names her fern, Z doesn't undo a snip, and Ctrl+Z wipes out the name.**

- Input: on a new fern, grow a large yellow frond, and pick Snip. Click the name, and type "toots" over it. Click the frond, which is snipped. Press Ctrl+Z, or Z.
- Right: the frond comes back, and the name stays "toots". She has clicked away from the name, and Undo "changes only the part that the step was about". The same steps with Paint do just that.
- Seen: the frond stays snipped. Ctrl+Z turns the name back to "Fern 1", which is saved and is still there after a reload. Z makes it "tootsz", and Space doesn't blow. The Undo button does bring back the frond, but not the name.

**2. Air that leaks in one window keeps knocking the breath out of another.**

- Input: show one fern in two windows, side by side. It has a pink stem with three large pink fronds and a large yellow one, and a bare blue stem. Turn on "Keep blowing" in the second window. In the first, fill the fern, peg the pink stem, prick the yellow frond, and then leave it alone.
- Right: in the second window the blue stem fills in a second or two, and stays full. README.md says that air that leaks by itself "doesn't count as a change".
- Seen: it drops to nothing twice a second, and climbs to about 16 / 40 in between. It filled only after 16 seconds.

**3. Air that has leaked away comes back, if the other tab has been closed.**

- Input: show one fern, with a large yellow frond, in two tabs. In the first, fill it, peg the frond, prick it, and close that tab at once. Watch the frond leak down to 25 units in the second, and reload there.
- Right: 25 units, since a fern keeps its pinched-off air through a reload. With one tab, that's what happens.
- Seen: 48 units, which leak away again.

### For the owner to decide

README.md gives the first four as they are, but each could hurt a child's play.

- **Should Undo be able to drain a sealed branch?** Fill a green stem with a large yellow frond on bud 1. Prick the frond and snip it, peg the stem, stop blowing, and press Z. The pin comes back, and the stem's sealed 40 units leak down to 28, though its peg was never released. README.md also says that no undoing changes a sealed count. The message says only that "a peg is keeping its stem's air".
- **Should Undo be refused behind a peg?** Peg a full green stem, and grow a yellow frond on it by mistake. The frond takes air at once, so Undo is refused, and every earlier step waits behind it. She has to give up her pose to take back the slip. The ticket says only that what she grew goes away.
- **Should a frond that comes back empty say so?** Snip a full frond, stop blowing until the stem has curled up, and press Z. It comes back at 0 / 50 with no word of why. The ticket says "just as it was", and rule 1 forbids that.
- **May Undo break rule 2?** Snip a full large pink frond, press "Start over", blow for a second, and press Z. Pink is at 50 / 50 while the weaker green stem is at 7 / 40.
- **Should a win that can't be saved say so?** With storage full or blocked, trick 1 shows as done with no warning, and isn't done after a reload. A fern that can't be saved does warn her.
- **Should a message cover the building buttons?** At 390x664, two refused Undos stack two copies of one message over the colors, the sizes and half of Undo.
