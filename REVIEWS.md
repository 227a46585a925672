# Reviews

## 2027-01-09, of 9cc5ecf

I drove the built page in Chromium, with keys, a mouse and two fingers, at 1280x800, 800x380 and 390x664. These held up:

- 9,500 random steps of building, tools, blowing, reloading and Undo. None broke rule 1, changed a sealed count or overdrew the kit, and 1,088 undos each gave back the right shape and colors.
- All seven tricks, and the largest fern, which fills in 8.0 seconds and stays smooth with eight pegs and four pins.
- A breath that's held through a question, the help or trick 5.
- Odd and long names, damaged ferns, and storage that's full or blocked.

I didn't try the sound, a screen reader, a real phone or another browser.

### Bugs, worst first

**1. After she names her fern, Z doesn't undo a snip, and Ctrl+Z wipes out the name.**

- Input: on a new fern, grow a large yellow frond, and pick Snip. Click the name, and type "toots" over it. Click the frond, which is snipped. Press Ctrl+Z, or Z.
- Right: the frond comes back, and the name stays "toots". She has clicked away from the name, and Undo "changes only the part that the step was about". The same steps with Paint do just that.
- Seen: the frond stays snipped. Ctrl+Z turns the name back to "Fern 1", which is saved and is still there after a reload. Z makes it "tootsz", and Space doesn't blow. The Undo button does bring back the frond, but not the name.

**2. Air that leaks in one window keeps knocking the breath out of another.**

- Input: show one fern in two windows, side by side. It has a pink stem with three large pink fronds and a large yellow one, and a bare blue stem. Turn on "Keep blowing" in the second window. In the first, fill the fern, peg the pink stem, prick the yellow frond, and then leave it alone.
- Right: in the second window the blue stem fills in a second or two, and stays full. README.md says that air that leaks by itself "doesn't count as a change".
- Seen: it drops to nothing twice a second, and climbs to about 16 / 40 in between. It filled only after 16 seconds.

**3. Air that has leaked away comes back, if the other tab has been closed.**

- Input: show one fern, with a large yellow frond, in two tabs. In the first, fill it, peg the frond, prick it, and close that tab at once. Watch the frond leak down to 25 units in the second, and reload there.
- Right: 25 units, since a fern keeps its pinched-off air through a reload. With one tab, that's what happens.
- Seen: 48 units, which leak away again.

### For the owner to decide

README.md gives the first four as they are, but each could hurt a child's play.

- **Should Undo be able to drain a sealed branch?** Fill a green stem with a large yellow frond on bud 1. Prick the frond and snip it, peg the stem, stop blowing, and press Z. The pin comes back, and the stem's sealed 40 units leak down to 28, though its peg was never released. README.md also says that no undoing changes a sealed count. The message says only that "a peg is keeping its stem's air".
- **Should Undo be refused behind a peg?** Peg a full green stem, and grow a yellow frond on it by mistake. The frond takes air at once, so Undo is refused, and every earlier step waits behind it. She has to give up her pose to take back the slip. The ticket says only that what she grew goes away.
- **Should a frond that comes back empty say so?** Snip a full frond, stop blowing until the stem has curled up, and press Z. It comes back at 0 / 50 with no word of why. The ticket says "just as it was", and rule 1 forbids that.
- **May Undo break rule 2?** Snip a full large pink frond, press "Start over", blow for a second, and press Z. Pink is at 50 / 50 while the weaker green stem is at 7 / 40.
- **Should a win that can't be saved say so?** With storage full or blocked, trick 1 shows as done with no warning, and isn't done after a reload. A fern that can't be saved does warn her.
- **Should a message cover the building buttons?** At 390x664, two refused Undos stack two copies of one message over the colors, the sizes and half of Undo.

## 2027-01-09, a second look, of 1be3c2d

The code is the same as above, so those three bugs stand. I drove the built page in Chromium, and looked where that review didn't. These held up:

- Rule 2, against a model of my own, on twelve random ferns. All 1,005 readings of the gauges agreed, and each fern then settled behind a peg with its count kept.
- The sound, by its samples. Each frond toots once, a pinhole or an Undo adds no toot, the loudest peak is a third of full scale, and mute silences it.
- Z with Caps Lock, Ctrl+Z and Cmd+Z on a pretended Mac, Enter held on Undo, and a second finger that outlasts the first.
- A name typed through an input method, the browser's own undo after a change of fern, and Back to a page whose fern another tab has changed.
- All 36 buds by touch at 390x664, Undo in view at 320x568 and 568x320, 150 garden ferns, and the buttons' names in the accessibility tree.

I didn't listen to the sound, or try a screen reader, a real phone or another browser.

### Bugs, worst first

**4. Air that leaks in one window can wipe out what she has just built in another.**

- Input: show one fern in two windows, side by side. It has a pink stem with eleven large pink fronds, and a large yellow one on bud 12. In the first, fill it, peg the stem, prick the yellow frond, and stop blowing. While it leaks, press N in the second, to grow a stem. To try again, undo that, and change the name in the first window.
- Right: the stem stays, in both windows. README.md says that "the later change wins", and that air that leaks by itself "doesn't count as a change".
- Seen: now and then the page announces "Grew left stem.", and a moment later the stem is gone from both windows and from storage. Undo is grayed, and there's no warning. That happened in 3 of 160 tries at random moments, and in 6 of 36 that were timed for just before the first window's twice-a-second save. With no pin, it happened in none of 41.

**5. X, C and P can act on a different frond from the one that's shown as chosen.**

- Input: at 1280x800, on a new fern, grow a large yellow frond on bud 2 and a large blue one on bud 4. With Grow still picked, rest the mouse just under the blue frond's stalk, at (502, 344). The blue frond has the halo, and the page says "Chosen: blue frond 2". Press X.
- Right: the blue frond is snipped. The help says that these keys act on "the chosen stem or frond".
- Seen: "Snipped off yellow frond 1.", and the blue one stays. C paints the yellow one too, and on a full fern P pinches it. On a stem with twelve large fronds, Snip picks something else, or nothing, at 89 of the 183 spots that I tried where Grow says "Chosen".

**6. With two windows open, throwing away her only fern leaves two.**

- Input: show her only fern in two windows. Throw it away in one.
- Right: one new fern, as with one window.
- Seen: both shelves have two new ferns, each named "Fern 1", in four tries of four. Nothing is lost.

### For the owner to decide

- **Should a zoom or a swipe on the fern count as a tap?** At 390x664, with Snip picked, spreading two fingers on the fern snips two fronds, and doesn't zoom, though it zooms on the panel. A sideways swipe that starts in the sky snips the frond where it ends. In the garden, the same spread puts on two pegs. Fronds are close together on a phone, so a child may well try to zoom.
- **Should a second finger press a button as soon as it lands?** At 390x664, "Start over" is at the bottom edge, where a thumb starts to scroll. A drag up from there scrolls the page. But while another finger is blowing, the same drag clears her pegs and their air, and Undo can't bring those back.
- **Should two taps in one place be able to throw a fern away?** At 390x664, scroll until "Throw away" is halfway down the screen, and tap its right end twice, 0.45 seconds apart. The second tap lands on "Throw it away", and the fern is gone for good. At 0.3 seconds or less, the question stays up.
- **Should the first breath on a phone be silent?** If her first touch is to hold the yellow button, the whole fern fills without a toot, since the browser allows no sound until a finger has been lifted. The second breath has 24.
- **Should the colors show in high contrast?** With forced colors on, the four colors that aren't picked are identical empty rings, and the gauges have no bars.
