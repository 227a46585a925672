# A Fern Made of Blowers

This web page is a toy for a child. She blows into a fern made of party blowers, and coils unroll from coils, and then snap back in turn when she stops. A peg traps a frond outstretched, and a pin leaves one trembling halfway.

The page has three tabs. The **Garden** has three species to play with, the seven **Tricks** are puzzles that each ask for a pose, and in **My ferns** she builds and keeps her own.

## Running it

It's written in Stet, whose pages are experimental. It needs no server of its own, and has been tried only in Chromium.

    stet run --watch    # serves the page
    stet prove          # proves the claims
    stet test           # runs the tests, of which the page's need Chromium

In site/src, rules/ has the air, the building and the tricks, scene/ works out where things lie, paint/ draws them, and views/ has the markup. The files at the top hold the page's state.

## An example of play

1. Click "My ferns", and keep the mouse off the fern. On a first visit it's one bare green stem.
2. Press Up twice, and then G. A yellow frond grows on the lowest bud.
3. Hold Space for nine seconds. The gauges fill to yellow 34 / 34 and green 40 / 40.
4. Press P, and then let go of Space. The frond stays out with its 34 units, and the stem curls back to 3 / 40.
5. Press P again. The peg comes off, and the whole fern snaps back.

She can also hold the yellow button to blow, or press "Keep blowing" to free her hands. A click or a tap on the fern uses whichever tool is picked, and ? lists all the keys.

## The rules

### Air

These three come from SPEC.md, and hold for every fern that she can play with, build or reopen.

1. A side coil gets no air until its parent has unrolled past it.
2. Among coils that share air, the weakest spring opens first. A coil's color shows its spring.
3. A sealed branch keeps exactly its count of air units until she releases it or pricks it, whatever she grows, paints, snips or undoes, and through a reload.

A branch is *pinched* if it has a peg at its foot, and *sealed* if it also has no pinhole.

- Equal springs open side by side, and the stiffest closes first.
- A roll can't pass a peg or an open side coil, so a pinched frond holds its stem open that far.
- Behind a peg, stiff springs squeeze their air into weaker ones. A stem doesn't roll over an empty frond to fill a stiffer one.
- A pinhole is halfway along its coil, and leaks until the roll covers it. A coil that's open to its hole can open no further, and nor can the side coils beyond the hole, so stiffer ones get their turn.
- A pinhole that a peg props open drains the coils below it, even another pricked frond.
- A frond toots as it becomes full, with its leaflets. A weaker spring has a higher note.

### Tools, fingers and keys

- Using a peg or a pin on the same coil again takes it out, and so does using it on the peg or the pin itself. A pin stays in a frond that's wound up again, and can be taken out there.
- A click on a leaflet picks its frond. No peg's tag hides another.
- A mouse or a pen acts as soon as it's pressed. A finger acts only if it taps, so a drag or a spread on the fern changes nothing.
- A finger that strays more than 16 pixels from where it landed isn't tapping, even if it comes back, and nor is another that's down at the same time. Two fingers that keep still each tap. One that holds the yellow button may slide about while she taps with another.
- Up and Down choose a coil, or a bud of her own fern. G, C, X, P and H grow, color, snip, pinch and prick the part that had the halo, whichever tool was picked, and nothing if none had. They leave their own tool picked, which may move the mouse's halo.
- A click or a tap on the fern, with any tool, leaves the field for its name, so Z undoes and Space blows.

### Tabs and tricks

- Each tab keeps its fern while another is showing. Only her own ferns, the tricks that are done and the mute button outlast a reload.
- Trick 5 says so once too much air has gone for it to be won. That includes air that has only left the pink frond, which nothing can refill.
- A win's party lasts until that trick is started over, or another is chosen.

### Building

- A fern has one to three stems, each with 40 units and twelve buds. The buds take turns, left and right, 3 units apart. A frond holds 18, 34 or 50 units with its leaflets.
- A new fern is one bare green stem. "+ Stem" grows another in the color that's picked, in the first free place of middle, left and right.
- She can grow, paint and snip at any time, and every other coil keeps its air, peg and pin. She can aim at the fern's faint outline, which sways with it, as its buds and the halo do.
- What's grown starts empty. Painting a frond paints its leaflets, and painting a stem leaves its fronds alone.
- What's snipped takes its air with it, and its pins come back. Snipping a stem with fronds asks first. A snip is refused for a branch with a peg in it, a frond that holds air behind any peg, and the last stem.
- She has eight pegs and four pins, and a breath fills any of her ferns in about eight seconds. "Start over" clears the air, pegs and pins, and keeps what she built.

### Undoing

- Undo, or Z alone or with Ctrl or Cmd, takes back her last grow, paint or snip, up to twenty steps. Nothing else is a step, and nor is a refused action, or painting something the color that it has.
- It doesn't ask, works in mid-breath, and is saved like any other change. There's no Redo, so a Z that's held down undoes one step. A screen reader hears what was taken back, and how many steps are left.
- It changes only the part that the step was about. Once every step is undone, the fern has the shape and colors that it had before them.
- What she grew goes away as if it were snipped. If a peg forbids that, the page says so, and the step waits until she releases the peg.
- What she snipped comes back in its place, with its size, color, fronds, air and pins. That air isn't blown in, so it doesn't wait its turn under rule 2, though it follows the rules from then on.
- It comes back empty if its stem has rolled back over its bud. Behind any peg, even on a branch with a pinhole, it gets neither air nor pins, and the page says why. Elsewhere it gets as many pins as are spare, oldest first, and the page says if any are missing.
- Her steps are forgotten when she opens another fern, leaves My ferns or reloads, and when another window changes this fern.

### Keeping

- The shelf shows up to eight ferns, oldest first, and throwing one away asks first. My ferns opens on the one that she last used, or on a new one if she has none.
- Each fern keeps its shape, name, pegs, pins and pinched-off air, with no Save button. The rest of its air is gone when it's reopened. Nothing that she does to one fern changes another, or loses a finished trick.
- Two windows keep each other's ferns. If both change the same one, the later change wins, whole, and shows in both. If both fill the shelf's last place at once, the newer fern waits out of sight until there's room.
- Air that settles or leaks by itself isn't a change, and never takes away anything that she did in another window. That window takes it in behind the pegs, and keeps her breath and her steps.
- That air is saved under `air/ID`, beside `fern/ID`, and counts only until her next change. If it's damaged, the fern opens as it was at her last change.
- If a fern can't be saved, or a saved one is damaged or breaks the rules, the page says so and carries on with the rest. A failed save is tried again. A damaged fern takes no place on the shelf, and stays in storage until she clears it away.

## Known limits

- While one finger blows, a drag that starts on a button presses it, even "Start over". The rule about drags covers only the fern itself.
- A leak isn't saved once the window that began it has closed.
- Two slow taps in one place can throw a fern away.
- Throwing away her only fern, with two windows open, leaves two new ones.
- Messages can cover a phone's building buttons.
- A frond whose stem has curled up comes back empty, with no word of why.
- A win that can't be saved gives no warning.
- The first breath on a phone can be silent.
- Forced colors hide the color buttons' colors and the gauges' bars.
- Everything is kept in the browser's ordinary storage, so a browser that's killed can lose its last minute.

## What's proved

The proofs cover site/src/rules and the keys that saving.stet writes, for every call that returns. Their terms are defined in rules/laws.stet, apart from the code that they judge. Air moves one unit at a time, in ticks called beats.

- **The three rules.** Every fern keeps rule 1, and no coil has less than no air or more than it holds. Air that's blown in or settles keeps rule 2. A sealed branch keeps its count however long she blows or waits, and its peg comes off only when it's released.
- **Each move of air.** A breath puts in one unit if any coil could take it. Without one, the stiffest coil that's free to close lets one out, until only pegs hold the fern open. Behind a peg, air moves only from a stiffer coil to a weaker one, and does so whenever it can.
- **Pinholes.** An uncovered pinhole leaks until its coil is halfway, and never lets that coil down further. It takes only air that's beyond a pinhole, unless a peg props it open.
- **Tools.** A peg or a pin moves no air, and changes no other coil. It works whenever its coil is uncovered and one is spare, and no more are in use than the kit has.
- **Building.** Growing, painting and snipping leave every other coil alone, keep every pinched count, and unseal nothing. What's grown is empty, paint covers just its part, and a snip is refused in just the three cases above.
- **Undo.** It takes back the newest of at most twenty steps, leaves the rest of the fern alone in the same way, and is refused only where snipping what she grew would be. What she snipped gets back just the air and the number of pins that the rules above allow.
- **Tricks and toots.** A trick is done only if each frond is as it asks, and no air could move by itself. Recording a win keeps every earlier one, and marks no other. A weaker spring has a higher note.
- **Keeping.** A saved fern opens only if it keeps rule 1, has no coil overfull and fits the kit, and it then has the saved pegs, pins and pinched-off air. Saving her change, or erasing a fern, touches no other fern. The step that saves moved air writes only that fern's air key, and taking such air in changes nothing but air.
- **Taps.** No finger is recorded as tapping while one that's recorded as having strayed is down.

That a plant's coils form a tree isn't proved, but is checked each time that one is built or changed.

## What's only tested

Three plain models check the rules on random play, one each for the air, for building and for Undo. They cover these things, which the proofs leave open:

- They check which of two equal springs moves, which coil gives up its air first, how often a pinhole leaks, and that a beat makes each move once and in order.
- They check what's grown and where, and when growing is refused.
- They check that Undo gives back her shape and colors. Each change to a plant is proved to have an exact inverse, but not that the right one is recorded.

Other tests of the rules show that each trick can be won, when trick 5 is lost, how fast a breath is, that a fern comes to rest, and that any fern that she saves opens again, as do ferns and progress from the first version.

The page around the rules isn't proved, and that includes what it passes to them, and how seconds become beats. Its tests play the example above, and cover the rest in these ways:

- They drive the mouse, the keys and up to four fingers, and check which part each one picks, what counts as a tap, and what the page then says.
- They reload, fill and damage the storage, and run two windows that hear of each other's writes late. So retrying a save, taking in another window's change, and ignoring air from before her last change are only tested.
- They check that the drawing follows the air, and read the canvas's pixels for the stars, sleepers, pins, tags, outline, halo and four of the five colors. A tag's painted digits are counted but not read, since fonts differ.
- They check the layout on a phone, and at 60 sizes of window.
- They listen for the toots with a fake speaker. Nobody has listened to the real one.

The scenery, the child and the help's colors were only checked by eye.

By `stet profile`, on four cores with no GPU, a frame of the largest fern that she can build takes about 23 ms while she blows into it. Most of that is painting, and it nearly doubles on a busy machine. It hasn't been timed on a phone.

## Stet's parts

The page uses the starter's look, icons, tabs, dialog, toasts and shortcuts. It leaves these out:

- It has no data_table or tree_view, since the gauges, the pegs and the shelf are short, flat lists.
- It has no tooltips, since a coil on a canvas has no element to attach one to.
- It isn't zoomable, since the whole fern is always in view, and a second finger is needed for pinching coils.
- It has no menus, since the colors and sizes have to be one tap away while she's blowing.
- Her ferns aren't in `storage.records`, since that writes a moment later, and a reload may come at once.
- Space doesn't go through shortcuts, since a breath has to hear the key come up.
