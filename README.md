# A Fern Made of Blowers

A child sits on black rock and blows into a fern made of party blowers. Coils unroll from coils, and snap back in turn when she stops. The **garden** has three species to play with, and the seven **tricks** are puzzles that ask for a pose.

- Hold Space, or the yellow button, to blow. "Keep blowing" frees your hands.
- Click a stem or a frond to pinch it with a peg, or to prick it with a pin. Click it again, or click the peg or the pin, to undo that.
- With keys alone, Up and Down choose a coil, P pinches it and H makes a hole. ? shows the rest.

It's written in Stet, whose pages are experimental. It has been tried only in Chromium.

    stet run --watch    # serves the page
    stet prove          # proves the claims
    stet test           # runs the tests, of which the page's need Chromium

## The rules

1. A side coil gets no air until its parent has unrolled past it.
2. Among coils that share air, the weakest spring opens first. A coil's color shows its spring.
3. A sealed branch keeps exactly its count of air units until it's released.

The brief left these to us:

- Equal springs open side by side, and the stiffest closes first.
- A roll can't pass a peg or an open side coil, so a pinched frond holds its stem open that far.
- Behind a peg, stiff springs squeeze their air into weaker ones. Rule 2 comes first, so a stem won't roll over an empty frond to fill a stiffer one.
- A pinhole is halfway along its coil, and leaks until the roll covers it. A coil that's open to its hole can open no further, and nor can the side coils beyond the hole, so stiffer ones then get their turn. A pinched branch with a pinhole isn't sealed.
- Leaflets are too small to handle, so a click on one picks its frond.
- A pin stays in a frond that's wound up again, and can be taken out there.
- A stem doesn't roll over an empty frond that's weaker than all the rest, even if a stiffer frond has room.
- A pinhole that a peg props open drains the coils below it, even another pricked frond.
- Each tab keeps its fern while another is showing. Only her own ferns' poses outlast a reload, along with the tricks that are done and the mute button.
- All of that is kept in the browser's ordinary storage, so a browser that's killed can lose its last minute.
- A frond toots as it becomes full, with its leaflets. A weaker spring has a higher note.
- Trick 5 says so once too much air has gone for it to be won.
- No peg's tag hides another.

### My ferns

These must always hold:

- The three rules of air hold for every fern that she can build or reopen.
- No growing, painting, snipping or reload changes a sealed branch's count.
- Nothing that she does to one fern changes another, or loses a finished trick.

Building:

- A new fern is one bare green stem. A fern has one to three stems, each with 40 units and twelve buds, six a side. A frond holds 18, 34 or 50 units with its leaflets.
- What's grown starts empty. Painting a frond paints its leaflets, and painting a stem leaves its fronds alone.
- What's snipped takes its air with it, and its pins come back. Snipping a stem with fronds asks first. It's refused for a branch with a peg in it, a frond that holds air behind a peg, and the last stem.
- All three work at any time, and leave every other coil's air, peg and pin as they were.
- She has eight pegs and four pins, and a breath fills any fern in about eight seconds. "Start over" clears the air, pegs and pins, and keeps what she built.

Keeping:

- The shelf shows up to eight ferns. Throwing one away asks first. The tab opens on the fern that she last used.
- Each fern keeps its shape, name, pegs, pins and pinched-off air, with no Save button.
- Two browser tabs keep each other's ferns. If both change the same one, the later change wins, whole.
- If a fern can't be saved, or a saved one is damaged or breaks the rules, the page says so and carries on with the rest.

## What's proved

These are proved of the code in site/src/rules, for every call that returns. Their terms, such as "shares air" and "could open", are defined in laws.stet, apart from the code that they judge.

- **Rule 1.** No side coil has air or a peg unless its parent is unrolled past it. No coil has less than no air, or more than it holds.
- **Rule 2.** A unit never goes to a coil while a weaker one that shares its air could open. That means any coil that's uncovered and not full, unless the air would have to pass a pinhole to reach its roll. A pinhole anywhere else keeps nothing shut.
- **Rule 3.** However long you blow or wait, a pinched branch with no pinhole keeps its exact count. Its peg comes off only when that very peg is released.
- **Tools.** A tool moves no air, and changes no other coil's peg or pinhole. It works whenever its coil is uncovered and one is spare, and using it again always undoes it. That the page lets you choose that coil is only tested. No more are in use than the kit has.
- **Blowing.** Each beat of a breath puts in exactly one unit, if a coil that it reaches could open.
- **Snapping back.** Each beat without a breath lets one unit out, from the stiffest coil that's free to close and isn't pinched off. That stops only when every coil that isn't pinched off is curled up, or has rolled back to a side branch with a peg in it.
- **Behind a peg.** Settling only passes a unit from a stiffer coil to a weaker one, and does so whenever rule 2 and the rolls allow.
- **Pinholes.** Only an uncovered pinhole leaks, and it never lets its own coil down below halfway. It leaks until the coil is halfway, and takes only air that's beyond a pinhole. The exception is a coil that a peg props open, where it drains what it can of the air that the coil shares.
- **Tricks.** Each of a trick's wishes has a goal, which is met just when its frond is full, halfway or empty, as asked. A trick is done only if its goals are met and no unit could move by itself.
- **Progress.** Recording a win adds its name, keeps every earlier one, and marks no other trick as done.

The order of opening and closing is proved of each step that moves a unit. Of a whole beat, what's proved is the sealed counts, how far the total can change, and that it's quiet only if there's nothing to do.

The proofs stop at the air. They don't cover how seconds become beats, the drawing, the browser's storage, or what the page passes to the rules.

That a plant's coils form a tree is checked each time that one is built.

## What's only tested

- Against a plain model, on random plants with pegs and pinholes: which of two equal springs moves, which coil gives up its air first in settling or a leak, that a beat takes each step once and in order, and how often a pinhole leaks.
- The pace of a breath, and that a fern that's left alone does come to rest.
- That each trick can be done, with its goals on the right fronds, and doesn't count while a breath holds the pose.
- That the drawing follows the air, and never shows a side coil open inside its parent's roll. That's tried on random plants and on each species, with pegs and pinholes.
- By the canvas's pixels, in one trick: which stars are filled, which sleepers are awake, where a pin is, and four of the five colors.
- That a peg's tag has its branch's count as its text, that the painted number changes with it, and that it gains a digit just at 10 and at 100. The painted digits aren't read, since fonts differ.
- That a click on a peg, its tag or a pin's head picks that coil, on each species, and that the keys can take back every tool, on random plants.
- That progress from the first version still opens, each trick keeps its saved name, and two tabs keep each other's wins. `stet check` also compares its type and its key with the record in saved/.
- That each tab keeps its pose, and that the buttons leave the fern clear at 60 sizes of window.
- The counts in the panel, the mouse, touch and the keys. Each button answers a second finger while the first is blowing, and none is pressed by a key that's blowing.

The scenery and the child were only checked by eye. By `stet profile`, with no GPU, a garden fern that fills and stays full runs at 55 to 58 frames a second, with or without pegs and pins. It hasn't been timed on a phone.

## Stet's parts

The page uses the starter's look, icons, tabs, dialog, toasts and shortcuts. It leaves out:

- data_table and tree_view, since the gauges and the pegs are short, flat lists with nothing to sort or fold.
- tooltips, since a coil on a canvas has no element to attach one to.
- zoomable, since the whole fern is always in view, and a second finger is needed for pinching coils.
- shortcuts for Space alone, since a breath has to hear the key come up.
