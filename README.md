# A Fern Made of Blowers

A child sits on black rock and blows into a fern made of party blowers. Coils unroll from coils, and snap back in turn when she stops. The **garden** has three species to play with, and the seven **tricks** are puzzles that ask for a pose.

- Hold Space, or the yellow button, to blow. "Keep blowing" frees your hands.
- Click a stem or a frond to pinch it with a peg, or to prick it with a pin. Click again to undo that.
- With keys alone, Up and Down choose a coil, P pinches it and H makes a hole. ? shows the rest.

It's written in Stet, whose pages are experimental. It has been tried only in Chromium.

    stet run --watch    # serves the page
    stet prove          # proves the claims
    stet test           # runs the tests, of which the page's need Chromium

## The rules

1. A side coil gets no air until its parent has unrolled past it.
2. Among coils that share air, the weakest spring opens first. A coil's color shows its spring.
3. A sealed branch keeps exactly its count of air units until it's released.

The brief left these to us:

- Equal springs open side by side, and the stiffest closes first.
- A roll can't pass a peg or an open side coil, so a pinched frond holds its stem open that far.
- Behind a peg, stiff springs squeeze their air into weaker ones.
- A pinhole is halfway along its coil, and leaks until the roll covers it. A coil that's open to its hole can open no further, so stiffer ones then get their turn. A pinched branch with a pinhole isn't sealed.
- Leaflets are too small to handle, so a click on one picks its frond.

## What's proved

These are proved of the code in site/src/rules, for every call that returns.

- No coil has less than no air, or more than it holds. No side coil has air or a peg unless its parent is unrolled past it.
- A unit never goes to a coil while a weaker one that shares its air could open. In a fern with no pinholes, that means any coil that's uncovered and not full. Which coils a pinhole stops from opening is only tested.
- However long you blow or wait, a pinched branch with no pinhole keeps its exact count. Using a tool moves no air.
- A breath adds exactly one unit whenever a coil that it reaches could open. Settling adds and loses none, and only an uncovered pinhole leaks.
- No more pegs or pins are in use than the kit has.

That a plant's coils form a tree is checked each time that one is built.

## What's only tested

- The order of closing, where a pinhole leaves a coil, and that random play never leaves a fern stuck.
- That each trick can be done, and counts only once the fern is at rest.
- That the drawing follows the air, and never shows a side coil open inside its parent's roll.
- The counts in the panel, a few of the canvas's pixels, the mouse, touch, the keys and saved progress.

The scenery, the tricks' stars and the numbers painted on pegs were only checked by eye. The frame rate hasn't been measured.

## Stet's parts

The page uses the starter's look, icons, tabs, dialog, toasts and shortcuts. It leaves out:

- data_table and tree_view, since the gauges and the pegs are short, flat lists with nothing to sort or fold.
- tooltips, since a coil on a canvas has no element to attach one to.
- zoomable, since the whole fern is always in view, and a second finger is needed for pinching coils.
- shortcuts for Space alone, since a breath has to hear the key come up.
