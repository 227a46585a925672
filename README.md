# A Fern Made of Blowers

A child sits on black rock and blows into a fern made of party blowers. Coils unroll from coils, and snap back in turn when she stops. The **garden** has three species to play with, the seven **tricks** are puzzles that ask for a pose, and in **My ferns** she builds and keeps her own.

- Hold Space, or the yellow button, to blow. "Keep blowing" frees your hands.
- Click a stem or a frond to pinch it with a peg, or to prick it with a pin. Click it again, or click the peg or the pin, to undo that.
- In My ferns, pick Grow, Paint or Snip, and then a bud, a frond or a stem. The faint outline can be clicked too. "+ Stem" grows a stem in the color that's picked, and Undo takes back a slip.
- With keys alone, Up and Down choose a coil, P pinches it and H makes a hole. In My ferns they choose buds too, and G grows, C colors, X snips and Z undoes. M mutes, and ? shows the rest.

It's written in Stet, whose pages are experimental. It has been tried only in Chromium.

    stet run --watch    # serves the page
    stet prove          # proves the claims
    stet test           # runs the tests, of which the page's need Chromium

## The rules

1. A side coil gets no air until its parent has unrolled past it.
2. Among coils that share air, the weakest spring opens first. A coil's color shows its spring.
3. A sealed branch keeps exactly its count of air units until it's released.

The brief left these to us:

- Equal springs open side by side, and the stiffest closes first.
- A roll can't pass a peg or an open side coil, so a pinched frond holds its stem open that far.
- Behind a peg, stiff springs squeeze their air into weaker ones. Rule 2 comes first, so a stem won't roll over an empty frond to fill a stiffer one.
- A pinhole is halfway along its coil, and leaks until the roll covers it. A coil that's open to its hole can open no further, and nor can the side coils beyond the hole, so stiffer ones then get their turn. A pinched branch with a pinhole isn't sealed.
- Leaflets are too small to handle, so a click on one picks its frond.
- A pin stays in a frond that's wound up again, and can be taken out there.
- A stem doesn't roll over an empty frond that's weaker than all the rest, even if a stiffer frond has room.
- A pinhole that a peg props open drains the coils below it, even another pricked frond.
- Each tab keeps its fern while another is showing. Only her own ferns' poses outlast a reload, along with the tricks that are done and the mute button.
- All of that is kept in the browser's ordinary storage, so a browser that's killed can lose its last minute.
- A frond toots as it becomes full, with its leaflets. A weaker spring has a higher note.
- Trick 5 says so once too much air has gone for it to be won. That includes air that has only left the pink frond, which nothing can refill.
- A win's party lasts until that trick is started over, or another is chosen.
- No peg's tag hides another.

Fingers and keys:

- A finger's drag or a spread on the fern changes nothing, though a mouse or a pen acts as soon as it's pressed. A finger that strays more than 16 pixels from where it landed isn't tapping, even if it comes back, and nor is another that's on the fern at the same time. Two fingers that both keep still each tap.
- A finger that holds the yellow button may slide about, and she can still tap with another. That one presses a button as soon as it lands on it, so a drag that starts on a button then presses it too.
- Once she clicks or taps the fern, with any tool, she has left its name, so Z undoes and Space blows.
- G, C, X, P and H act on the part that had the halo when she pressed the key, whichever tool was picked, and on nothing if none had. They then leave their own tool picked, which may move the mouse's halo.

### My ferns

These must always hold:

- The three rules of air hold for every fern that she can build or reopen.
- A sealed branch keeps its exact count until she releases it or pricks it herself, whatever she grows, paints, snips or undoes, and through a reload.
- Nothing that she does to one fern changes another, or loses a finished trick.
- Air that moves by itself in one window never takes away anything that she did in another.
- Undo changes only the part that the step was about. Every other coil keeps its air, peg and pin.
- Once every step is undone, the fern has the shape and colors that it had before them.

Building:

- A new fern is one bare green stem. A fern has one to three stems, each with 40 units and twelve buds, six a side. A frond holds 18, 34 or 50 units with its leaflets.
- The buds take turns, left and right, 3 units apart. A new stem takes the middle, left or right place, whichever is free first.
- What's grown starts empty. Painting a frond paints its leaflets, and painting a stem leaves its fronds alone.
- What's snipped takes its air with it, and its pins come back. Snipping a stem with fronds asks first. It's refused for a branch with a peg in it, a frond that holds air behind a peg, and the last stem.
- All three work at any time, and leave every other coil's air, peg and pin as they were.
- She has eight pegs and four pins, and a breath fills any fern in about eight seconds. "Start over" clears the air, pegs and pins, and keeps what she built.
- The outline, its buds and the aim's halo sway with the fern.

Undoing:

- Undo, or Z alone or with Ctrl or Cmd, takes back her last grow, paint or snip, up to twenty steps. It doesn't ask, works in mid-breath, and is saved like any other change. There's no Redo, so a Z that's held down undoes only one step.
- What she grew goes away, and what she painted gets its old color. What she snipped comes back in its place, with its size, color, fronds, air and pins.
- That air isn't blown in, so it doesn't wait its turn under rule 2. It follows the usual rules from then on.
- Nothing else is a step, and nor is a refused action, or painting something the color that it has.
- Her steps are forgotten when she opens another fern, leaves My ferns or reloads, and when another tab changes this fern.
- A screen reader hears what was taken back, and how many steps are left.

Where that would break a rule of air, or the kit, the rule wins:

- A snipped frond comes back empty if its stem has since rolled back over its bud (rule 1), or has been pinched (rule 3).
- Behind a peg it comes back without its pin too (rule 3). The pin stays spare, and the page says that a peg kept it out.
- What she grew can't be undone while it has a peg in it, or holds air behind one (rule 3). The page says so, and the step waits until she releases the peg.
- As with a snip, any peg counts for those three, even one on a branch that has a pinhole.
- There are still only four pins. What she snipped gets back as many as she has to spare, oldest first, and the page says if any are missing.

Keeping:

- The shelf shows up to eight ferns, oldest first. Throwing one away asks first. The tab opens on the fern that she last used, or on a new one if she has none.
- Each fern keeps its shape, name, pegs, pins and pinched-off air, with no Save button. The rest of its air is gone when it's reopened.
- Two browser tabs keep each other's ferns. If both change the same one, the later change wins, whole, and shows in both. Air that settles or leaks by itself doesn't count as a change. The other tab takes it in behind the pegs, and keeps her breath and her steps.
- That air is saved under a key of its own, `air/ID` beside `fern/ID`, and counts only until her next change. If it's damaged, the fern opens as it was at her last change.
- If two tabs fill the shelf's last place at once, the newer fern waits out of sight until there's room.
- If a fern can't be saved, or a saved one is damaged or breaks the rules, the page says so and carries on with the rest. A failed save is tried again. A damaged fern takes no place on the shelf, and stays in storage until she clears it away.

## What's proved

The proofs cover the rules in site/src/rules, for every call that returns. Terms such as "shares air" and "could open" are defined in laws.stet, apart from the code that they judge.

Air moves one unit at a time, in ticks called beats.

- **Rule 1.** No side coil has air or a peg unless its parent is unrolled past it. No coil has less than no air, or more than it holds.
- **Rule 2.** Air that's blown in, or settles behind a peg, never goes to a coil while a weaker one that shares its air could open. A coil could open if it's uncovered and not full, and the air needn't pass a pinhole to reach its roll. Air that Undo brings back doesn't follow this rule.
- **Rule 3.** However long you blow or wait, a pinched branch with no pinhole keeps its exact count. Its peg comes off only when that very peg is released.
- **Tools.** A peg or a pin moves no air, and changes no other coil's peg or pinhole. It works whenever its coil is uncovered and one is spare, and using it there again takes it out. No more are in use than the kit has.
- **Blowing.** Each beat of a breath puts in exactly one unit, if a coil that it reaches could open.
- **Snapping back.** Each beat without a breath lets one unit out, from the stiffest coil that's free to close and isn't pinched off. That goes on until each coil that isn't pinched off is curled up, or is held open by a side branch with a peg in it.
- **Behind a peg.** Air only moves from a stiffer coil to a weaker one, and does so whenever rule 2 and the rolls allow.
- **Pinholes.** Only an uncovered pinhole leaks, and it never lets its own coil down below halfway. It leaks until the coil is halfway, and takes only air that's beyond a pinhole. But if a peg props that coil open, it drains what it can of the air that the coil shares.
- **Tricks.** A trick is done only if each frond is full, halfway or empty, as the trick asks, and no air could move by itself.
- **Progress.** Recording a win marks that trick as done, keeps every earlier win, and marks no other.
- **Building.** Growing, painting and snipping leave every other coil's air, peg and pin alone, and every pinched count, and a sealed branch stays sealed. What's grown is empty, and paint colors just the stem, or the frond with its leaflets. A snip is refused just for a branch with a peg in it, air behind a peg, or the last stem. What's grown, where, and when growing is refused are only tested.
- **Undo.** It takes back the newest of at most twenty steps. Only undoing a grow is ever refused, just when a snip would be, and the step then stays.
  - At that moment, every other coil keeps its air, peg, pin and color, and every pinched branch keeps its count. A sealed branch stays sealed, so rule 3 goes on holding for it.
  - A snipped branch comes back with exactly its air if its bud is uncovered and it isn't behind a peg, and otherwise empty. It gets back no pins behind a peg, and anywhere else as many as are spare.
  - That Undo gives back her shape and colors is only tested. Each change to a plant is proved to have an exact inverse, but not that the right one is recorded.
- **Reopening.** A saved fern opens only if it keeps rule 1, has no coil overfull, and uses no more than eight pegs and four pins. It then has the saved pegs, pins and pinched-off air. That every fern she saves does open again, with the same shape, is only tested.
- **Taps.** No finger is recorded as tapping while one that's recorded as having strayed is down. Telling that one has strayed, and acting only on a tap, are only tested.
- **Toots.** A weaker spring has a higher note.
- **One fern at a time.** Changing or removing a fern on the shelf leaves the others as they were. Saving her change, or erasing a fern, writes no other fern's storage (site/src/keeping.stet). Trying a failed save again, and taking in another tab's changes, are only tested.
- **Air that moves by itself.** The step that saves it writes only that fern's air key. Noting it on the shelf, or taking it in from another tab, leaves the fern's name, shape, pegs and pins alone, and doesn't start or stop the saving of a change of hers. On the stage it replaces just the air behind pegs. That the page takes these steps and no others during a leak, and ignores air from before her last change, is only tested.

These gaps apply to all of them:

- The page itself isn't proved: which coil a click or a key picks, what's passed to the rules, how seconds become beats, the drawing, the sound, and what the browser does with its storage.
- Which coil opens or closes next is proved of each single move. That a beat makes each of its moves once, and in order, is only tested. What's proved of a whole beat is the sealed counts, how far the total can change, and that with nobody blowing, the air stops only when none could move.
- That a plant's coils form a tree isn't proved, but is checked each time that one is built or changed.

## What's only tested

- Against a plain model, on random plants with pegs and pinholes: which of two equal springs moves, which coil gives up its air first in settling or a leak, that a beat takes each step once and in order, and how often a pinhole leaks.
- Building, against a second plain model, on random runs of growing, painting, snipping, blowing and tools. Random ferns are also saved and read back, and damaged ones are turned away.
- Undo, against a third model that remembers the whole fern before each step, on random runs that end by undoing everything.
- Undo's eight cases on the page, with its keys, what a screen reader is told, when her steps are forgotten, and each place where a rule outranks it.
- The cases 1 to 6 and 8 of My ferns on the page, along with a full store, two tabs that change one fern, and the questions that come before a snip or a throw. For case 7, the size of the largest fern, that it's in view, and both refusals.
- That each kind of change in one window outlasts a leak that another saves at the same moment, with storage that hears of writes late.
- When a frond toots, and that muting is remembered, with a fake speaker. Nobody has listened to the real one.
- That trick 5 is called lost just when a known way to win it fails, after random play.
- That a phone shows the fern, its buttons and each riddle together, and that eight tags on an open fern stay in view and apart.
- The pace of a breath, and that a fern that's left alone does come to rest.
- That each trick can be done, with its goals on the right fronds, and doesn't count while a breath holds the pose.
- That the drawing follows the air, and never shows a side coil open inside its parent's roll. That's tried on random plants and on each species, with pegs and pinholes.
- By the canvas's pixels, in one trick: which stars are filled, which sleepers are awake, where a pin is, the aim's halo, and four of the five colors. Also that a win fills the sky, and that the outline and the shelf's picture follow her fern.
- That the outline, its buds and the halo stay on a swaying fern, and that a phone's mute button leaves the moon clear.
- That a peg's tag has its branch's count as its text, that the painted number changes with it, and that it gains a digit just at 10 and at 100. The painted digits aren't read, since fonts differ.
- That a click on a peg, its tag or a pin's head picks that coil, on each species, and that the keys can take back every tool, on random plants.
- That progress from the first version still opens, each trick keeps its saved name, and two tabs keep each other's wins. `stet check` also compares its type and its key with the record in saved/.
- That each tab keeps its pose, and that the buttons leave the fern clear at 60 sizes of window.
- That swipes and spreads change nothing, and that taps still do, on drawn gestures of up to three fingers.
- That a click or a tap on the fern leaves its name, with each tool, by the mouse and by either finger.
- That a key changes just the part that the page names as chosen, with each tool picked and the mouse at drawn places.
- The counts in the panel, the mouse, touch and the keys. Each button answers a second finger while the first is blowing, and none is pressed by a key that's blowing.

The scenery, the child and the help's colors were only checked by eye. By `stet profile`, with no GPU, a frame of the largest fern that she can build takes 16 to 17 ms as it fills, and 15 ms once it's full. The garden's take 11 to 14 ms, and 13 ms. Those times are from before the outline swayed. On a slower, busier machine, that added 1 to 4 ms to the largest fern's 8 to 10 while it's curled up, and nothing that stood out from the noise as it fills or once it's full. None has been timed on a phone.

## Stet's parts

The page uses the starter's look, icons, tabs, dialog, toasts and shortcuts. It leaves out:

- data_table and tree_view, since the gauges, the pegs and the shelf are short, flat lists with nothing to sort or fold.
- tooltips, since a coil on a canvas has no element to attach one to.
- zoomable, since the whole fern is always in view, and a second finger is needed for pinching coils.
- menus, since the five colors and three sizes have to be one tap away while she's blowing.
- `storage.records` for her ferns, since it writes a moment later, and a reload may come at once.
- shortcuts for Space alone, since a breath has to hear the key come up.
