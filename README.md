# Lava Tidies Itself

This is a web page to watch and to meddle with. A lake of lava skins over and cracks, and you follow the cooling downward as the cracks shuffle toward a honeycomb. You can melt them with heat or shatter them with rain, and then watch the lake tidy your mess away. SPEC.md has the owner's brief.

## Running it

    stet run

That serves the page at http://127.0.0.1:8080, for a browser that has WebGPU. Then try this:

1. Open http://127.0.0.1:8080/?seed=7. A seed gives everyone the same lake, so at layer 50 the top right reads 397, 372 and 361.
2. Once the cracks have spread, drag on the floor to draw your initial. It melts, and then cracks again.
3. Wait ten seconds, and press E. The page goes back to the layer in which you began, and moves the dashed line to the spot.
4. Press W to watch your initial being drawn again.
5. Press Escape to return to now. The orange scar in the cliff is where your initial crossed the dashes.

| To | Do this |
|-|-|
| Melt a stripe | Choose Heat (H), and drag on the floor. |
| Shatter a patch | Choose Rain (R). The right button or Shift gives whichever tool isn't chosen. |
| See how tidy the lake gets by itself | Turn the Showers switch (S) off. |
| Cut the rock elsewhere | Slide the knob on the dashes. Each layer has the whole floor, so your kinks are there too. |
| See the floor as it was | Press or drag the gauge at the left, pull the cliff down or turn the wheel. B climbs 25 layers, D comes down 25, and T goes to the surface. On the gauge, Up and Left climb one, and Down and Right come down one. The lake waits, and Escape returns. |
| Find your meddling | Earlier mark (E) and Later mark (L) go to a mark's first layer, and cut the rock where it began. |
| Watch it again | While looking back, press Watch again (W). Pause and Hurry work on it. W again stops it, and so does going to another depth. Once it catches up, the lake goes on. |
| Pause, hurry or pour a new lake | Use the buttons, or P, F and N. |

## Words

- The *floor* is the level that's cooling now. Its cracks meet at *junctions*, and part it into *cells*.
- A *pace* is the unit of distance, and a cell is about one pace across.
- A *tick* is the unit of time. There are 30 in a second at the steady speed.
- A *layer* is a copy of the floor, which is laid at every sixth tick. The layers make up the *rock*, from the surface at layer 0 to the bottom at layer 18,000, which takes an hour. The *cliff* shows a cut through it along the dashes.
- A *mistake* is a cell that doesn't have six sides. It glows gold if it has fewer and crimson if it has more, while the rest go blue-black. Mistakes wander in pairs until they meet and cancel.
- The floor changes by four *moves*. A junction drifts, a short crack swaps to part two other cells, a new crack splits a cell, or a crack heals and merges two.
- A *shower* is a few drops that fall on a tidy lake by themselves.
- A layer is *touched* if your heat or rain landed after the layer before it was laid. Showers don't count, nor does a drag that the lake didn't take. Touched layers with fewer than 15 untouched ones between them make one *mark*.
- A *rerun* is the past happening again, which is what Watch again shows.

## The rules that must always hold

These are in addition to the brief's.

1. Heat melts a stripe into pools, however tidy the lake is.
2. On a lake that's left alone, the same cells are never the mistakes for a whole minute at the steady speed.
3. While the Showers switch is off, no new shower falls. While it's left on, a seed always gives the same lake, from one version of the program to the next.
4. Every touched layer is in exactly one mark. A mark begins and ends on a touched layer, and never changes once 15 untouched ones follow it.
5. A rerun shows exactly what happened, in order. Neither it nor any other way of looking back ever changes the lake.
6. A press that was meant for a button never marks the floor.

## How it behaves

Much of this was chosen where the brief was silent.

**The lake.** It wraps round both ways, out of sight, which is why the two colors balance exactly. A seed is a whole number from 0 to 4,294,967,295, and anything else in the address gives lake 1. At the bottom the lake stops, and takes no more marks.

**Heat and rain.** They need a pointer, and each finger paints by itself. A mouse's Back and Forward buttons make no mark. Touching the floor wakes a lake that's waiting, but a hand that was already down when it stopped leaves no mark until it goes on. A melted crack may vanish in one tick, even if an end sticks out of the lava. Rain stops shattering at 2,400 cells.

**Showers.** While a lake has fewer than 30 mistakes, it gets one at every 150th layer, which is every half minute. The switch is on when the page loads, and stays as you left it through New lake. Turning it off changes nothing else, so your own rain still falls, and drops that have fallen still steam and shatter the floor. Missed showers aren't made up. Flipping it isn't a touch, and leaves the speed, the layer on show and a rerun as they are. It's always the live lake's switch, so the past keeps just the showers that it had.

**The last mistakes.** With the showers off, most lakes get down to about four, and the very last aren't allowed to cancel. They can settle into a knot. So if the mistakes all stand still for 20 seconds, or if 12 or fewer all stay within four paces for a minute, a *draft* gets up. It tugs at the cracks round them, slowly turning and rising, until one has left. It makes no steam and no mark, though it may tear off a few new mistakes, which cancel in their turn.

**The cut.** The cliff shows only what crossed the cut, which only the knob, E and L can move. It stays on its line of the lake when the window changes. While a window is too wide to show that line, the cut runs along the nearest edge of the floor. The knob takes only the presses that land on it.

**The gauge.** It stands for all the rock, with layer 0 at its top, the newest at its foot, and a handle at the layer on show. Its chart is the share of cells that have six sides, among those that have cracked all round. Beyond 1,024 layers that's drawn from evenly spaced ones. Marks are orange for heat and blue for rain, and at least four pixels tall, and the page names the one on show. A stroke joins a mark when its layer is laid, so none shows below the newest layer.

**Looking back.** Coming down to the newest layer by the gauge, the wheel, D or L leaves a pause on, and Escape lifts it. While an old layer is being brought back, the page says so, and shows mist and blank readings in place of what isn't ready. It also says when a rerun is getting ready. If the worker's script can't be fetched, either notice stays, and the page tries again every two seconds. A rerun doesn't move until the cliff above it is ready. It goes on to the very tick at which the lake is waiting, which may be a sixth of a second past the newest layer. A tap during one lands now.

**Losing a lake.** Once a lake has been touched, New lake asks first. The question starts on "Keep this one", and no other key works until it's answered, not even T. The browser also asks before a reload, Back or closing the tab, and if you stay the lake is still there. Either question lets go of any hand that's down.

**Slips.** For half a second after any button goes, a press that starts where it was does nothing, however long it's held or dragged. A press elsewhere lands at once, and so does one on a button that has come back. A held key gives its order once, though B and D go on. No pinch zooms the page, wherever it starts, but the browser's own keys and menu do.

**The controls.** The words Heat, Rain and Showers go under their icons and the switch, so that the toolbar stays one row on a phone, and hides little of the floor. The page uses Stet's look, icons, tooltips, shortcuts and dialog. It leaves out extra/gestures and extra/zoomable, which would merge fingers into one pan or pinch. The gauge isn't widgets/range_slider, which has two thumbs, or an `<input>`, whose track takes no finger on some phones.

## Limits

- The controls only keep apart in a window that's at least 320 pixels each way. In a shorter one, "Pour a new lake" can open right over New lake, so two slow taps discard the lake.
- Some browsers won't ask before you leave, above all on a phone, and then the lake is lost.
- While a tooltip shows, the first Escape may only close it.
- E and L may name a mark that the window's shape leaves out of view.

## How the rock is kept

The latest 900 layers are at hand. Every 250 layers also make a *bed*, which is a snapshot of the lake and a journal of each tick and stroke after it. A worker *recalls* an older layer by replaying its bed as Wasm, and up to 220 of those are kept round the one on show. For a rerun, a worker replays a bed as far as the layer on show. The page then goes on through the journals in a second lake, which costs what the first does.

An hour's rock may take 160 MB. The worst case is constant rain, which holds the lake at its most cells, from a hand that's reported 240 times a second.

| Measured by slow/hour.sh, in node, on one core of a server | Left alone | Rained on throughout |
|-|-|-|
| The wait for an old floor, at the far end of its bed | 0.3 s | 2.7 s |
| The longest wait that was seen for a floor and all its cliff | 0.8 s | 5.4 s |
| The longest wait that was seen for a rerun's first moment | 0.2 s | 2.6 s |
| The hour's rock | | 128 MB |
| The same while looking back | | 149 MB |
| The same during a rerun | | 152 MB |

The whole page was also measured, in Chromium. It starts at 11 MB. After 1,215 layers of such rain it has 102, and 127 while looking back.

Two figures are estimates:
- The measurements leave out what each snapshot keeps for the draft. Going by 12,000 layers in Chromium, that adds about 2 MB to the hour, which makes 154 at most.
- Each report of the hand takes 10 bytes, or 20 if several fingers take turns. So the journals are about 11 MB of the total, and would be 3 at 60 reports a second.

## What is proved

`stet prove` proves these for every input.

**The floor** (census, network, floor, front, lake and world):
- Every crack has two ends, meets exactly two others at each, and has a different cell on each side. This counts the cracks that are planned and haven't yet opened, which the page's readings don't.
- Every cell has at least three sides, and the sides that the gold cells lack are exactly the extra ones that the crimson cells have.
- There's always a gold cell and a crimson one, though they may be out of view. This is checked on every move, and one that would remove the last mistake is refused.
- No junction goes a tenth of a pace in a tick, and heat and rain move none between ticks. A drift moves one at most 1/64 of a pace along either axis, and a swap 3/64. A split or a healing moves none.
- After the first cracks, each new one runs between two that are wholly open. No crack heals while another at its ends is still growing.
- The first cracks are made without reading the clock or the browser's random numbers.

**The showers** (present and world):
- A tick with the showers off lets no drop fall, and steam that's already rising lasts its usual three seconds.
- With them on, one shower starts at each of the times given above, and none at any other.

**The rock** (rock, world, recall, rerun and app):
- Every sixth tick lays exactly one layer, made from the floor as that tick leaves it. Time stops at the bottom and not before, and then no tick, heat or rain changes anything.
- Nothing changes the latest 900 layers, and asking for one gives that very layer.
- There's a bed for every 250 layers, whose snapshot is taken as its first layer is laid. No tick, heat or rain changes a snapshot, or anything that a journal already has.
- A recalled layer is from the moment that was asked for. This is checked each time.
- A rerun goes one tick at a time, never passes the present, and leaves the lake as it was.

**The gauge** (marks and world):
- Rule 4 holds, and a layer is touched just when the lake has taken your heat or rain since the layer before it. Two marks have at least 15 untouched layers between them, and no mark has 15 in a row.
- The search for an earlier or a later mark finds the nearest that begins above or below a layer, and finds none only if there is none.
- The chart has an entry for every layer, and no tick, heat or rain changes one.

## What is only tested

`stet test` tries the rest on chosen and generated cases. The proofs only say what a move does if it's made. They don't say that moves are made at all, that heat and rain do anything, that nothing panics, or what the page draws and reads out.

**The floor:**
- Under random meddling, each cell is one ring of sides, and the cells cover the lake exactly once. That shows that a split or a healing leaves the other cracks joined to the right junctions.
- A crack starts on one that has opened, and grows a little at a time. No move opens one more than 0.16 of a pace from those that were open anyway. That's checked at every tick under heat, rain and floods, so it also shows that a healing goes by the lake's true time.
- The same seed gives the same first cracks, another gives others, and none snaps open.
- Left alone, square junctions become forks and slivers go. After three minutes about nine cells in ten are hexagons, and the rest are mostly in pairs and still moving.
- Rain shatters cells, and a shower leaves new mistakes where it falls.
- Rule 1 is tried with stripes and Ls on lakes 1, 5 and 13 after half an hour without showers, and at any slant on lakes that are built with four mistakes at most. Pools crack again.
- Rule 2 is tried on lakes 1, 2, 5 and 10 to the bottom, where they have both colors and 12 mistakes at most, and for ten minutes on eight that are built tidy. In each five minutes after the first, some mistake also gets three paces from where they all began. Nothing proves how soon a draft works.
- For rule 3, the tests flip the page's switch round lake 13's showers, and look for steam, both live and in a rerun. That lake is also held to recorded figures as far as layer 3,000. With the showers off, it's down to four mistakes after half an hour.

**The rock:**
- A layer unpacks to the floor's cells, growing cracks and weather, and the cliff's columns are its cells along the cut, right up to the lake's edges.
- Recalled layers equal the originals, under random meddling, round a shower and all through an hour. Snapshots and generated journals read back exactly. On the page, six depths along two cuts look the same at layer 2,000 as when they were new.
- For rule 5, a rerun's whole state is compared with a twin's at every tick, under random meddling and across beds. On the page, a stripe, a shower's steam and the readings of over 300 layers are compared with what was seen live. What the lake does next is the same after a visit, finished or not, after a rerun, and after being asked about a new lake.
- Marks are compared with a plain reading of their rule, on generated taps. The proofs don't cover which of a hand's movements reach the lake, a mark's tools and starting spot, or the chart's percentages.

**The page:**
- The tests run a twin of the lake, and look for its cells, cracks, columns, lava, steam and sparks in the picture. They also look after a resize, beyond 900 layers and after New lake. Heat's scar is a bright orange, which no column's color comes near.
- They follow the example above, and work the knob, the gauge, the keys, the switch and both questions. No slip on a control discards a touched lake, and an untouched one is replaced at once.
- Rule 6 is tried on every button that goes, in seven ways, with a mouse and a finger.
- From 320 pixels each way, every control lies inside the window, and none lies on another or on the knob. "To the surface" and "Back to now" keep off the cliff. At 320 by 568 the header keeps to the cliff's top third.

The page has only been tried in Chromium, with a software GPU and an emulated phone. The browser's Back, and choosing to stay, were only tried by hand, since a test's browser can do neither.

The scripts in slow/ take too long to run with the tests. bottom.sh takes the page to the bottom, once through its showers and once on a phone. lakes.sh tries rule 2 on lakes 1 to 32, and hour.sh measures the table above.

## The code

It's all in site/src. Within a row, each file builds only on those before it.

| Subject | Files |
|-|-|
| What touches what | census, network, bricks, surgery |
| Where it lies | lake, floor, cracking, skin |
| How it changes | draft, wandering, easing, weather, front, present |
| What's remembered | layer, rock, cut, journal, bed, marks, chart, world, recall, rerun |
| The picture | layout, look, maps, strata, floor_art, cliff_art, air_art, painter |
| What the page knows | viewport, survey, tried, showers, question, recall_job, rerun_job |
| What's on show | knob, depth, readings, speed |
| What the viewer works | meddling, cliff, gauge, controls, slips, app |

A file's tests are beside it, under the same name. rain.tests and tidiness.tests follow whole lakes, growth.tests is an independent check on how cracks open, and helpers.tests has what they share. The page's tests are in site/src/page_tests, with a file for each subject.
