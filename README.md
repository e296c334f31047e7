# Lava Tidies Itself

A lake of lava skins over and cracks. You follow the cooling downward, and each layer nudges the cracks a little closer to a honeycomb. Six-sided cells go blue-black. Cells with fewer sides glow gold and those with more glow crimson, and they wander the floor in pairs until they meet and cancel. The cliff above is a cut through the rock along the dashed line, and shows the columns that the floor has left behind.

    stet run    # serves it at http://127.0.0.1:8080, for a browser that has WebGPU

| To | Do this |
|-|-|
| Melt a stripe | Choose Heat (H), and drag on the floor. Try your initial. |
| Shatter a patch | Choose Rain (R). The right button or Shift gives whichever isn't chosen. |
| See how tidy the lake gets by itself | Turn the Showers switch (S) off. |
| Cut the rock elsewhere | Slide the knob on the dashes. Each layer has the whole floor, so your kinks are there too. |
| See the floor as it was | Press or drag the gauge at the left, pull the cliff down or turn the wheel. B climbs 25 layers, D comes down 25, and an arrow key on the gauge moves one. T goes to the surface. The lake waits, and Escape returns. |
| Find your meddling | The gauge marks heat in orange and rain in blue. Earlier mark (E) and Later mark (L) go to a mark's first layer, and cut the rock where it began. |
| Watch it again | While looking back, press Watch again (W). Pause and Hurry work on it. W again, or a move to another depth, stops it. Once it catches up, the lake goes on. |
| Pause, hurry or pour a new lake | Use the buttons, or P, F and N. Once you've heated or rained, New lake asks first. The address has the seed, as in `?seed=7`. |

## The last mistakes

With the showers off, most lakes get down to about four mistakes, and the very last aren't allowed to cancel. They can settle into a knot, so if the mistakes all stand still for 20 seconds, or if 12 or fewer all stay within four paces for a minute, a *draft* gets up. It tugs at the cracks round them, slowly turning and rising, until one has left. It makes no steam and no mark, though it may tear off a few new mistakes, which cancel in their turn. These must always hold:
- Heat melts a stripe into pools, however tidy the lake is.
- On a lake that's left alone, the same cells are never the mistakes for a whole minute at the steady pace.

## Showers

While a lake has fewer than 30 mistakes, it gets showers: a few drops at every 150th layer, which is every half minute. The Showers switch is on when the page loads, and stays as you left it through New lake.

Turning it off changes nothing else. Your own rain still falls, and drops that have fallen still steam and shatter the floor. Once it's on again, the showers that were missed aren't made up. Flipping it leaves the pace and the layer on show as they are, makes no mark, and doesn't make New lake ask. These must always hold:
- While the switch is off, no new shower falls on the lake.
- With the switch left on, a seed gives the same lake as it did before there was a switch.

## The gauge and its marks

The gauge stands for all the rock, with layer 0 at its top and the newest at its foot. Its chart is the share of counted cells that have six sides, and its handle is at the layer on show.

A layer is *touched* if your heat or rain landed after the layer before it was laid. Showers don't count, nor does a drag that the lake didn't take. Touched layers with fewer than 15 untouched ones between them make one *mark*. These must always hold:
- Every touched layer is in exactly one mark, and every mark begins and ends on one.
- Once 15 untouched layers follow a mark, it never changes.
- Watching again shows exactly what happened, in order, and neither it nor the gauge ever changes the lake.

## Slips

For half a second after any button goes, a press that starts where it was does nothing, however long it's held or dragged. A press elsewhere lands at once, and so does one on a button that has come back. This must always hold:
- A press that was meant for a button never marks the floor.

Whenever New lake would ask first, the browser asks before a reload, Back or closing the tab, and if you stay the lake is still there. Some browsers won't ask, above all on a phone, and then the lake is lost.

No pinch of fingers on the screen zooms the page, wherever it starts, and two on the floor paint. The browser's own keys and menu still zoom it.

## The rock

All of it is kept, from the surface at layer 0 to the bottom at layer 18,000, which is an hour at the steady pace. There the lake stops, and takes no more marks.

The latest 900 layers are at hand. Every 250 layers also make a *bed*: a snapshot of the lake, and a journal of each tick and stroke after it, which says whether the tick had the showers on. A worker replays an older layer from its bed, as Wasm. Meanwhile the page says so, and shows mist and dashes in place of what isn't ready. Up to 220 such layers are kept, round the one on show.

To watch again, a worker replays a bed as far as the layer on show. The page then goes on through the journals a tick at a time, in a second lake of its own, which costs what the first does. The code calls that a *rerun*.

| Measured by slow/hour.sh, in node, on one core of a server | Left alone | Rained on throughout |
|-|-|-|
| The wait for an old floor, at the far end of its bed | 0.3 s | 2.7 s |
| The longest wait that was seen for a floor and all its cliff | 0.8 s | 5.4 s |
| The longest wait that was seen for a rerun's first moment | 0.2 s | 2.6 s |
| The hour's rock | | 128 MB |
| The same while looking back | | 149 MB |
| The same while watching again, of the 160 MB that are allowed | | 152 MB |

That rain holds the lake at its most cells, and its hand is reported 240 times a second. Each report takes 10 bytes, or 20 if several fingers take turns, so the journals come to 11 MB of the total, where a screen of 60 frames a second would give 3. In Chromium the whole page starts at 11 MB. After 1,215 layers of such rain it has 102, and 127 while looking back. These figures leave out what the snapshots now keep for the draft, which adds about 2 MB to such an hour, going by its first 12,000 layers in Chromium.

## Its rules

Distances are in paces, and a cell is about one pace across. Time passes in *ticks*, 30 to a second at the steady pace. A *mistake* is a cell that doesn't have six sides, and a *junction* is where cracks meet. The floor changes by four *moves*: a junction drifts, a short crack swaps to part two other cells, a new crack splits a cell, or a crack heals and merges two.

**Proved,** by `stet prove`.

The floor:
- Every crack has two ends, meets exactly two others at each, and has a different cell on each side (network.stet). These rules count the cracks that are planned and haven't yet opened, which the page's readings don't.
- Every cell has at least three sides, and the sides that the gold cells lack are exactly the extra ones that the crimson cells have (census.stet, network.stet).
- The floor is never a perfect honeycomb: there's always a gold cell and a crimson one, though they may be out of view. This is checked on every move, and one that would remove the last mistake is refused (census.stet).
- No junction goes a tenth of a pace in a tick, and heat and rain move none between ticks (world.stet, lake.stet). A drift moves one at most 1/64 of a pace along either axis, and a swap 3/64. A split or a healing moves none (floor.stet).
- After the first cracks, each new one runs between two that are wholly open (front.stet). No crack heals while another at its ends is still growing (floor.stet).
- The first cracks are made without reading the clock or the browser's random numbers (world.stet).

The showers (present.stet, world.stet):
- A tick with the showers off lets no drop fall, and steam that's already rising lasts its usual three seconds.
- With them on, one shower starts at every 150th layer if the lake has fewer than 30 mistakes, and none starts at any other time.

The rock (rock.stet, world.stet, recalled.stet, rerun.stet, app.stet):
- Every sixth tick lays exactly one layer, made from the floor as that tick leaves it.
- The latest 900 layers, which are three minutes' worth, are at hand. Nothing changes them, and asking for one gives that very layer.
- There's a bed for every 250 layers, whose snapshot is taken as its first layer is laid. No tick, heat or rain changes a snapshot, or anything that a journal already has.
- An older layer that's brought back is from the moment that was asked for. This is checked each time.
- Time stops at layer 18,000 and not before. After that no tick, heat or rain changes anything.
- Watching again goes one tick at a time, never passes the present, and leaves the lake as it was.

The gauge (marks.stet, world.stet):
- A layer is touched just when the lake has taken your heat or rain since the layer before it, so a shower touches none.
- Every touched layer is in exactly one mark, and every mark begins and ends on one. Two marks have at least 15 untouched layers between them, and no mark has 15 in a row. Once 15 follow a mark, it never changes.
- The search for an earlier or a later mark finds the nearest that begins above or below a layer, and finds none only if there is none.
- The chart has an entry for every layer, and no tick, heat or rain changes one.

**Where the proofs stop.** Each of these is only tested:
- That heat, rain and showers do anything to the cracks, that moves are made at all, and that nothing panics. The proofs only say what a move does if it's made.
- That a split or a healing leaves the other cracks joined to the right junctions. The proofs only follow where each junction is.
- That the mistakes keep moving. The draft goes on rising until one leaves, but nothing proves how soon that is.
- That cracks open gradually and at the right times, and that a healing uses the lake's true time to tell which are still growing.
- That a layer is a true copy of the floor, and everything that the page draws or reads from it.
- That an older layer comes back exactly as it was laid. The tests compare replayed layers with the originals: under random meddling, round a shower, and all through a whole hour. Others restore snapshots, and read back generated journals. On the page, the readings and the picture at six depths along two cuts are the same at layer 2,000 as when they were new.
- That a rerun shows exactly what happened. The tests compare its whole state with a twin's at every tick, under random meddling and across beds. On the page they compare pictures of a stripe and of a shower's steam, and the readings of over 300 layers, with those that were seen live.
- That the page gives each tick the switch as it then stands, and that the journal remembers it. The tests flip it round lake 13's showers, read the floor and look for steam, live and when watching again.
- That a lake with the switch left on is the same as before. Lake 13's showers, readings and cells are compared with figures from before there was a switch, as far as layer 3,000.
- Which of a hand's movements reach the lake, a mark's tools and the spot where it began, and the chart's percentages. Marks are compared with a plain reading of the rule, on generated taps.

**Only tested,** by `stet test`:
- Under random meddling, each cell is one ring of sides, and the cells cover the lake exactly once.
- A crack starts on one that has already opened, and grows to another a little at a time. No split, swap or healing opens one more than 0.16 of a pace from those that were open anyway. growth.tests checks that on every tick of lakes under heat, rain and floods.
- Left alone, square junctions become forks and slivers go. After three minutes about nine cells in ten are hexagons, and the rest are mostly in pairs and still moving.
- A lake that's left until it's short of mistakes gets a shower, and new mistakes where that falls. It gets none before then.
- With the showers off, the last mistakes go on wandering. The same cells are never the mistakes for 300 layers, and in each five minutes after the first, one gets three paces from where they all began. Lakes 1, 2, 5 and 10 are followed to the bottom, where they have both colors and 12 mistakes at most, and eight that are built tidy are followed for ten minutes.
- With the showers off, lake 13 is down to four mistakes after half an hour. The switch disturbs neither the pace nor a rerun, isn't meddling, and outlasts New lake.
- Heat merges cells into pools that crack again. That's also tried with stripes and Ls on lakes 1, 5 and 13 after half an hour without showers, and at any slant on lakes that are built with four mistakes at most. Rain shatters cells, up to 2,400 in all.
- The same seed gives the same first cracks, another gives others, and none of them snaps open.
- A layer unpacks to the floor's cells, growing cracks and weather, and the cliff's columns are its cells along the cut, right up to the lake's edges.
- The picture and the readings show all this. app.tests runs a twin of the world, and looks for its cells, cracks, columns, lava, steam and sparks on a software GPU. It also reads the floor and the cliff after a resize to a tall window, beyond 900 layers, and after New lake. Nothing has been run on a real GPU.
- A resize doesn't move the cut, a waiting lake takes no marks, the knob takes only its own presses, and a held key gives its order once, though B and D go on.
- A visit to the surface, finished or not, changes nothing that the lake does next. Nor does dragging the gauge, visiting a mark, watching again or being asked about a new lake.
- The gauge draws the chart, the marks and its handle at the right depths, and goes where it's pressed. E and L move the cut, and the page names the mark on show.
- A rerun keeps the lake's pace, waits for the question, and stops on W or at a move to another depth. A tap during one lands now.
- Heat's scar is a bright orange, which no column's color comes near.
- For half a second, a press does nothing where a button has gone. That's tried on every button that goes, in seven ways, with a mouse and a finger.
- No slip on the page's controls discards a touched lake, and an untouched one is replaced at once. The browser asks before a reload or closing the tab, just when New lake would. Back, and choosing to stay, were only tried by hand in Chromium, since a test's browser can do neither.
- A pinch doesn't zoom the page, on the controls, on the question or round it. That's on a phone that Chromium emulates, and no real one.
- From 320 pixels wide and 320 tall, every control lies inside the window, and none lies on another or on the knob. "To the surface" and "Back to now" keep off the cliff. At 320 by 568 the header keeps to the cliff's top third. That's only been tried in Chromium.

The scripts in slow/ take too long for the gate. bottom.sh takes the page to layer 18,000, once through its showers and once on a phone. lakes.sh follows the mistakes of lakes 1 to 32 to the bottom, and hour.sh measures the table above.

## Limits
- The controls only keep apart in a window that's at least 320 pixels each way. In a shorter one, "Pour a new lake" can open right over New lake, so two slow taps discard the lake.
- While a tooltip shows, the first Escape may only close it.
- E and L may name a mark that the window's shape leaves out of view.

## Choices where the brief was silent
- The lake wraps round both ways, out of sight, which is why the two colors balance exactly.
- A seed is a whole number from 0 to 4,294,967,295. Anything else in the address gives lake 1.
- Touching the floor wakes a lake that's waiting. A hand that was already down when it stopped leaves no mark until it goes on.
- A melted crack may vanish in one tick, even if an end sticks out of the lava.
- The cliff shows only what crossed the cut, and the cut doesn't follow the hand. Only the knob, E and L move it.
- Heat and rain need a pointer, and B climbs 25 layers. A mouse's Back and Forward buttons make no mark.
- A stroke joins a mark when its layer is laid, so the gauge never shows one below the newest layer.
- On the gauge, Up and Left climb a layer, and Down and Right come down one. Beyond 1,024 layers its chart is drawn from evenly spaced ones, and a mark is always at least four pixels tall.
- Coming down to the newest layer by the gauge, D or L leaves a pause on, as the wheel does. Escape lifts it.
- A rerun goes on to the very tick at which the lake is waiting, which may be a sixth of a second past the newest layer. It doesn't move until the cliff above it is ready.
- The Showers switch is always the live lake's, even while you look back. The past keeps the showers that it had, so watching again shows one that fell though the switch is now off, and none where one was missed.
- The words Heat, Rain and Showers go under their icons and the switch, so that the toolbar stays one row on a phone, and hides little of the floor.
- The question about a new lake starts on "Keep this one". It lets go of any hand that's down, and no other key works until it's answered, not even T. A drag that left no mark, as at the bottom, isn't a touch. The browser's question lets go of a hand too.
- If the worker's script can't be fetched, the page goes on saying that it's bringing the layer back, or getting ready to watch again, and tries again every two seconds.
- The cut stays on its line of the lake when the window changes. While a window is too wide to show that line, the cut runs along the nearest edge of the floor.
- The page uses Stet's look, icons, tooltips, shortcuts and dialog. It leaves out extra/gestures and extra/zoomable, which merge fingers into one pan or pinch, because here each finger paints by itself and nothing zooms. The gauge isn't widgets/range_slider, which has two thumbs, or an `<input>`, whose track takes no finger on some phones.

## The code

It's all in site/src. Within a row, each file builds on those before it.

| | |
|-|-|
| What touches what | census, network, bricks, surgery |
| Where it lies | lake, floor, cracking, skin |
| How it changes | wandering, easing, weather, front, present |
| What's remembered | layer, rock, cut, journal, bed, marks, chart, world, recalled, rerun |
| The picture | layout, look, maps, strata, floor_art, cliff_art, air_art, painter |
| The page | recalling, rewatching, watching, meddling, showers, gauge, controls, slips, app |
