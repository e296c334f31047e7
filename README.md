# Lava Tidies Itself

A lake of lava skins over and cracks. You follow the cooling downward, and each layer nudges the cracks a little closer to a honeycomb. Six-sided cells go blue-black. Cells with fewer sides glow gold and those with more glow crimson, and they wander the floor in pairs until they meet and cancel. The cliff above is a cut through the rock along the dashed line, and shows the columns that the floor has left behind.

    stet run    # serves it at http://127.0.0.1:8080, for a browser that has WebGPU

| To | Do this |
|-|-|
| Melt a stripe | Choose Heat (H), and drag on the floor. Try your initial. |
| Shatter a patch | Choose Rain (R). The right button or Shift gives whichever isn't chosen. |
| Cut the rock elsewhere | Slide the knob on the dashes. Each layer has the whole floor, so your kinks are there too. |
| See the floor as it was | Pull the cliff down, turn the wheel or press B. The lake waits, and Escape returns. |
| Pause, hurry or pour a new lake | Use the buttons, or P, F and N. The address has the seed, as in `?seed=7`. |

## Questions for the owner
- **May old rock wear away?** The brief says that the side view never changes. To bound memory, only 900 layers are kept: three minutes, or one in a hurry. After that the first cracks and the oldest kinks are gone, and the sky is drawn over what's left. Each further minute would cost about 24 MB.
- **May a melted crack vanish at once?** It goes in one tick when its middle is molten, even if an end sticks out of the lava. The alternative is for it to fade, or to close from its middle.
- **Should the cliff show all meddling?** It only shows what crossed the dashes, until the knob is slid there. Following the hand would change the columns that are on show.
- **Should a keyboard be able to heat and rain?** Only a pointer can. Keys also climb only 25 layers at a time, and come down only all the way. The alternative is a torch that the arrow keys move.
- **Should New lake ask first?** One press of N discards the lake for good, and the browser's Back doesn't return to its seed.
- **May it rain by itself?** Left quite alone, a lake would be down to two pairs within the hour. So while it has fewer than 30 mistakes, a few drops fall every half minute.

## Its rules

Distances are in paces. A cell is about one pace across.

**Proved,** by `stet prove`:
- Every crack has two ends, meets exactly two others at each, and has a different cell on each side (network.stet). That includes the cracks that are planned and haven't yet been seen to open.
- Every cell has at least three sides, and the sides that the gold cells lack are exactly the extra ones that the crimson cells have (census.stet, network.stet).
- The floor is never a perfect honeycomb: there's always a cell of each color, though it may be out of view. This is checked on every move, and one that would remove the last mistake is refused.
- No junction goes a tenth of a pace in a whole tick, and heat and rain move none between ticks (world.stet, lake.stet). A drift moves one at most 1/64 of a pace along either axis, and a swap of neighbors 3/64. A split or a healing moves none (floor.stet).
- Each crack that a tick adds runs between two that are wholly open (front.stet). A healing is refused while any other crack at its ends has yet to finish growing (floor.stet).
- Every sixth tick lays exactly one layer, which is packed from the floor as that tick leaves it. Nothing changes a layer once it's laid: not a later layer, a tick, heat or rain. Exactly the latest 900 are kept, which is three minutes' worth, and older ones wear away (rock.stet, world.stet).
- A lake is made from its seed without reading the clock or the browser's random numbers (world.stet).

**Where the proofs stop.** Each of these is only tested:
- That moves are made at all, and that nothing panics. The proofs say what a move does if it's made.
- That a split or a healing leaves the other cracks joined to the right junctions. The proofs follow each junction's place.
- When each part of a new crack opens, all the first cracks' times, and that a healing is told the right time.
- Packing a floor into a layer, unpacking it, and everything that the page does with it.

**Only tested,** by `stet test`:
- Under random meddling, each cell is one ring of sides, and the cells cover the lake exactly once.
- A crack starts on one that has already opened, and grows to another a little at a time. No split, swap or healing opens one more than 0.16 of a pace from those that were open anyway. growth.tests checks that on every tick of lakes under heat, rain and floods.
- Left alone, square junctions become forks and slivers go. After three minutes about nine cells in ten are hexagons, and the rest are mostly in pairs and still moving.
- A lake that's left until it's short of mistakes gets a shower, and new mistakes where that falls. It gets none before then.
- Heat merges cells into pools that crack again, and rain shatters them, up to 2,400 cells in all.
- The same seed gives the same first cracks, another gives others, and none of them snaps open.
- A layer unpacks to the floor's cells, growing cracks and weather, and the cliff's columns are its cells along the cut, right up to the lake's edges.
- The picture and the readings show all this. app.tests runs a twin of the world, and looks for its cells, cracks, columns, lava, steam and sparks on a software GPU. It also reads the floor and the cliff after a resize to a tall window, after the rock has begun to wear, and after New lake. Nothing has been run on a real GPU.
- A resize doesn't move the cut, a waiting lake takes no marks, the knob takes only its own presses, and a held key gives its order once, though B goes on climbing.

## Choices where the brief was silent
- The lake wraps round both ways, out of sight, which is why the two colors balance exactly.
- A seed is a whole number from 0 to 4,294,967,295. Anything else in the address gives lake 1.
- Touching the floor wakes a lake that's waiting. A hand that was already down when it stopped leaves no mark until it goes on.
- The cut stays on its line of the lake when the window changes. While a window is too wide to show that line, the cut runs along the nearest edge of the floor.
- The page uses Stet's look, icons, tooltips and shortcuts. It leaves out extra/gestures and extra/zoomable, which merge fingers into one pan or pinch, because here each finger paints by itself and nothing zooms.

## The code

It's all in site/src. Within a row, each file builds on those before it.

| | |
|-|-|
| What touches what | census, network, bricks, surgery |
| Where it lies | lake, floor, cracking, skin |
| How it changes | wandering, easing, weather, front |
| What's remembered | layer, rock, cut, world |
| The picture | layout, look, maps, strata, floor_art, cliff_art, air_art, painter |
| The page | meddling, watching, controls, app |
