# Reviews

## 2027-01-08, at commit 1bbeaea

### Bug: on a lake that's down to four mistakes, heat often merges no cells and makes no embers

**Input.** Open `?seed=13`, press S at once, and pause at layer 9,000, which reads 2, 1,047 and 2. In a window of 1,200 by 760, drag Heat from (200, 420) to (1,000, 420), taking a second.

**The right answer.** The stripe melts into pools, which crack again into a mess of gold and crimson cells. SPEC.md says "Drag heat to melt a stripe" and "Write your initial and watch it break into travelling embers". README.md says that heat merges cells into pools, and the ticket says that with the showers off "All else goes on as today". The same drag on the same lake at layer 3,000 takes it from 7, 1,037 and 7 to 40, 970 and 38 in eleven seconds.

**What it did,** in Chromium. The stripe glows and gets its mark, but its cracks stay, and it cools back into the same hexagons. The page reads 2, 1,047 and 2 at each of the next 30 seconds.

**How often,** measured on the lake without the page:

| Lake 13, showers off | At layer 3,000 | At layer 9,000 |
|-|-|-|
| 19 stripes, 30 paces long and a pace apart | Each removes 37 to 47 cells | 9 remove none, and the rest 2 to 26 |
| The letter L, 6 paces tall, in 20 places | Each removes 12 to 18 cells | 15 remove none, and 12 of those make no new mistake in 20 seconds |

Keeping a stripe molten for 20 seconds can fail in the same way. Lake 1, which the page opens on, does it too. With the showers off it's down to four mistakes at layer 5,089, which is under six minutes in a hurry, and lake 13 at layer 7,279. That's the lake that the switch was asked for. Heat worked on every lake that was tried with seven mistakes or more, and rain still shatters a lake that has four.

### For the owner to decide

- **Should leaving the page ask first?** A reload or the browser's Back button discards a touched lake without a word, though New lake asks. That can be an hour's rock.
- **How short a window has to work?** The ticket gives only a width. At 320 by 200, the bar with "Watch again" covers the bottom four pixels of "To the surface" and "Back to now". At 568 by 300, which a phone on its side could have, "Getting ready to watch again…" overlaps the mark's name while it shows.
- **Should Escape return at once while a tooltip is showing?** With the pointer resting on "Back to now", the first Escape leaves you in the past, and the second returns.

### What else was tried, and held

- The first cracks of all 10,000 seeds that New lake can pour, and of 500 more up to 4,294,967,295. In the address: 0, 007, +7, -1, 7.0, 1e3, 4294967296, nothing, and two seeds.
- 24 lakes under four minutes of heavy heat and rain, with the switch flipped at random. None panicked, the cells covered the lake, old layers came back exactly, and a rerun across four beds ended in the lake's own state.
- The proved rules on sides, both colors, a junction's speed, layers at hand, marks and showers, on three lakes to layer 6,000 with random strokes and flips.
- In Chromium, 75 layers of heat and rain across a bed's edge read the same when brought back at layer 1,250.
- S with the focus on the knob, on a disabled button and on one that has gone, during the question, and with the GPU lost. Space on the switch. A hidden tab, a drag that ends on the toolbar, T and W during a drag, and W three times.
- Nine windows from 320 by 256 to 1,200 by 760, looking back at a mark.

Not tried: a real GPU, a real phone, any browser but Chromium, and the scripts in slow/.
