# Reviews

The bugs in both reviews below have been fixed, and their questions settled. README.md says what holds today.

## 2027-01-08, at commit 1bbeaea

### Bug: on a lake that's down to four mistakes, heat often merges no cells and makes no embers

**Input.** Open `?seed=13`, press S at once, and pause at layer 9,000, which reads 2, 1,047 and 2. In a window of 1,200 by 760, drag Heat from (200, 420) to (1,000, 420), taking a second.

**The right answer.** The stripe melts into pools, which crack again into a mess of gold and crimson cells. SPEC.md says "Drag heat to melt a stripe" and "Write your initial and watch it break into travelling embers". README.md says that heat merges cells into pools, and the ticket says that with the showers off "All else goes on as today". The same drag on the same lake at layer 3,000 takes it from 7, 1,037 and 7 to 40, 970 and 38 in eleven seconds.

**What it did,** in Chromium. The stripe glows and gets its mark, but its cracks stay, and it cools back into the same hexagons. The page reads 2, 1,047 and 2 at each of the next 30 seconds.

**How often,** measured on the lake without the page:

| Lake 13, showers off | At layer 3,000 | At layer 9,000 |
|-|-|-|
| 19 stripes, 30 paces long and a pace apart | Each removes 37 to 47 cells | 9 remove none, and the rest 2 to 26 |
| The letter L, 6 paces tall, in 20 places | Each removes 12 to 18 cells | 15 remove none, and 12 of those make no new mistake in 20 seconds |

Keeping a stripe molten for 20 seconds can fail in the same way. Lake 1, which the page opens on, does it too. With the showers off it's down to four mistakes at layer 5,089, which is under six minutes in a hurry, and lake 13 at layer 7,279. That's the lake that the switch was asked for. Heat worked on every lake that was tried with seven mistakes or more, and rain still shatters a lake that has four.

### For the owner to decide

- **Should leaving the page ask first?** A reload or the browser's Back button discards a touched lake without a word, though New lake asks. That can be an hour's rock.
- **How short a window has to work?** The ticket gives only a width. At 320 by 200, the bar with "Watch again" covers the bottom four pixels of "To the surface" and "Back to now". At 568 by 300, which a phone on its side could have, "Getting ready to watch again…" overlaps the mark's name while it shows.
- **Should Escape return at once while a tooltip is showing?** With the pointer resting on "Back to now", the first Escape leaves you in the past, and the second returns.

### What else was tried, and held

- The first cracks of all 10,000 seeds that New lake can pour, and of 500 more up to 4,294,967,295. In the address: 0, 007, +7, -1, 7.0, 1e3, 4294967296, nothing, and two seeds.
- 24 lakes under four minutes of heavy heat and rain, with the switch flipped at random. None panicked, the cells covered the lake, old layers came back exactly, and a rerun across four beds ended in the lake's own state.
- The proved rules on sides, both colors, a junction's speed, layers at hand, marks and showers, on three lakes to layer 6,000 with random strokes and flips.
- In Chromium, 75 layers of heat and rain across a bed's edge read the same when brought back at layer 1,250.
- S with the focus on the knob, on a disabled button and on one that has gone, during the question, and with the GPU lost. Space on the switch. A hidden tab, a drag that ends on the toolbar, T and W during a drag, and W three times.
- Nine windows from 320 by 256 to 1,200 by 760, looking back at a mark.

Not tried: a real GPU, a real phone, any browser but Chromium, and the scripts in slow/.

## 2027-01-08, a second review, at commit 70598e2

The code is as it was for the review above, so its bug still stands. This one looked at whole hours, at presses that come twice or late, and at a failing network.

### Bug 1: with the showers off, the last mistakes can stop moving for good

**Input.** Open `?seed=5`, press S at once, and leave it alone. In a hurry, layer 7,500 takes under nine minutes.

**The right answer.** They go on wandering. SPEC.md says that "the remaining mistakes wander the floor in bright pairs", and README.md that "they wander the floor in pairs until they meet and cancel". Watching a lake tidy itself is what the switch was asked for.

**What it did,** in Chromium at 1,200 by 760. At layer 7,500 it reads 2, 1,030 and 2. The gold cells are at (258, 285) and (821, 370), and each has a crimson one nearby that it doesn't touch. At layer 17,990, which is 35 minutes later at the steady pace, all four are in the same places.

**How often.** Lakes 1 to 32 were each left for the whole hour without the page, with the showers off. In 28 of them the mistakes never all stood still for more than 13 seconds. In the other four, the same cells are the mistakes from the layer given to the bottom:

| Lake | Still from layer | For | Its mistakes |
|-|-|-|-|
| 5 | 7,422 | 35 minutes | Four, of which none touches another |
| 2 | 10,240 | 26 minutes | Two pairs that have met, and neither cancel nor part |
| 10 | 10,302 | 26 minutes | A gold square between two crimson cells |
| 1, which the page opens on | 15,216 | 9 minutes | Two pairs that have met. At 1,200 by 760 they're out of view, so the floor looks like a perfect grid. |

The rule against a perfect honeycomb may excuse lakes 1 and 2 from cancelling, but lake 5's mistakes haven't met. With the showers on, lakes 1 to 8 never stood still for more than four seconds.

### Bug 2: a double click on "Back to now" or "Keep this one" melts the floor

**Input.** Open `?seed=13` at 1,200 by 760, and press S at once. At layer 3,000, press B, and double-click "Back to now".

**The right answer.** It's now again, and the lake is untouched, as after one click: layer 3,050 reads 5, 1,041 and 5. README.md says that a visit "changes nothing that the lake does next", and nor does "being asked about a new lake". At commit 65483ad, before the button was moved off the cliff, a double click on it left no mark.

**What it did,** in Chromium. A spot of lava appears where the button was, the gauge gets "Mark 1 of 1: heat, layers 3,001 to 3,001", and layer 3,050 reads 9, 1,030 and 9. That can't be undone, so a lake that was being left to itself has to be started again.

A double tap at 375 by 667 does the same. So does a double click on "Keep this one", and one on "Pour a new lake" gives the new lake a mark in its first second. A single click on "Watch again" melts the floor too, if it comes just after the rerun has caught up and the button has gone.

### For the owner to decide

- **Should a pinch on the controls zoom the page?** On an emulated phone, one on the toolbar or on "Back to now" zooms it up to five times, which can leave no control in view. Pinching the floor then heats it, and doesn't zoom back out. Try this on a real phone.
- **Should E and L say when a mark is out of view?** Heat a stripe near the floor's top at 390 by 844, turn to 844 by 390, and press E. The page names the mark, but the cut is at the floor's edge, as README.md allows, and no scar rises.
- **How short a window has to work?** This adds to the same question above. At 360 by 256, "Pour a new lake" opens right over New lake, and two taps 0.6 seconds apart discard a touched lake. Taps 0.4 seconds apart don't, and the two didn't overlap in any window that was 300 or more tall.

### What else was tried, and held

- Eleven lakes that were flooded, melted or both, all over or at one spot, for up to ten minutes, and then left for 40. None panicked, every crack opened, and the slivers went within a minute. Ten ended with ten mistakes or fewer, and one stayed at about 50.
- In Chromium, about 6,500 random orders on three heavily meddled lakes: keys, the gauge, the wheel, taps, resizes, reruns and the question, with frames from 7 ms to 5 s. On 17,000 frames of the past, the readings were those that the layer had shown before, and no wait for old rock stuck.
- The worker's script refused, and then its Wasm. The page says that it's waiting, and recovers once they're served.
- A minute of dragging the gauge to and fro over 3,000 layers, and B held all the way to the surface.
- The controls at 47 widths from 320 to 932 and five heights from 320 to 800, with a mouse and with a finger, looking back at a mark. Windows of 1 by 1 and 9,000 by 1,000 don't panic.
- A cancelled touch, one finger on the floor and one on the cliff, both mouse buttons at once, a drag that ends outside the window, Caps Lock, Ctrl, Alt or Meta with S, and Enter held on a button.

Not tried: a real GPU, a real phone, any browser but Chromium, and the scripts in slow/. The page's frames were mostly stepped by a script, and drawn only for pictures. Bug 2's double clicks were also seen on the real clock.
