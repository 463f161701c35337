# Reviews

## 2027-01-08, at 069d637

Two small bugs were found, and no panic or stuck game.

I played the built page in Chromium, in real time, by mouse, keys and touch. That covered Undo by button and key and behind each dialog, double clicks, Pack as last time in 22 window sizes, five ways of leaving with a potato in hand, two tabs on one trail, a full store, and a save with 300 lobs. Through the rules, I made up to 112 random blunders on each of the 14 crossings, with Undo and drops from high in the sky. No save from those games was refused, no potato hung in the air, and each was finished. I also lifted and replaced each of the 41 potatoes on every trail, and whenever Undo was allowed, the piles came back and stayed still. Ready-packed Reload, given about 20 spills on each trail, fetched none twice.

### Bugs

**1. Lifting a potato and setting it back can disable Undo and end free packing, though nothing falls off and the herd isn't seen to move.**

- Input: with nothing stored, at 1280 by 720, in the ready-packed Home Meadow, press R and wait seven seconds. Press C, Down three times, and Space, which lifts one of Agnes's potatoes. Wait two seconds, press Space to set it down, and wait four more. Press U, and then A.
- Right answer: U puts the potato back, and A is free. The ticket asks for just this. README.md ends both at the herd's first step, "under a potato that rolled off", and here nothing is lobbed or rolls off, and there's no step to see.
- What it did: Agnes sits with 11 of 10 as before, with nothing spilled, at 0%. But Undo is disabled, U does nothing, and A costs a move. The page doesn't say why. The save has the herd at a distance of 5, which is a thirtieth of a pixel in the ordinary view.
- That happened in both of two tries. It also happened in all of four with the mouse, dragging her top potato up in Restack and putting it back a second later. It depends on where and when the potato is set down: with Down pressed only twice, Undo still worked.

**2. A potato that you're holding goes to another llama if you switch to another tab.**

- Input: in the hand-packed Home Meadow, press C, F and Space, which puts one potato on Agnes. Press F again, so that a second is held over her basket. Switch to another browser tab, and come back.
- Right answer: Agnes has 2. README.md says that you may leave at any moment, and "a potato that you were holding is let go where you held it". Reloading the page, closing it and going to another trail all do that.
- What it did: Agnes has 1, and Basil has 1. If the hidden tab is closed and the page is opened again, the potato still goes to Basil, and then Undo can't bring it back.

### For the owner to decide

README.md allows each of these, but they could hurt a player.

- **Once the herd is untied, Undo is often refused for the very slips that it's for.** A potato that rolls off lets the herd take a step, and that ends Undo. After packing with Reload and making one lob, I lifted and replaced each of the 41 in turn. On the hand-packed Salt Flats, 21 spilled something, and 17 of the 41 couldn't be undone. On the hand-packed Summit it was 13 and 12. Ready-packed herds are never tied, and there up to 3 of the 41 couldn't be undone even before the first lob. Should Undo move the herd back that little way?
- **Undo in a forgotten tab replaces a longer crossing, with no warning.** Press Reload in the meadow. In a second tab, play on to 5 moves and halfway across, and close it. Press U in the first, and the saved crossing is at the start with 0 moves. That's "the later save stands", and any pickup there would do the same.
- **Space after clicking Undo undoes another pickup,** since the button keeps the focus, and there's no redo. In Restack, a player may have meant to lift a potato.

## 2027-01-08, a second review, at 341cdfa

Three small bugs were found, all in what the pointer does, and no panic, lost save or stuck game. The code is the same as in the first review, so I didn't try its bugs again.

In the built page in Chromium, I tried drags that overlap, come back or end off the cloth, keys behind dialogs and with modifiers, the browser's Back button in mid-lob, and the close-up in five small windows. I also tried the finish: the saved picture, arriving behind each dialog, records from two windows, and a blocked or full store. Through the rules, I left piles alone for a minute at 73 places on the 14 crossings, and none crept or shed. Bursts of hard, flat lobs on all 14 made no save that was refused, and no Reload that fetched a potato twice.

### Bugs

Each input starts with nothing stored, at 1280 by 720, and points are in the window's pixels.

**1. Dragging a spill while the hand is still fetching another lobs a different potato.**

- Input: in the ready-packed Home Meadow, press R, and wait for Agnes to sit. Press T, and drag four potatoes to the ground: (565, 405) to (1000, 520), (400, 405) to (1080, 520), (235, 405) to (1160, 520), and (535, 415) to (1220, 520). Press T again, and then R. A third of a second later, drag the ringed spill at (1160, 535) to just over Basil's basket, at (560, 365).
- Right answer: the spill is carried there, or nothing happens, and there are 0 moves. README.md says that dragging a spill reloads it, and with the hand idle the same drag does, for free.
- What it did: it lobbed Agnes's top potato, which Undo can't take back. That ended free packing, so Reload's other three fetches were charged too. That made 4 moves of a par of 8, at 0%, in all of three tries. It also lobs without Reload, if you tap one spill and drag another a quarter of a second later.

**2. In Restack, a potato that's put back where it was picked up goes to another llama.**

- Input: in the hand-packed Home Meadow, press C, then F and Space three times, and C again, so that Agnes has 3. Drag her top potato from (717, 446) up to (717, 340), bring it back, and let go. Or press on it, turn it with the wheel, and let go without moving.
- Right answer: Agnes has 3. README.md says "Restack lets you drag any potato, and the wheel turns it", and neither of these is a tap.
- What it did: the potato flew to Basil, leaving Agnes with 2. Letting go 6 pixels to either side did the same, and at 10 pixels it stayed with Agnes. Undo brings it back, without the turn.

**3. Pressing on the end of a potato can lift its neighbor.**

- Input: in the ready-packed Home Meadow, press R, wait five seconds, and press C and Z for Basil's close-up. Click at (395, 371), which is about 6 pixels inside the left end of the brown potato in the second row from the bottom.
- Right answer: the brown potato is lifted, since it's the one under the pointer. The ticket says that lifting the wrong one can spoil a pile.
- What it did: it lifted the tan one that stands against the left stake, and the yellow one fell into the gap. On the 12 crossings that I measured, 3 to 4% of the potatoes' area lifts a neighbor, all of it near their edges. Once you've set off, that costs a move, which Undo doesn't give back.

### For the owner to decide

README.md allows both of these.

- **The ticket's case 3 doesn't come out as written on a real screen.** In the hand-packed Home Meadow, Reload ends with Basil at 9 of 10 and "1 potato is down, and Reload has given up", where the case has him at 10. That happened in all of nine tries in real time, and with the frames' clock set to 30, 60, 120 and 144 a second. All 41 get aboard at 10 frames a second, which is the rate that the case's test runs at. Four more presses got the last one aboard in only one of six tries. Undo itself restores the piles rightly, and Reload did the same before Undo was added. Should Reload be able to pack the first trail, and pack it alike on every screen?
- **Double-clicking a trail in Trails can lob.** The first click closes the list, and the second lands on the cloth. In the ready-packed meadow, press R, wait, open Trails, and double-click the meadow's Ready-packed. That costs a move that can't be undone, and so does a double tap on a phone. With a packed, tied herd and Lob chosen, it untied the herd for good, spilled a potato, and stored that packing as the one to remember. Should the cloth ignore that second click?
