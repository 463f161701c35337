# Reviews

## 2027-01-08, at 069d637

Two small bugs were found, and no panic or stuck game.

I played the built page in Chromium, in real time, by mouse, keys and touch. That covered Undo by button and key and behind each dialog, double clicks, Pack as last time in 22 window sizes, five ways of leaving with a potato in hand, two tabs on one trail, a full store, and a save with 300 lobs. Through the rules, I made up to 112 random blunders on each of the 14 crossings, with Undo and drops from high in the sky. No save from those games was refused, no potato hung in the air, and each was finished. I also lifted and replaced each of the 41 potatoes on every trail, and whenever Undo was allowed, the piles came back and stayed still. Ready-packed Reload, given about 20 spills on each trail, fetched none twice.

### Bugs

**1. Lifting a potato and setting it back can disable Undo and end free packing, though nothing falls off and the herd isn't seen to move.**

- Input: with nothing stored, at 1280 by 720, in the ready-packed Home Meadow, press R and wait seven seconds. Press C, Down three times, and Space, which lifts one of Agnes's potatoes. Wait two seconds, press Space to set it down, and wait four more. Press U, and then A.
- Right answer: U puts the potato back, and A is free. The ticket asks for just this. README.md ends both at the herd's first step, "under a potato that rolled off", and here nothing is lobbed or rolls off, and there's no step to see.
- What it did: Agnes sits with 11 of 10 as before, with nothing spilled, at 0%. But Undo is disabled, U does nothing, and A costs a move. The page doesn't say why. The save has the herd at a distance of 5, which is a thirtieth of a pixel in the ordinary view.
- That happened in both of two tries. It also happened in all of four with the mouse, dragging her top potato up in Restack and putting it back a second later. It depends on where and when the potato is set down: with Down pressed only twice, Undo still worked.

**2. A potato that you're holding goes to another llama if you switch to another tab.**

- Input: in the hand-packed Home Meadow, press C, F and Space, which puts one potato on Agnes. Press F again, so that a second is held over her basket. Switch to another browser tab, and come back.
- Right answer: Agnes has 2. README.md says that you may leave at any moment, and "a potato that you were holding is let go where you held it". Reloading the page, closing it and going to another trail all do that.
- What it did: Agnes has 1, and Basil has 1. If the hidden tab is closed and the page is opened again, the potato still goes to Basil, and then Undo can't bring it back.

### For the owner to decide

README.md allows each of these, but they could hurt a player.

- **Once the herd is untied, Undo is often refused for the very slips that it's for.** A potato that rolls off lets the herd take a step, and that ends Undo. After packing with Reload and making one lob, I lifted and replaced each of the 41 in turn. On the hand-packed Salt Flats, 21 spilled something, and 17 of the 41 couldn't be undone. On the hand-packed Summit it was 13 and 12. Ready-packed herds are never tied, and there up to 3 of the 41 couldn't be undone even before the first lob. Should Undo move the herd back that little way?
- **Undo in a forgotten tab replaces a longer crossing, with no warning.** Press Reload in the meadow. In a second tab, play on to 5 moves and halfway across, and close it. Press U in the first, and the saved crossing is at the start with 0 moves. That's "the later save stands", and any pickup there would do the same.
- **Space after clicking Undo undoes another pickup,** since the button keeps the focus, and there's no redo. In Restack, a player may have meant to lift a potato.
