# Reviews

## 2027-01-08, after rescues (53a2e42)

Two bugs were found, both in the page. None was found in the rules.

**What I tried.**
- The rules: all eight nights untouched, and four whole seasons of random hoods, dunes, raking and rescues, checking yolk, sand, the counts, the ten rescues and the save. Also 26,730 rescues of turtles with little yolk, under every moon, with a ridge behind them. All of those reached the sea.
- The controls: the ticket's case 3, repeated refusals, two fingers, a canceled touch and a drag on a waiting turtle, the shovel let go over the toolbar, keys behind dialogs, and Escape again and again on the summary.
- Saving: a save cut short, storage that's blocked, storage that fills up and recovers, and two tabs.
- The layout in Chromium, from 320 by 568 to 1920 by 950. I had no real GPU, so the frame rate is untried.

### Bugs, worst first

1. **"New season" can discard more nights than it warned of.**
   - Input: with one night entered, press "New season" and leave the question open. In a second tab, go on to night 8. (I wrote that tab's save, of seven nights.) Back in the first, press "Give it up".
   - Right answer: the question names the seven nights that are now at stake, or it's withdrawn when the tab joins. It's the only guard on results that can't be brought back.
   - What it did: it still said "The results of its 1 night will be lost", with a toast that another tab had moved the season on. Then it discarded all seven nights, 1,253 turtles and 21 stars.
2. **In a laptop's window, the toolbar hides the morning's labels.**
   - Input: the ticket's case 7 (night 3, with the first dusk's hoods and dunes, left untouched), at 1366 by 650.
   - Right answer: "Market lamp" and "Ice cream sign" can both be read in full, as they can at 1260 by 700. The owner asked for that, and there's free room near both lights.
   - What it did: "Ice cream sign" was wholly behind the toolbar, and "Market lamp" read "Market la". The toolbar also overlaps both at 1536 by 730, "Ice cream sign" at 1920 by 950, and "Market lamp" at 780 by 390. Dragging the map upward uncovers them.

### For the owner to decide

Each of these follows a stated rule, but could cost a player something.

- **Should the sun wait a moment for the last turtle?** It rises as soon as the last crawler is stranded, so that turtle can never be rescued, even with ten rescues left. That happened on six of the eight untouched nights.
- **Should a turtle that's tapped squarely come before a hood?** In case 1, at 1260 by 700, two of the 14 are within the garden lamp's reach. A click on either rescues nobody, and is taken as a tap on the hood, which turns it by 30 degrees. On an untouched night 3, 42 of the 132 wait within a hood's reach at that size. 22 still do when zoomed all the way in, and six are within 10 cm of a lamp.
- **Should a spent turtle get some yolk?** README.md asks this already. One that can't pay for a stride swims at once, so it's never seen to crawl in, and no lamp can lure it away. That's 52 of the 132 on an untouched night 3, and from 3 to 32 on the other nights.
- **Should the blame start afresh after a rescue?** A turtle that one lamp strands, and another strands again, is blamed on the first if it followed that for longer. So the morning can name a lamp that the player had shaded by then.
