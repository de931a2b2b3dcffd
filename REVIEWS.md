# Reviews

## 2027-01-08, after rescues (53a2e42)

Two bugs were found, both in the page. None was found in the rules.

**What I tried.**
- The rules: all eight nights untouched, and four whole seasons of random hoods, dunes, raking and rescues, checking yolk, sand, the counts, the ten rescues and the save. Also 26,730 rescues of turtles with little yolk, under every moon, with a ridge behind them. All of those reached the sea.
- The controls: the ticket's case 3, repeated refusals, two fingers, a canceled touch and a drag on a waiting turtle, the shovel let go over the toolbar, keys behind dialogs, and Escape again and again on the summary.
- Saving: a save cut short, storage that's blocked, storage that fills up and recovers, and two tabs.
- The layout in Chromium, from 320 by 568 to 1920 by 950. I had no real GPU, so the frame rate is untried.

### Bugs, worst first

1. **"New season" can discard more nights than it warned of.**
   - Input: with one night entered, press "New season" and leave the question open. In a second tab, go on to night 8. (I wrote that tab's save, of seven nights.) Back in the first, press "Give it up".
   - Right answer: the question names the seven nights that are now at stake, or it's withdrawn when the tab joins. It's the only guard on results that can't be brought back.
   - What it did: it still said "The results of its 1 night will be lost", with a toast that another tab had moved the season on. Then it discarded all seven nights, 1,253 turtles and 21 stars.
2. **In a laptop's window, the toolbar hides the morning's labels.**
   - Input: the ticket's case 7 (night 3, with the first dusk's hoods and dunes, left untouched), at 1366 by 650.
   - Right answer: "Market lamp" and "Ice cream sign" can both be read in full, as they can at 1260 by 700. The owner asked for that, and there's free room near both lights.
   - What it did: "Ice cream sign" was wholly behind the toolbar, and "Market lamp" read "Market la". The toolbar also overlaps both at 1536 by 730, "Ice cream sign" at 1920 by 950, and "Market lamp" at 780 by 390. Dragging the map upward uncovers them.

### For the owner to decide

Each of these follows a stated rule, but could cost a player something.

- **Should the sun wait a moment for the last turtle?** It rises as soon as the last crawler is stranded, so that turtle can never be rescued, even with ten rescues left. That happened on six of the eight untouched nights.
- **Should a turtle that's tapped squarely come before a hood?** In case 1, at 1260 by 700, two of the 14 are within the garden lamp's reach. A click on either rescues nobody, and is taken as a tap on the hood, which turns it by 30 degrees. On an untouched night 3, 42 of the 132 wait within a hood's reach at that size. 22 still do when zoomed all the way in, and six are within 10 cm of a lamp.
- **Should a spent turtle get some yolk?** README.md asks this already. One that can't pay for a stride swims at once, so it's never seen to crawl in, and no lamp can lure it away. That's 52 of the 132 on an untouched night 3, and from 3 to 32 on the other nights.
- **Should the blame start afresh after a rescue?** A turtle that one lamp strands, and another strands again, is blamed on the first if it followed that for longer. So the morning can name a lamp that the player had shaded by then.

## 2027-01-08, a second look (55d866f)

Five more bugs were found, all in the page. None was found in the rules. The code hasn't changed since the review above, so its bugs and questions still stand.

**What I tried.** I played the built site in Chromium, with the browser's own mouse, touch and key events, and WebGPU drawn in software.
- A whole season untouched, which gave the tickets' counts. Also 800 random taps, drags, pinches, keys and resizes during nights 3 and 8, with no error, and every turtle counted.
- A dialog opened while the shovel is held, both mouse buttons at once, held keys and a capital P. At 15 sizes, a double press can't land on "Give it up" or on the summary's "New season".
- A frozen tab, Back after another tab has gone on, site data cleared during play, storage filled to its real limit, and a season finished behind another tab's dialog.
- Phones held sideways, tablets, and the browser's larger text sizes.
- The arrows against what each nest then did, on 40 layouts. That ran in the rules alone.
- Speed, with drawing off: a frame of a busy night 7 took 4 ms of the page's own time, and 23 ms while digging in fast forward. A real GPU and a real phone are still untried.

### Bugs, worst first

1. **On a phone held sideways, the hint and the toolbar hide the waiting turtles and some lamps all night.**
   - Input: the ticket's starting point (night 1, untouched for 45 seconds, and paused), on a touch screen of 667 by 375.
   - Right answer: the 14 on the promenade and the town's lamps can be seen, since they're what the player has to tap. The season's ticket asks that all of it works on a phone.
   - What it did: it said that 14 await rescue, and all 14 were behind the hint, as was the market lamp. The hint says "Drag the sand to see more", but the map can't move up at that size until it's pinched larger. At 640 by 360 the garden and terrace lamps are behind it too, and a tap on the market lamp chose Dune. At 844 by 390 that lamp is under the Dune button, though there a drag uncovers the turtles.
2. **The summary's only button can be dead.**
   - Input: on night 8, press "New season" and leave the question open. In a second tab, play night 8 and finish the season. Back in the first, press the summary's "New season".
   - Right answer: a new season begins. It's meant to be always available, and there's nothing left to ask about.
   - What it did: nothing, however often it was pressed. The question stays open behind the summary, where neither of its buttons can be pressed. A reload frees it, and so does a third press of Escape.
3. **A tab whose save once failed can stop joining and saving, even when there's room again.**
   - Input: fill the site's storage, and enter nights 1 and 2. Free the storage. In a second tab, enter night 1, and close that tab. In the first, enter nights 3 and 4, and reload.
   - Right answer: the first tab joins the second, as README.md says, or else it saves its nights or says that it can't. Without the second tab's entry, the same steps save all four nights.
   - What it did: it didn't join, and went on to night 5 with only the usual toast about the wind. The reload gave night 2, with 65 saved in place of 142. Its one warning not to reload had been shown for ten seconds, after night 1.
4. **With larger text, the morning's report covers the scoreboard.**
   - Input: set the browser's font size to 24 (Chromium's "Very large"), and reach a morning at 1260 by 700.
   - Right answer: the report keeps clear of the figures and buttons, as it does at the usual size.
   - What it did: it hid the three counts of turtles, the season's score and most of the top "Try again". At 20 ("Large") it overlaps the counts, at 1366 by 650 too.
5. **On a phone, a lamp's caption runs off the screen.**
   - Input: at night 4's dusk, on a touch screen of 390 by 780, tap the jammed lamp without moving the map.
   - Right answer: "Garden lamp · its hood is jammed tonight", which would fit.
   - What it did: it read "rden lamp · its hood is jammed tonight".

### For the owner to decide

- **Should the arrows go all the way to the sea?** README.md says that they forecast where each nest will go, and "show the truth". They follow one path for 6.7 m, so a nest can have only teal arrows and still be lured. On night 1, set the old recipe's hoods, and pile sand three times at 3 m inland of each nest. Every arrow of the nest that's 33.29 m from the west edge is teal, and the hotel sign strands 12 of its 31. The worst that I saw for one light was 20 of 36.
