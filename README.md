# The Brightest Horizon

In this game you shade a seaside town's lamps so that turtle hatchlings can find the sea. Hatchlings crawl toward low, bright horizons and away from tall, dark shapes, and the town is brighter than the sea. Turn hoods and raise dunes before five nests erupt, but leave enough light for people to walk home. Anyone left in the dark switches on a flashlight, and you can't shade that.

## Play a first night

You need Stet, and a browser that has WebGPU. Run `stet run` here, and open http://127.0.0.1:8080.

1. Press T to restart the night, and within five seconds press P to pause.
2. Point at the lamps along the bottom of the beach to see their names. Click the market, garden, terrace and corner lamps six times each, which turns their hoods half way round.
3. Press F to fast forward. In about half a minute the sun rises, and the morning's report says:

```
112 of 172 reached the sea ★★☆
Hotel sign stranded 41
Boardwalk lamp stranded 19
Pier lamp stranded nobody
Teal follows no lamp
Beach bar lamp stranded nobody
Everyone walked home by lamplight.
```

Left alone, only 65 would have made it. To do better, try again with the other lamps shaded too, and use Dune to raise a ridge before the hotel's sign.

## What is proved, and what is only tested

**What's marked as proved below holds for every input.** That's mostly how hatchlings see, crawl and are counted, rescues, blame and the season's score. What's proved of one crawl holds all night, because a turtle that isn't rescued only ever changes by crawling, on that night's beach, under its lamps and flashlights.

**Everything else is only tested.** That includes the controls, the browser's storage, and all that's drawn or written on the page. The tests look for each kind of thing in a picture that's drawn in software.

The proofs take the code's bearings, distances, shoreline and bare heights on trust, and don't rule out a crash or a hang. Any index or sum that isn't proved safe is checked at run time.

## The rules

### The controls

- You turn a hood by dragging from its lamp or tapping it. A hood under the pointer comes before a turtle.
- Dune piles sand, and Rake takes away dunes and footprints alike, within one ring that's as wide as a dune. A finger digs or rakes after a sixth of a second, or as it lifts, so that a pinch moves no sand.
- With Look in hand, pointing at the sand shows a hatchling's panorama. A tap, a click or E follows a crawling turtle, or rescues a waiting one. A tap on empty sand stops following.
- **Proved:** The chosen turtle is the nearest waiting or crawling one in reach, or in a tie the first hatched. That a tap uses this choice is only tested.
- You can scroll or pinch to zoom, pause, and fast forward. The keys can do everything too. W, A, S and D move a pointer, E uses the tool there, T tries again, N goes on from the morning, and `?` lists the rest.

### Hatchlings

A crawl is one look around and one stride. On a dark beach, hatchlings do reach the sea.

- Nests lie on the sand and come due during the night, and a ring marks the next. Arrows forecast how each will set out. They follow one path for its first 6.7 m, so a nest with only teal arrows can still be lured further on.
- **Proved:** A nest that's due lets out about two hatchlings a second until it's empty. Each is counted once, as crawling, swimming or waiting for rescue, and the counts add up to the eggs that have hatched.
- **Proved:** Light draws a hatchling, and tall, dark shapes turn it away. It picks the most inviting of 24 headings, by the lamps in view and the height of the skyline. More light from one direction can only turn its choice that way, and more darkness only away. On a horizon that's otherwise even, it heads straight for a light, and puts a dark shape out of sight. How light fades with distance, and most of the shape of the sea's glow, are only tested.
- It judges the skyline at just seven distances, so it may miss a dune that's over ten meters off.
- **Proved:** It turns toward its heading by 35 degrees a crawl, until it's within 50 degrees. One that's 130 degrees off or more may turn either way. The wobble that spreads a nest into a fan is only tested.
- **Proved:** Each crawl spends whole units of yolk. A move costs two on the flat or downhill, more if it rises, and never less for being steeper. Yolk is never gained, even in a rescue, or overdrawn, and no hatchling goes on crawling without spending some.
- **Proved:** A stride costs as much when it slips. Only a footprint's rim, or a rise of over 22 cm, stops one that's paid for. That five tries in six slip at the rim is only tested.
- **Proved:** A crawl from the sand makes a swimmer exactly when it ends in the sea, and a swimmer stays one for the rest of the night, whatever you do.
- A hatchling waits for rescue when it can't pay for its next stride, or has strayed well onto the promenade. It's proved that one that can pay never waits short of the promenade.

### Light

- **Proved:** A hatchling is never influenced by a hidden lamp, so adding or removing such a lamp changes nothing about its crawl. A lamp is hidden if its hood is in the way, or if the land rises above the line to its bulb anywhere along it, to the centimeter. The hood's angle is only tested.
- That's only about the light that reaches it. A hidden lamp still lights the paths, and so may keep a flashlight off.
- Hoods, dunes and buildings block light, and neon signs have no hoods. Plants, people, other turtles and footprints block nothing. A hatchling in a footprint sees as it would from the sand around it, though its eye is 2 cm below the rim.
- **Proved:** A turtle is lured just when lamps turn its choice of heading by more than 30 degrees. It's then following the lamp in view that pulls hardest that way, which needn't be the brightest.
- Lamplight is drawn with softer edges and a quicker fade than the rules have, to keep the beams distinct. Sand 19 m from a lamp looks dark, yet on a moonless night the lamp lures hatchlings there. The panorama shows the true pull.

### People and sand

- People cross three dark meters of path before they reach for a flashlight, and need no light on the sand. Crosses mark where a path is too dark.
- **Proved:** A flashlight is a lamp whose hood faces as its owner does. That people face the way that they walk is only tested.
- **Proved:** Every footprint that a person leaves goes on the beach, lower than the sand around it, and only the rake removes one before the next dusk. Their places and depth are only tested.
- **Proved:** The dunes and the spare sand always add up to the same supply. The shovel can only raise the land's points inside its ring, and the rake can only lower them. Those points are 40 cm apart, and the height is blended between them to within 2 mm. How much sand the tools move is only tested.
- A nest rides up on a dune that's piled over it.

### Rescues

- **Proved:** Each dusk has ten rescues, so unused ones don't carry over, and nothing else ends a turtle's wait. A rescue succeeds just when one is left and the sun isn't up. It uses up one, and changes that turtle and no other. A refusal changes nothing.
- The page says why a rescue is refused. One works while paused, and doesn't move the map or follow the turtle. Holding E rescues one turtle, and only the mouse's main button rescues.
- **Proved:** The turtle is carried straight seaward, to within a meter of the water's edge, and faces the sea. It leaves no track, and keeps its yolk and its memory of lamps. With three units of yolk or more it's let go on the sand, and with under two it swims at once.
- The less yolk it has, the nearer the water it's let go, and one that can't pay for a stride is put just into it. That's common round a lantern, where turtles circle until they're spent.
- With no light, dune or footprint in its way, it reaches the sea from any centimeter of the shore, and counts like any swimmer. But a lamp can lure it away, and it can be stranded and rescued again.

### The morning

- **Proved:** The sun waits until every egg has hatched, no turtle is crawling and everyone is home, at the end of their route. Then it rises at once, so the last turtle to be stranded may miss a rescue. That people do get home is only tested.
- **Proved:** Each crawl that moves leaves one track, from its start to its end, marked with the lamp that lured it, if any.
- At sunrise each track takes that lamp's color, or teal if there's none, and whole fans point to the sea or to their lamp.
- **Proved:** The report's legend has an entry for each light that lured a track, and for the tracks that none lured.
- **Proved:** Each waiting turtle is blamed on the light that it followed longest, or on no light if it followed none. The count of blame has each cause once, worst first, and adds up to the turtles that are waiting. That the report shows this count is only tested.
- Blame covers the whole night, before and since any rescue. One crawl toward a lamp is enough, even if footprints later wear the turtle out. All flashlights count as one light, and a tie goes to the light that's listed first in lamps.stet.
- A night earns a star for getting half of its hatchlings to sea. It can then earn one for nine in ten, and one if nobody needed a flashlight.

### The season

A season has eight nights. Each day the wind swings a few hoods round and wears down the dunes, and the moon moves on a phase. Less moon means a dimmer sea.

- "Try again", by night or in the morning, returns to that night's dusk exactly as it began, and ends any pause or fast forward. It doesn't ask first, and the attempt counts for nothing. It's proved that a night begins with no turtle or track.
- The morning lasts until you go on. "Next night" enters its result in the season, and carries on its hoods and dunes.
- **Proved:** Only a morning of the current night is entered, and any other attempt changes nothing, so each night counts once. An entry stands until a new season, and its swimming and waiting turtles add up to its night's eggs. The night's number of eggs is checked on every call.
- The score is the turtles saved and the stars earned on the nights entered. Going on from the eighth morning shows a summary, with the record.
- **Proved:** The record is the most turtles saved in any finished season, and changes only when one is finished. A new season keeps it, has no entries, and begins at the very first dusk.
- "New season" asks first if it would discard an unfinished season's results, and discards only the nights that it counted. The night waits for the answer.

### Troubles

Five nights bring a trouble, which is announced from dusk to sunrise and lasts that night only.

| Night | Trouble |
|-|-|
| 3 | A lantern stands low on the sand, where only land can hide it. |
| 4 | The garden lamp's hood is jammed facing the beach. |
| 6 | The terrace lamp is dead. |
| 7 | Twelve more people stroll between the nests and the sea, leave deep footprints, and walk home. |
| 8 | A lantern stands further west, and the corner lamp's hood is jammed. |

- **Proved:** Nothing turns a jammed hood or lights a dead lamp. A dead lamp has no brightness anywhere, for people or hatchlings, and is never a lure. A lantern has no hood, and is always 30 cm above the sand, even on a dune.
- A jammed hood is free again the next night, and points where it was stuck unless the wind swings it. A dead lamp's hood can still be turned. A lantern lights the paths as any lamp does.
- One season can earn all 24 stars. But the same eight aims, with a ridge before each sign, earn fewer than three on each night that has a trouble.

### Saving, and other tabs

- A reload returns to the current night's dusk, with its saved hoods and dunes, or to the summary.
- **Proved:** A saved season reads back the same, and a save whose entries don't add up to their nights' eggs is unreadable.
- An unreadable save starts a new season, and the record is lost with it. The page says so on each visit until something new is saved.
- Every save that fails gives a warning, and the game plays on. Unless another tab saves first, the next save that succeeds includes those nights.
- When another tab saves, this one joins it at once and says so. That drops this tab's attempt and any nights that it couldn't save, and closes any "New season" question, discarding nothing. So if two tabs play the same night, the first to go on counts.
- Browsers don't lock this storage, so if two tabs go on within a few milliseconds, the later may count instead. A save that leaves the stored season as it was goes unnoticed.
- Clearing the site's storage during play begins a new season, unless the last save failed. Then it only makes room.

### What stays in sight

These hold in any window that's at least 360 by 640 or 640 by 360.

- In a window under 600 pixels tall, such as a sideways phone's, each night opens with the promenade, its waiting turtles and its lamps clear of the hint and the toolbar, whichever tool is in hand. A drag brings any other lamp into plain sight. If the window is so short that the map has to be moved up, each dusk undoes any drag or zoom, and the map can be dragged a little past its top and bottom edges.
- A caption or tag for something on the screen lies wholly on it. A caption slides to fit, and a tag changes sides to avoid covering what it marks.
- In the morning, each lamp that stranded a turtle has a label. That's wholly on the screen if its lamp is, however the map is dragged or zoomed.
- **Proved:** The places chosen for the labels never overlap each other or the toolbar's place. Measuring the toolbar, and fitting each label in its place, are only tested.
- The lamp that stranded more has first choice of place. The label of a light along the promenade keeps to its town side if that's free. Any other takes a nearby place that covers few tracks, and none if it finds the room.
- The report can cover a label until it's folded away, and so can a lamp's caption until the pointer moves on. With the browser's text enlarged, the report can cover the scoreboard.

## The code

    stet test     # takes some minutes, since the page's tests draw in software
    stet prove

- **site/src/rules** has the world, whose state is all whole numbers. Start with night.stet, and then read hatchling.stet and season.stet. trouble.stet places the troubles and brings them on, and its tests have a play that earns every star. Claims stand beside their code, but the longer proofs about light and sight are in rules/proofs.
- **site/src/picture** has the shaders, which painter.stet puts in order. There are no images.
- **The rest of site/src** is the page, which starts in app.stet.
  - game.stet holds the night that's being played, and saving.stet keeps the season in the browser.
  - controls.stet follows the pointer, and commands.stet says what the keys and buttons do.
  - framing.stet holds the camera and fits it to the window, and camera.stet has the camera's sums.
  - labels.stet draws the morning's labels, and label_places.stet chooses their places, with crowding.stet to count the tracks under each.
  - The other views are named for what they show.
- **The tests** share page_steps.tests and rules/fixtures.tests, and first_night.tests plays the example above.
- **saved/** records the layout of a saved season. Run `stet accept` after changing that.

The page uses Stet's look, icons, dialog, shortcuts, tooltips, toasts, gestures and storage, and extra/data_table for the season's summary. It leaves out extra/zoomable, which moves a finished picture and takes drags, where this canvas is redrawn at each zoom and needs drags for its tools. It also leaves out widgets/floating, whose boxes lie above the whole page and stay in the window, where a caption belongs under the toolbar and leaves the screen with what it names. The morning's report is a legend of colored dots, and not a table.
