# The Brightest Horizon

Five turtle nests are about to erupt on a resort beach. Hatchlings crawl toward low, bright horizons and away from tall, dark shapes, and the town's lamps are brighter than the sea. Shade the lamps, but leave enough light for people to walk home: anyone who's left in the dark switches on a flashlight, and you can't shade that. At sunrise, each track takes the color of the lamp that it was heading for, or teal if no lamp misled it.

Each day the wind swings a few hoods round and wears down your dunes, and the moon moves on a phase. The less moon there is, the less the sea can compete.

- **Turn a hood** by dragging from its lamp, or by tapping it. Arrows forecast how each nest will set out, and crosses mark where a path is too dark.
- **Raise dunes** to hide the neon signs, which have no hoods. There's only so much sand.
- **Rake** away deep footprints, or a dune whose sand you need.
- **Look** through a hatchling's eyes. Point at the sand to see the panorama from there, or tap a hatchling to follow it. Scroll or pinch to get closer.
- **Rescue** a stranded turtle by tapping it with Look in hand. There are ten rescues a night.
- **Pause** to think, or fast forward. A ring marks the nest that erupts next.
- **The keys** can do all of that. W, A, S and D move a pointer, E uses the tool there, T tries the night again, N goes on from the morning, and `?` lists the rest.

It's written in Stet, and needs a browser that has WebGPU.

    stet run      # serves it at http://127.0.0.1:8080
    stet test     # takes some minutes, since the page's tests draw in software
    stet prove

## The season

A season has eight nights. Five bring a trouble, which is announced from dusk to sunrise and lasts that night only.

| Night | Trouble |
|-|-|
| 3 | A lantern stands low on the sand. It has no hood, so only land can hide it, and it rides up on a dune. |
| 4 | The garden lamp's hood is jammed facing the beach, and nothing turns it. |
| 6 | The terrace lamp is dead, and gives no light to people or hatchlings. |
| 7 | Twelve more people stroll between the nests and the sea, leave deep footprints, and walk home. |
| 8 | A lantern stands further west, and the corner lamp's hood is jammed. |

- **Try again,** by night or in the morning, returns to that night's dusk exactly as it began. The abandoned attempt counts for nothing.
- **The morning lasts until you go on.** "Next night" enters its result in the season for good, and carries on its hoods and dunes. Its legend names every color of track on the sand, and it can be folded away.
- **The score** is the turtles saved and the stars earned on the nights entered. Going on from the eighth morning shows a summary, with the most turtles saved in any finished season.
- **New season** returns to the very first dusk and keeps that record. It asks first if it would discard an unfinished season's results. If the tab joins another meanwhile, the question closes and discards nothing.
- **A reload** returns to the current night's dusk, or to the summary. An unreadable save starts a new season and says so.
- **When another tab saves,** this one joins it and says so, even if that drops nights that it couldn't save. So if two tabs play the same night, the first to go on counts.
- **Every save that fails gives a warning,** and the game plays on. Unless another tab saves first, the next save that succeeds includes those nights.

## Rescues

With Look in hand, a tap, a click or E chooses the nearest waiting or crawling turtle in reach, or in a tie the first hatched. A hood under the pointer comes before a turtle. A crawling turtle is followed, and a waiting one is rescued, even while the night is paused.

- **It's carried straight seaward,** leaving no track, and let go facing the sea, at most a meter up the beach. With no light, dune or footprint in its way, it reaches the sea, and counts like any swimmer.
- **It's a hatchling like any other,** so a lamp can lure it away, and it can be stranded and rescued again.
- **There are ten rescues a night,** and nothing else ends a turtle's wait. Unused ones don't carry over. With none left, or after sunrise, the tap changes nothing and says why.
- **A rescue gives no yolk.** The less a turtle has, the nearer to the water it's let go. One that can't pay for a single stride is put just into the water, and swims at once. That's common round a lantern, where turtles circle until they're spent.
- **The sun doesn't wait for a rescue,** so the last turtle to be stranded may miss one.

## What stays in sight

These hold in any window that's at least 360 by 640 or 640 by 360.

- **On a phone held sideways,** each night opens with the promenade, its waiting turtles and its lamps clear of the hint and the toolbar, whichever tool is in hand. A drag brings any other lamp into plain sight. That goes for any window that's under 600 pixels tall. If it's so short that the map has to be moved up, each dusk undoes any drag or zoom, and the map can be dragged a little past its top and bottom edges.
- **The morning's label of a light that's on the screen** is wholly on the screen and clear of the toolbar, however the map is dragged or zoomed. A street lamp's label keeps to its town side if that's free. Any other takes a nearby place that covers few tracks, and none if it finds the room. The report can cover a label until it's folded away.
- **A caption or tag for something that's on the screen** lies wholly on the screen. A caption slides along to fit, and a tag changes sides, so that it doesn't cover what it marks.

## Rules that the owner has settled

- **A hidden lamp may keep a flashlight off.** It still lights the paths. "Never influenced" is about the light that reaches the hatchling.
- **Footprints hide no lamp.** A hatchling in one sees as it would from the sand around it, though its eye is 2 cm below the rim.
- **A brief lure can take the blame.** A hatchling that follows a lamp for one crawl, and later wears itself out in footprints, is blamed on that lamp.
- **Lamplight is drawn fading faster than it does,** so that the beams don't blur together. Sand that's 19 m from a lamp looks dark, and yet on a moonless night that lamp lures a hatchling there. The panorama shows the true pull.
- **The arrows follow one path for its first 6.7 m,** so a nest with only teal arrows can still be lured further on.
- **Blame covers the whole night,** even across a rescue. A turtle that's stranded again is blamed on the lamp that it followed longest, before or since.
- **With the browser's text enlarged,** the morning's report can cover the scoreboard.

## The rules that it keeps

These are proved, apart from the parts that say they're only tested. The proofs don't rule out a crash or a hang. A crawl is one look around and one stride, and what's said of it holds all night: unless it's rescued, a turtle only ever changes by crawling, on that night's beach, under its lamps and the people's flashlights.

- **A hatchling is never influenced by a lamp that's hidden from it.** Adding or removing such a lamp changes nothing about its crawl. A lamp is hidden if its hood is in the way, or if the land rises above the line to its bulb anywhere along it, to the centimeter. A flashlight is a lamp whose hood faces the same way as its owner. The hood's angle is only tested, and so is that people face the way that they walk.
- **Light draws a hatchling, and tall, dark shapes turn it away.** It picks the most inviting of 24 headings, by the lamps in view and the height of the skyline. It judges the skyline at just seven distances, so it may miss a dune that's over ten meters off. More light from one direction, such as one more lamp, can only turn its choice that way, and more darkness only away. On a horizon that's otherwise even, it heads straight for a light, and puts a dark shape out of sight. How light fades with distance, and most of the shape of the sea's glow, are only tested.
- **It turns toward that heading** by 35 degrees a crawl, until it's within 50 degrees. One that's 130 degrees off or more may turn either way. The wobble that spreads a nest into a fan is only tested.
- **Each crawl spends whole units of yolk, and more uphill.** A move costs two units on the flat or downhill, more if it rises, and never less for being steeper. Yolk is never gained, even in a rescue, or overdrawn, and no hatchling goes on crawling without spending some.
- **It has to get through the footprints in its way.** Every footprint that a person leaves goes on the beach, and only the rake removes one before the next dusk. A footprint is lower than the sand around it, and a stride costs as much when it slips. Only a footprint's rim, or a rise of over 22 cm, stops a stride that's paid for. Where people leave footprints, how deep those are, and that five tries in six slip at the rim, are only tested.
- **Every hatched turtle is counted once,** as crawling, swimming or waiting for rescue. The three counts add up to the eggs that have left their nests, and a nest that's due lets out about two a second until it's empty. A crawl from the sand makes a swimmer exactly when it ends in the sea, and a turtle only waits if it can't pay for its stride or has reached the promenade. One that's swimming stays so for the rest of the night, whatever the player does.
- **A night has at most ten rescues, and nothing else ends a turtle's wait.** Each dusk has ten. A waiting turtle's rescue succeeds just when one is left and the sun isn't up. It then uses up one, and changes that turtle and no other. A refusal changes nothing.
- **A rescued turtle goes straight seaward,** to within a meter of the water's edge, and faces the sea. It leaves no track, and keeps its yolk and its memory of lamps. With three units of yolk or more it's let go on the sand, and with under two it swims at once. That it then reaches the sea on a dark, smooth beach is only tested, at every centimeter of the shore.
- **The turtle that's chosen to follow or rescue** is the nearest waiting or crawling one in reach, or in a tie the first hatched. That a tap uses that choice, and that a hood comes first, are only tested.
- **Each crawl that moves leaves one track,** from where the turtle was to where it is, marked with the lamp that lured it, if any. A turtle is lured just when lamps turn its choice of heading by more than 30 degrees. The lure is then the lamp in view that pulls hardest that way. That whole fans then point to the sea or to their lamp is only tested.
- **Each waiting turtle is blamed on the light that it followed longest,** or on no light if it followed none. The count of blame has each cause once, worst first, and adds up to the turtles that are waiting. That the morning's report shows this count is only tested.
- **The sun waits until everyone is home,** every egg has hatched and no turtle is crawling, and then it rises at once. Only someone who's at the end of their route counts as home.
- **Sand is only moved.** The dunes and the spare sand always add up to the same supply. The land's height is kept at points 40 cm apart, and is blended between them to within 2 mm. The shovel can only raise the points inside its ring, and the rake can only lower them.
- **The season counts each night once.** Only a morning of the current night is entered, with the turtles that swam and waited in it, and any other attempt changes nothing. An entry then stands until a new season. Each entry's swimming and waiting add up to its night's eggs, and a save where they don't is unreadable. That the night being entered has that many eggs is checked on every call.
- **The record** changes only when a season is finished, to that season's total if it's higher. A new season keeps it, has no entries, and begins at the very first dusk.
- **A saved season reads back the same,** and a night begins with no turtle or track. That the morning's hoods and dunes are saved, and that the next night, a second try and a reload all begin with the saved ones, are only tested.
- **A trouble holds all night.** Nothing turns a jammed hood or lights a dead lamp. A dead lamp has no brightness anywhere, and is never a lure. A lantern has no hood, and is always 30 cm above the sand where it stands. Which nights have which troubles is only tested.
- **The morning's legend leaves out no track.** It has an entry for each light that lured one, and for the tracks that no light lured. Its words and colors are only tested.
- **The places chosen for the morning's labels never overlap each other or the toolbar's place.** That the toolbar is measured rightly, that each label fits its place and is on the screen, and how near it is to its lamp and to the tracks, are only tested.

The proofs take bearings, distances, the shoreline and the bare town's heights as the code works them out. Those are only tested, and so is everything else. That includes:

- that hatchlings do reach the sea on a dark beach;
- that nests lie on the sand and come due during the night, that people do get home, and so that the sun comes up;
- that one season can earn all 24 stars, and that the same eight aims, with a ridge before each sign, earn fewer than three on each night that has a trouble;
- what happens with two tabs, a save that can't be read and a save that fails, and that a new season asks first and discards only the nights that it counted;
- what the mouse, a finger and the keys do, what a sideways phone shows, and that captions and tags stay on the screen;
- when people reach for a flashlight, how hoods turn, how much sand the tools move, what the day's wind does, the forecasts and the stars;
- all that's drawn or written on the page, such as which way a track's arrowhead points. The shaders work out lamplight for themselves, with softer edges and a quicker fade than the rules have. The tests look in the picture for each kind of thing, on a GPU that's simulated in software.

That nothing panics isn't proved. Any index or sum that the compiler can't show to be safe is checked at run time.

## Where the brief was silent

- A hatchling waits for rescue when it can't pay for its next stride, or when it has strayed well onto the promenade. The blame goes to the light that it followed for longest, or in a tie to the one that's listed first in lamps.stet. All flashlights count as one light.
- When several lamps are ahead, a hatchling is following the one that pulls hardest on its heading, which needn't be the brightest.
- Hoods, dunes and buildings block light. Plants, people and other turtles block nothing, and a nest rides up on a dune that's piled over it.
- The rake works on dunes and footprints alike, within one ring that's as wide as a dune.
- People will cross three dark meters of path before they reach for a flashlight. They need no light on the sand.
- The sun waits until every hatchling has stopped crawling and everyone is home.
- A night earns a star for getting half of its hatchlings to sea. It can then earn one for nine in ten, and one if nobody needed a flashlight.
- A jammed hood is free again the next night, and points where it was stuck unless the wind swings it. A dead lamp's hood can still be turned. A lantern lights the paths as any lamp does.
- Trying again also ends a pause or a fast forward, and doesn't ask first. The night waits while a new season asks.
- A second tab joins as soon as the first goes on or begins a new season, and its own attempt is dropped. Browsers have no lock on this storage, so if two go on within a few milliseconds, the later may be the one that counts. A save that leaves the stored season as it was goes unnoticed.
- Clearing the site's storage during play begins a new season, unless the last save failed. Then it only makes room.
- The record is part of the save, so it's lost if that can't be read. The page says so on each visit until something new is saved.
- A rescue doesn't move the map, or follow the turtle. Holding E rescues one turtle, and only the mouse's main button rescues. A tap on empty sand still stops following a hatchling.
- No two of the morning's labels overlap. The lamp that stranded more has first choice of place. The caption of a lamp that's pointed at may lie over one, until the pointer moves on.
- A finger digs or rakes after a sixth of a second, or as it lifts, so that a pinch moves no sand.

## The code

- site/src/rules has the world, whose state is all whole numbers. Start with night.stet, and then hatchling.stet and season.stet. trouble.stet places the troubles, and its tests have a play that earns every star. Claims stand beside the code that they're about, but the longer proofs about light and sight are in its proofs/ folder.
- site/src/picture has the shaders, which painter.stet puts in order. There are no images.
- The rest of site/src is the page. game.stet holds the night and saves the season, controls.stet follows the pointer, camera.stet fits the map to the window, and labels.stet places the morning's labels.
- saved/ records the layout of a saved season. Run `stet accept` after changing that.

The page uses Stet's look, icons, dialog, shortcuts, tooltips, toasts, gestures and storage, and extra/data_table for the season's summary. It leaves out extra/zoomable, which moves a finished picture and takes drags for itself, where this canvas is redrawn at each zoom and needs drags for its tools. It also leaves out widgets/floating, whose boxes lie above the whole page and stay in the window, where a caption belongs under the toolbar and leaves the screen with what it names. The morning's report is a legend of colored dots, and not a table.
