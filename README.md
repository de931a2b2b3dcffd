# The Brightest Horizon

Five turtle nests are about to erupt on a resort beach. Hatchlings crawl toward low, bright horizons and away from tall, dark shapes, and the town's lamps are brighter than the sea. Shade the lamps, but leave enough light for people to walk home: anyone who's left in the dark switches on a flashlight, and you can't shade that. At sunrise, each track takes the color of the lamp that it was heading for, or teal if no lamp misled it.

Each day the wind swings a few hoods round and wears down your dunes, and the moon moves on a phase. The less moon there is, the less the sea can compete.

- **Turn a hood** by dragging from its lamp, or by tapping it. Arrows forecast where each nest will go, and crosses mark where a path is too dark.
- **Raise dunes** to hide the neon signs, which have no hoods. There's only so much sand.
- **Rake** away deep footprints, or a dune whose sand you need.
- **Look** through a hatchling's eyes. Point at the sand to see the panorama from there, or tap a hatchling to follow it. Scroll or pinch to get closer.
- **Pause** to think, or fast forward. `?` lists the keys.

It's written in Stet, and needs a browser that has WebGPU.

    stet run      # serves it at http://127.0.0.1:8080
    stet test     # takes some minutes, since the page's tests draw in software
    stet prove

## The rules that it keeps

These are proved, for every call that returns.

- **A hatchling is never influenced by a lamp that's hidden from it.** Adding or removing such a lamp changes nothing about its crawl. A lamp is hidden if its hood is in the way, or if the land rises above the line to its bulb at any of the points, about 40 cm apart, where that line is tested. The hood's angle, those points' places and the land's height there are only tested.
- **It picks the most inviting of 24 headings** in its panorama. That light invites and darkness repels is only tested, and so is the wobbly way in which it then steers.
- **Each crawl spends whole units of yolk, and more uphill.** A move costs two units on the flat or downhill, more if it rises, and never less for being steeper. Yolk is never gained or overdrawn, and no hatchling goes on crawling without spending some.
- **Every hatched turtle is counted once,** as crawling, swimming or waiting for rescue. The three counts add up to the eggs that have left their nests. A crawl from the sand makes a swimmer exactly when it ends in the sea, a turtle that's swimming or waiting stays so for the rest of the night, and none is still crawling at sunrise.
- **Sand is only moved.** The dunes and the spare sand always add up to the same supply.

Everything else is only tested. That includes:

- that hatchlings do reach the sea on a dark beach, and struggle in footprints;
- that the sun comes up, and that the right lamp gets the blame;
- that the first night can be won outright, and the moonless one with nine hatchlings in ten;
- people, their flashlights, the forecasts and the stars;
- all that's drawn or written on the page. The shaders work out lamplight for themselves, with softer edges and a quicker fade than the rules have. The tests look in the picture for each kind of thing, on a GPU that's simulated in software.

## Where the brief was silent

- A hatchling waits for rescue when it can't pay for its next stride, or when it has strayed well onto the promenade. The blame goes to the light that it followed for longest.
- Hoods, dunes and buildings block light. Plants, people and other turtles block nothing, and a nest rides up on a dune that's piled over it.
- People will cross three dark meters of path before they reach for a flashlight. They need no light on the sand.
- The sun waits until every hatchling has stopped crawling and everyone is home. The next dusk follows in 40 seconds.
- A night earns a star for getting half of its hatchlings to sea. It can then earn one for nine in ten, and one if nobody needed a flashlight.
- Nothing is saved, so a reload starts again from the same first night.

## The code

- site/src/rules has the world, whose state is all whole numbers. Start with night.stet, and then hatchling.stet.
- site/src/picture has the shaders, which painter.stet puts in order. There are no images.
- The rest of site/src is the page. game.stet holds the night, and controls.stet follows the pointer.

The page uses Stet's look, icons, dialog, shortcuts, tooltips, toasts and gestures. It leaves out two parts that might seem to fit. extra/zoomable moves a finished picture and takes drags for itself, where this canvas is redrawn at each zoom and needs drags for its tools. extra/data_table is for rows to sort and filter, and the morning's report is only a legend of a few colored dots.
