# An Hour Behind the Dunes

Makes an endlessly looping wax-print cloth, as an animated SVG of any size, or as a still of any moment.

A day lasts a minute. Every hour the indigo dunes step on, and their colors slide after them, an hour late. A caravan plods behind. Twenty seconds in, the hour before dawn, every patch has left its medallion: the flowers are palms, the wheels are a house and a well, and the suns are a dome and the light in a doorway. Only the smallest camel looks back. Then the sand moves on.

The patches start to gather at three, and are home again by eight. All of them go into the oasis, while the broad washes of color stay on the dunes' faces. A band along the top of each repeat has a star or a sun for each hour, and a rose spot marks the present one.

## Running it

    stet build
    tmp/main --seed 7 --out cloth.svg
    tmp/main --seed 7 --repeats 2 > yardage.svg
    tmp/main --seed 7 --at oasis --size 297x210mm --out poster.svg
    tmp/main --seed 7 --colorway harmattan --out soft.svg

Open the file in a browser. It has no script, and is about 1 MB, or up to about 9 MB at 16 repeats. A viewer that doesn't animate shows the evening's pattern, unless `--at` chooses a time.

It can also go on a web page, as an image, as a tiled background or pasted in. In a frame of any shape the whole piece is centered, as large as fits, and the page shows around it. These things can spoil pasted cloths in Chromium, and images have none of them:

- A cloth uses inline styles to refuse a page's transitions, such as `* { transition-duration: 0.01ms !important }`, which is common for reduced motion. If the page's security policy forbids inline styles, such a rule can cost the cloth up to half its frames. Chromium still keeps the camels whole there, but another browser may not.
- On a page whose security policy forbids inline styles, hiding the first of two copies of the very same file leaves the second untrimmed or blank.
- Two copies of one moving file share the first one's clock, so `pauseAnimations()` on the first stops both, and on the second does nothing. To give a copy its own clock, give it its own ids, which all begin with `dunes`: paste the output of `sed s/dunes/twin/g cloth.svg`, with another word for each further copy.
- A reset such as `all: unset` leaves bare cotton, unless it spares both `svg *` and `symbol *`, as "The New CSS Reset" does. Any other rule that restyles the cloth's shapes is also the page's own business.
- Pasted pieces that are laid edge to edge can show a hairline, unless each fills its frame exactly, in whole pixels of the screen, which zooming changes.

| Option | Meaning |
|-|-|
| `-s`, `--seed N` | Which cloth to make, from 0 to 2^64 - 1. It's 1 unless given. It chooses the colorway, the wind, the dunes, the ornament, the veins and the oasis. |
| `--colorway NAME` | Print in `market`, `kola`, `lagoon`, `hibiscus` or `harmattan`, instead of the seed's own colorway. |
| `-r`, `--repeats N` | Show a block of N repeats across and N down, from 1 to 16. More than 2 or 3 plays slowly. |
| `--size WxH` | Make the piece W by H pixels, or millimeters with `mm` after it. Each is a whole number from 1 to 20000. It's 1200x800 unless given. |
| `--at TIME` | Make a still of that time on the cloth's clock: H:MM or HH:MM, from 0:00 to 23:59, or `oasis`, which means 5:30. |
| `-o`, `--out FILE` | Save to a file instead of printing. |

Each option may be given once. It exits with 2 for a wrong command line, which includes a second use of an option, and with 1 if it can't save.

### Colorways

A colorway changes every dye, including the bare cotton and the veins, and nothing else. The shapes and their motion are still the seed's.

| Name | How it looks |
|-|-|
| `market` | Classic navy, emerald and rose, on cream. |
| `kola` | Warm violet, olive and burnt orange, on tan. |
| `lagoon` | Cool sea blue, turquoise and gold, on ivory. |
| `hibiscus` | Vivid royal blue, leaf green and hot pink, on pale peach. |
| `harmattan` | Soft slate, sage and dusty rose, on sand. |

### Sizes

A repeat is three wide to two high. The block of repeats is centered in the piece, as large as fits, and the same cloth carries on around it to all four edges. So `--size 1920x1080` has one repeat of 1620 by 1080, and 150 pixels more on each side. A size that would be more than 16 repeats across or down is refused.

A piece that's a whole number of repeats across joins itself side to side, and one that's a whole number down joins itself top to bottom. Other cuts don't, so choose whole numbers for a tiled background or a fabric's repeat.

### Stills

A still has no animation in it, so it prints and shows in any viewer. It's what a browser shows of the moving piece at that time, even in mid-step. The loop opens at 21:00, and each minute of the clock takes 1/24 of a second, so `oasis` is 21.25 seconds in. Stills and moving pieces, at any times and sizes and in any colorways, can be pasted into one page.

The oasis keeps still while the road takes its step, from 5:44. So a still from then until the oasis comes apart can show the well or a corner of the house a few pixels above the road, as `--seed 1261 --at 6:00` does. `oasis` is 5:30, which is before that step.

## What's proved

The proofs are about where each part of the cloth is meant to be, and when. They hold for any seed on which the program doesn't panic. They don't cover the picture itself, so these are only tested: drawing and dyeing the parts, putting them together, the motion between keyframes, reading the command line, and what the SVG shows. So is the rule that the whole picture loops without a jump and joins at its edges.

**The camels**

- In the plan of a camel's steps, a foot that's down doesn't slide along the sand, each step lands a stride further on, and a fore foot and a hind foot are always down. A day's steps end one repeat further on, at the same point in the stride. That the legs are drawn to this plan, with their feet on the road, is only tested.
- The camels and their ropes shift exactly as the road does.
- There are five camels, and only the last in line is a calf.
- The look back starts no earlier than 5:00, is held from 5:15 until 6:21, and is over by 6:46. That it turns the calf's head, and no other, is only tested.

**The dunes and their colors**

- Every row of dunes rests for the first 1.5 seconds of each hour, and is further along at the next. In a day it moves by a whole number of its own patterns.
- On each hour, the broad washes of color on the dunes are where their sand was an hour before, give or take a fixed offset. The exception is from 5:00 until 6:00, when they stand where the sand is at 5:00. That the offset is small is only tested.
- The loose patches lag in the same way from 8:00 in the morning until 3:00 at night, while their outlines move with the sand.
- There are as many patches as the oasis has pieces. A patch only slides and turns, and it stands still from 5:00 until 6:00. That the patches then make up the oasis is only tested.
- The spot on the band of hours rests at that hour's place for the first 1.9 seconds of each hour. That the right star or sun is there is only tested.

**The options**

- A size is refused if the piece would be more than 16 repeats across or down, and otherwise accepted.
- The stretch of cloth that's chosen for a piece has the whole block in its middle, and is large enough to fill the piece. Scaling it to fit is only tested.
- No copy of a shape is left out if the box around it reaches that stretch. That the box holds the shape all day is only tested.
- Stopping a shape for a still leaves nothing moving, and keeps all its parts, in the same order and colors. The still's time is counted from 21:00, and the keyframes on either side of it are found, to within a millisecond. Where the shape is between them is only tested.
- Naming a cloth's own colorway gives the very same SVG as naming none, at any size and time. This is the one proof about the SVG's text. That the other colorways change the colors, and nothing else, is only tested.

## What's only tested

The tests have a viewer of their own, which reads the SVG back, plays it to any moment and finds what's on top. On generated seeds and moments, it shows that:

- The SVG has the shapes, inks and places that were designed.
- The day ends looking as it began, and whatever reaches the piece from another repeat is printed on it.
- A piece of any size is centered on its block, undistorted, and printed out to its edges. With a block of one or two repeats, it shows the same cloth there as a single repeat does.
- Every point of a still is within half a pixel of the moving cloth's, on a repeat 1200 wide, and no shape is added or dropped.
- The ropes are tied on at both ends, and each ring of outlines is on a medallion.
- The dunes and all their outlines step every hour, and no bare cotton opens between the rows. Each wash and each patch is an hour behind an outline of its own, except around the oasis's hour.
- At least a quarter of every patch can be seen from eight in the morning until three at night. The road shows under the camels.
- Before dawn the patches stand still, and palms, a well and a lit doorway can be seen, as can the washes and the empty outlines. The house and the well stand on the road until it steps. The caravan has just passed, and only the smallest camel is seen to look back, though a frond may hide part of its head.
- The band has stars by night and suns by day, and the spot is on the present hour.
- Changing any one bit of a seed changes every vein, and moves the palms.

The other tests show these:

- What the first hundred seeds, the largest one and every number of repeats print is pinned by checksum. On three seeds, at seven moments outside the calf's turns, every shape is where it always has been.
- Every option that takes a value is refused if it's given twice, in any two spellings, and no file is touched.
- On two seeds, at every 5 ms of its turns, the calf's head moves without a jump, and keeps its eye, its mouth and over nine tenths of its area.
- In every colorway, each dye looks like its name. `market`, `kola`, `lagoon`, `hibiscus` and `harmattan` give the colors of seeds 2, 4, 23, 7 and 8.
- On generated seeds, sizes and times, a colorway's SVG is the seed's own, byte for byte, but for its ids and each dye's color.
- On generated seeds, before the SVG is written: every shape ends the day where one began it, no foot swings backward, and for the whole hour before dawn the patches are exactly the oasis's pieces.
- On the SVG of 21 seeds: planted feet are on the road's crest and shift with it, nothing fades or changes color, and the cloths all differ.
- In Chromium's pixels, for two seeds: one repeat matches each quarter of a larger piece, and the last frame matches the first.
- On the SVG of every number of repeats, and of the largest, longest and smallest sizes: all the paint is under one fixed cut at the piece's edges, and different pieces share no ids, even if only their colorways differ.
- In Chromium's own playing of three seeds, at ten times each: every point of a still is within half a pixel.
- In Chromium's screenshots of cut pieces: four match their parts of a larger piece, and four show whole in frames of other shapes, with nothing outside them. Five stills and moving pieces of one seed, on one page, each look as they do alone.
- In Chromium's screenshots of a still and a moving piece, each in all five colorways on one page: every one has exactly the pixels that it has alone.
- In Chromium's screenshots of eleven wide and tall frames, with the cloth as an image or pasted in: the whole piece shows as it does at three to two, and nothing is painted outside it. The page doesn't show between background tiles, even when it's zoomed, and three cloths on one page each look as they do alone. So does a cloth that follows a copy of itself, hidden in any of eight ways.
- In Chromium's playing of pasted pieces, unpaused and under reduced motion: on pages with five kinds of transition, each has exactly the pixels of a copy that the page can't reach, and starts no transition. One also keeps its pixels on a page with both a transition and a reset, whether or not that forbids inline styles.
- In Chromium's screenshots of stills and moving pieces, under six resets and common stylesheets: each has exactly the pixels that it has alone.
- In Chromium, a pasted copy whose ids are renamed can be paused apart from the first.

No other browser has been tried.

## What's checked on each run

Each run checks that every animation's keyframes are in order and fill the day, and that the oasis's pieces can be shared evenly among the dunes.
