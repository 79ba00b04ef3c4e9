# An Hour Behind the Dunes

Makes an endlessly looping wax-print cloth, as an animated SVG of any size, or as a still of any moment.

A day lasts a minute. Every hour the indigo dunes step on, and their colors slide after them, an hour late. A caravan plods behind. Twenty seconds in, the hour before dawn, every patch has left its medallion: the flowers are palms, the wheels are a house and a well, and the suns are a dome and the light in a doorway. Only the smallest camel looks back. Then the sand moves on.

## Running it

    stet build
    tmp/main --seed 7 --out cloth.svg
    tmp/main --seed 7 --repeats 2 > yardage.svg
    tmp/main --seed 7 --at oasis --size 297x210mm --out poster.svg
    tmp/main --seed 7 --colorway harmattan --out soft.svg

Open the file in a browser. It has no script, and is about 1 MB, or up to about 9 MB at 16 repeats. A viewer that doesn't animate shows the evening's pattern, unless `--at` chooses a time.

It can also go on a web page, as an image, as a tiled background or pasted in. In a frame of any shape the whole piece is centered, as large as fits, and the page shows around it. Two things can spoil pasted cloths in Chromium, and images have neither:

- On a page whose security policy forbids inline styles, hiding the first of two copies of the very same file leaves the second untrimmed or blank.
- Pasted pieces that are laid edge to edge can show a hairline, unless each fills its frame exactly, in whole pixels of the screen, which zooming changes.

| Option | Meaning |
|-|-|
| `-s`, `--seed N` | Which cloth to make, from 0 to 2^64 - 1. It's 1 unless given. It chooses the colorway, the wind, the dunes, the ornament, the veins and the oasis. |
| `--colorway NAME` | Print in `market`, `kola`, `lagoon`, `hibiscus` or `harmattan`, instead of the seed's own colorway. |
| `-r`, `--repeats N` | Show a block of N repeats across and N down, from 1 to 16. More than 2 or 3 plays slowly. |
| `--size WxH` | Make the piece W by H pixels, or millimeters with `mm` after it. Each is a whole number from 1 to 20000. It's 1200x800 unless given. |
| `--at TIME` | Make a still of that time on the cloth's clock: H:MM or HH:MM, from 0:00 to 23:59, or `oasis`, which means 5:30. |
| `-o`, `--out FILE` | Save to a file instead of printing. |

It exits with 2 for a wrong command line, and with 1 if it can't save.

### Colorways

A colorway changes every dye, including the bare cotton and the veins, and nothing else. The shapes and their motion are still the seed's.

| Name | How it looks |
|-|-|
| `market` | Classic navy, emerald and rose, on cream. |
| `kola` | Warm violet, olive and burnt orange, on tan. |
| `lagoon` | Cool sea blue, turquoise and gold, on ivory. |
| `hibiscus` | Vivid royal blue, leaf green and hot pink, on pale peach. |
| `harmattan` | Soft slate, sage and dusty rose, on sand. |

### Sizes

A repeat is three wide to two high. The block of repeats is centered in the piece, as large as fits, and the same cloth carries on around it to all four edges. So `--size 1920x1080` has one repeat of 1620 by 1080, and 150 pixels more on each side. A size that would be more than 16 repeats across or down is refused.

A piece that's a whole number of repeats across joins itself side to side, and one that's a whole number down joins itself top to bottom. Other cuts don't, so choose whole numbers for a tiled background or a fabric's repeat.

### Stills

A still has no animation in it, so it prints and shows in any viewer. It's what a browser shows of the moving piece at that time, even in mid-step. The loop opens at 21:00, and each minute of the clock takes 1/24 of a second, so `oasis` is 21.25 seconds in. Stills and moving pieces, at any times and sizes and in any colorways, can be pasted into one page.

## What's proved

The proofs are about the numbers and keyframes that place things, for any seed on which the program doesn't panic. They stop there, but for the last one below. The shapes, the dyes, the order of printing, the motion between keyframes and what the SVG shows are only tested.

- A foot that's down doesn't slide along the sand, one that lifts lands a stride further on, and every camel always has a fore foot and a hind foot down. The caravan has as many figures as camels and ropes, and each is given the very track that shifts the road.
- After a day, every foot is exactly one repeat further on, in the same part of its step.
- Every row of dunes rests for the first 1.5 seconds of each hour, and is further along at the next. After a day it has moved by a whole number of its own patterns, and each of its layers repeats at that pattern's width.
- On each hour, a row's washes are where its sand was an hour before, but for one fixed offset. The exception is from five until six, when they stand where the sand is at five. That the offset is small is only tested.
- The patches lag in the same way from eight in the morning until three at night, and their outlines are given the sand's track. Of a row's four layers, just the second is given the washes' track. What's drawn on each layer is only tested.
- There are as many patches as the oasis has pieces. Each is one rigid swatch that only slides and turns, and it stands still at its given place from five until six. That those places and angles make up the oasis is only tested.
- There are five camels, and only the last in line is a calf. A glance starts no earlier than five, is complete from 0.6 seconds later until 6:21, and is over by 6:46. That it turns the calf's head, and no other, is only tested.
- The band's spot rests on the present hour's seat for the first 1.9 seconds of each hour. That the hour's star or sun is at that seat is only tested.
- A size is accepted for a number of repeats if the piece would be at most 16 repeats across and down, and otherwise refused. Reading it from the command line is only tested.
- The stretch of cloth that's chosen for a piece holds the whole block in its middle, and is at least as wide and as high as the piece. Scaling and placing it in the SVG is only tested.
- Given a figure's bounds, every impression that touches that stretch is listed for printing. Finding the bounds is only tested.
- A figure that's frozen for a still has nothing that moves, and has the moving figure's parts, in the same order and paints. A time is counted from 21:00, and the two keyframes that are found for a minute are the ones around it, to within a millisecond. Blending them, and so where each shape is, is only tested.
- Writing a cloth in its own colorway gives the very same SVG as naming none, at any size and time. Reading the name from the command line, and what the other colorways do, are only tested.

## What's only tested

The tests have a viewer of their own, which reads the SVG back, plays it to any moment and finds what's on top. On generated seeds and moments, it shows that:

- The SVG has the shapes, inks and places that were designed.
- The day ends looking as it began, and whatever reaches the piece from another repeat is printed on it.
- A piece of any size is centered on its block, undistorted, and printed out to its edges. With a block of one or two repeats, it shows the same cloth there as a single repeat does.
- Every point of a still is within half a pixel of the moving cloth's, on a repeat 1200 wide, and no shape is added or dropped.
- The ropes are tied on at both ends, and each ring of outlines is on a medallion.
- The dunes and all their outlines step every hour, and no bare cotton opens between the rows. Each wash and each patch is an hour behind an outline of its own, except around the oasis's hour.
- At least a quarter of every patch can be seen from eight in the morning until three at night. The road shows under the camels.
- Before dawn the patches stand still, and palms, a well and a lit doorway can be seen, as can the washes and the empty outlines. The house and the well stand on the road until it steps. The caravan has just passed, and only the smallest camel is seen to look back, though a frond may hide part of its head.
- The band has stars by night and suns by day, and the spot is on the present hour.
- Changing any one bit of a seed changes every vein, and moves the palms.

The other tests show these:

- The first hundred seeds, the largest one and every number of repeats still print what they did when the calf's turn was mended, by checksum. On three seeds, at seven moments outside its turns, every shape is where it was before that.
- On two seeds, at every 5 ms of its turns, the calf's head moves without a jump, and keeps its eye, its mouth and over nine tenths of its area.
- In every colorway, each dye looks like its name. `market`, `kola`, `lagoon`, `hibiscus` and `harmattan` give the colors of seeds 2, 4, 23, 7 and 8.
- On generated seeds, sizes and times, a colorway's SVG is the seed's own, byte for byte, but for its ids and each dye's color.
- On generated seeds, before the SVG is written: every shape ends the day where one began it, no foot swings backward, and for the whole hour before dawn the patches are exactly the oasis's pieces.
- On the SVG of 21 seeds: planted feet are on the road's crest and shift with it, nothing fades or changes color, and the cloths all differ.
- In Chromium's pixels, for two seeds: one repeat matches each quarter of a larger piece, and the last frame matches the first.
- On the SVG of every number of repeats, and of the largest, longest and smallest sizes: all the paint is under one fixed cut at the piece's edges, and different pieces share no ids, even if only their colorways differ.
- In Chromium's own playing of three seeds, at ten times each: every point of a still is within half a pixel.
- In Chromium's screenshots of cut pieces: four match their parts of a larger piece, and four show whole in frames of other shapes, with nothing outside them. Five stills and moving pieces of one seed, on one page, each look as they do alone.
- In Chromium's screenshots of a still and a moving piece, each in all five colorways on one page: every one has exactly the pixels that it has alone.
- In Chromium's screenshots of eleven wide and tall frames, with the cloth as an image or pasted in: the whole piece shows as it does at three to two, and nothing is painted outside it. The page doesn't show between background tiles, even when it's zoomed, and three cloths on one page each look as they do alone. So does a cloth that follows a copy of itself, hidden in any of eight ways.

No other browser has been tried.

## What's checked on each run

Each run checks that every animation's keyframes are in order and fill the day, and that the oasis's pieces can be shared evenly among the dunes.
