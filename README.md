# An Hour Behind the Dunes

Makes an endlessly looping wax-print cloth, as an animated SVG.

A day lasts a minute. Every hour the indigo dunes step on, and their colors slide after them, an hour late. A caravan plods behind. Twenty seconds in, the hour before dawn, every patch has left its medallion: the flowers are palms, the wheels are a house and a well, and the suns are a dome and the light in a doorway. Only the smallest camel looks back. Then the sand moves on.

## Running it

    stet build
    tmp/main --seed 7 --out cloth.svg
    tmp/main --seed 7 --repeats 2 > yardage.svg

Open the file in a browser. It's about 1 MB and has no script. A viewer that doesn't animate shows the evening's pattern.

It can also go on a web page, as an image, as a tiled background or pasted in. In a frame of any shape the whole piece is centered, as large as fits, and the page shows around it. Two things can spoil pasted cloths in Chromium, and images have neither:

- If the very same file is pasted twice and the first copy has `display: none`, the second isn't trimmed at its edges.
- Pasted pieces that are laid edge to edge can show a hairline, unless each is three to two in whole pixels.

| Option | Meaning |
|-|-|
| `-s`, `--seed N` | Which cloth to make, from 0 to 2^64 - 1. It's 1 unless given. It chooses the dyes, the wind, the dunes, the ornament, the veins and the oasis. |
| `-r`, `--repeats N` | Show the pattern N times across and N times down, from 1 to 16. More than 2 or 3 plays slowly. |
| `-o`, `--out FILE` | Save to a file instead of printing. |

It exits with 2 for a wrong command line, and with 1 if it can't save.

## What's proved

These are proved of the whole-number arithmetic that places things. Drawing from those numbers is only tested.

- A foot that's down doesn't slide along the sand, and every camel always has a fore foot and a hind foot down.
- After a day, every foot is exactly one repeat further on, in the same part of its step.
- Every row of dunes is further along at each hour, and after a day it has moved by a whole number of its own patterns.
- Given a figure's bounds, the impressions that are counted across or down are exactly those that touch the picture.

## What's only tested

- On generated seeds: the day ends on the picture that it began with, and colors are an hour behind their outlines, except around the oasis's hour. For the whole hour before dawn, the ornament's patches are exactly the oasis. As that hour begins the caravan has just passed it, and only the calf looks back.
- On the SVG of 21 seeds: planted feet are on the road's crest and shift with it, nothing fades or changes color, and the cloths all differ.
- In Chromium's pixels, for two seeds: one repeat matches each quarter of a larger piece, and the last frame matches the first.
- On the SVG of every number of repeats: all the paint is under one still cut at the piece's edges, and different cloths share no ids.
- In Chromium's screenshots of ten wide and tall frames, with the cloth as an image or pasted in: the whole piece shows as it does at three to two, and nothing is painted outside it. The page doesn't show between background tiles, even when it's zoomed, and three cloths on one page each look as they do alone.

No other browser has been tried.

Each run also checks that every animation's keyframes are in order and fill the day, and that the oasis's pieces can be shared evenly among the dunes.
