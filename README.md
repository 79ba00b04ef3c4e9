# An Hour Behind the Dunes

This command makes a wax-print cloth that loops endlessly, as an animated SVG of any size or as a still of any moment. You can play it on a screen, put it on a web page, or print it as a poster or on fabric.

A day lasts a minute. Every hour the indigo dunes step on, and their colors slide after them, an hour late. A caravan plods behind. Twenty seconds in, the hour before dawn, every patch has left its medallion: the flowers are palms, the wheels are a house and a well, and the suns are a dome and the light in a doorway. Only the smallest camel looks back. Then the sand moves on.

The patches start to gather at three, and are home again by eight. All of them go into the oasis, while the broad washes of color stay on the dunes' faces. A band along the top of each repeat has a star or a sun for each hour, and a rose spot marks the present one.

## Making a cloth

You need the Stet toolchain. From this folder, build the program and make a cloth:

    stet build
    tmp/main --seed 7 --out cloth.svg

Open cloth.svg in a browser, and wait twenty seconds for the oasis. Each seed gives a different cloth, and always the same one. The next three commands make a larger stretch of that cloth, an A4 poster of its oasis, and a copy in softer colors:

    tmp/main --seed 7 --repeats 2 > yardage.svg
    tmp/main --seed 7 --at oasis --size 297x210mm --out poster.svg
    tmp/main --seed 7 --colorway harmattan --out soft.svg

The cloth is endless, and is made of one rectangle of pattern, the *repeat*, laid edge to edge. Each file is a *piece* of it. A file has no script, and is about 1 MB, or up to about 9 MB at 16 repeats. A viewer that doesn't animate shows the evening's pattern, unless `--at` chooses a time.

## Options

| Option | Meaning |
|-|-|
| `-s`, `--seed N` | Which cloth to make, from 0 to 2^64 - 1. It's 1 unless given. It chooses the colorway, the wind, the dunes, the ornament, the veins and the oasis. |
| `--colorway NAME` | Print in `market`, `kola`, `lagoon`, `hibiscus` or `harmattan`, instead of the seed's own colorway. |
| `-r`, `--repeats N` | Show a block of N repeats across and N down, from 1 to 16. More than 2 or 3 plays slowly. |
| `--size WxH` | Make the piece W by H pixels, or millimeters with `mm` after it. Each is a whole number from 1 to 20000. It's 1200x800 unless given. |
| `--at TIME` | Make a still of that time on the cloth's clock: H:MM or HH:MM, from 0:00 to 23:59, or `oasis`, which means 5:30. |
| `-o`, `--out FILE` | Save to a file instead of printing. |

Each option may be given once. The program exits with 2 for a wrong command line, which includes a second use of an option, and with 1 if it can't save.

### Colorways

A colorway changes every dye, including the bare cotton and the veins, and nothing else. The shapes and their motion are still the seed's.

| Name | How it looks |
|-|-|
| `market` | Classic navy, emerald and rose, on cream. |
| `kola` | Warm violet, olive and burnt orange, on tan. |
| `lagoon` | Cool sea blue, turquoise and gold, on ivory. |
| `hibiscus` | Vivid royal blue, leaf green and hot pink, on pale peach. |
| `harmattan` | Soft slate, sage and dusty rose, on sand. |

### Sizes

A repeat is three wide to two high. The block of repeats is centered in the piece, as large as fits, and the same cloth carries on around it to all four edges. So `--size 1920x1080` has one repeat of 1620 by 1080, and 150 pixels more on each side. A size that would be more than 16 repeats across or down is refused.

A piece that's a whole number of repeats across joins itself side to side, and one that's a whole number down joins itself top to bottom. Other pieces don't, so choose whole numbers for a tiled background or a fabric's repeat.

### Stills

A still has no animation in it, so it prints and shows in any viewer. It's what a browser shows of the moving piece at that time, even in mid-step. The loop opens at 21:00, and each minute of the clock takes 1/24 of a second, so `oasis` is 21.25 seconds in.

The oasis keeps still while the road takes its step, from 5:44. So a still from then until the oasis comes apart can show the well or a corner of the house a few pixels above the road, as `--seed 1261 --at 6:00` does. `oasis` is 5:30, which is before that step.

## Putting it on a web page

A piece can go on a page as an image, as a tiled background or pasted in. In a frame of any shape the whole piece is centered, as large as fits, and the page shows around it. Stills and moving pieces, at any times and sizes and in any colorways, can be pasted into one page.

These five things can spoil pasted cloths in Chromium, and images have none of them:

- A cloth uses inline styles to refuse a page's transitions, such as `* { transition-duration: 0.01ms !important }`, which is common for reduced motion. If the page's security policy forbids inline styles, such a rule can cost the cloth up to half its frames. Chromium still keeps the camels whole there, but another browser may not.
- On a page whose security policy forbids inline styles, hiding the first of two copies of the very same file leaves the second untrimmed or blank.
- Two copies of one moving file share the first one's clock, so `pauseAnimations()` on the first stops both, and on the second does nothing. To give a copy its own clock, give it its own ids, which all begin with `dunes`: paste the output of `sed s/dunes/twin/g cloth.svg`, with another word for each further copy.
- A reset such as `all: unset` leaves bare cotton, unless it spares both `svg *` and `symbol *`, as "The New CSS Reset" does. Any other rule that restyles the cloth's shapes is also the page's own business.
- Pasted pieces that are laid edge to edge can show a hairline, unless each fills its frame exactly, in whole pixels of the screen, which zooming changes.

## What's proved, and what's only tested

`stet prove --thorough` checks the proofs, and `stet test --thorough --scripts` runs the tests.

The proofs are about where each part of the cloth is meant to be, and when. They hold for any seed on which the program doesn't panic. They don't cover the picture itself, so drawing and dyeing the parts, putting them together, the motion between keyframes and what the SVG shows are only tested.

The tests read the SVG back with a viewer of their own, on generated seeds and moments. Scripts also show a small sample of pieces in Chromium, and are skipped if it isn't installed. No other browser has been tried.

**The loop has no jump, and the repeats join.** It's proved that a day moves each row of dunes by a whole number of its own patterns, and the camels' steps by one repeat, to the same point in the stride. That the whole picture loops and joins at its edges is only tested.

**The camels' feet stay planted.** In the plan of a camel's steps, it's proved that a foot that's down doesn't slide, that each step lands a stride further on, and that a fore foot and a hind foot are always down. The camels and their ropes are proved to shift exactly as the road does. That the legs are drawn to this plan, with their feet on the road, and that the ropes are tied on, is only tested.

**The dunes step every hour, and their colors are an hour late.** It's proved that every row rests for the first 1.5 seconds of each hour, and is further along at the next. It's also proved that on each hour a wash is where its sand was an hour before, give or take a fixed offset, except that from 5:00 until 6:00 it stands where the sand is at 5:00. The patches are proved to lag in that way from 8:00 in the morning until 3:00 at night, while their outlines move with the sand. That the offset is small, and that no bare cotton opens between the rows, is only tested.

**The oasis is made of patches that are there all day.** It's proved that there are as many patches as the oasis needs, and that each only slides and turns, and stands still from 5:00 until 6:00. That they then make palms, a well and a lit doorway is only tested. So are the rules that nothing fades in, and that a quarter of every patch can be seen in the ornament.

**Only the smallest camel looks back.** It's proved that there are five camels, and that only the last is a calf. The look back is proved to start no earlier than 5:00, to be held from 5:15 until 6:21, and to be over by 6:46. That it smoothly turns the calf's head and no other, just past the oasis, is only tested. A frond may hide part of that head.

**The band tells the time.** It's proved that the spot rests at each hour's place for the first 1.9 seconds of that hour. That the right star or sun is there is only tested.

**A piece of any size is centered and covered.** It's proved that a size is refused if the piece would be more than 16 repeats across or down, and otherwise accepted. The stretch of cloth that's chosen is proved to have the whole block in its middle, and to be large enough. It's also proved that no copy of a shape is left out if the box around it reaches that stretch. That the box holds the shape all day, and the scaling and trimming, are only tested.

**A still is the moving cloth at that moment.** It's proved that stopping a shape leaves nothing moving, and keeps all its parts, in the same order and colors. It's also proved that the time is counted from 21:00, and that the keyframes on either side of it are found, to within a millisecond. That every point is within half a pixel of the moving cloth's, on a repeat 1200 wide, is only tested.

**A colorway changes only the colors.** It's proved that naming a cloth's own colorway gives the very same SVG as naming none, at any size and time. This is the one proof about the SVG's text. What the other colorways do is only tested.

**A seed always gives the same cloth, and another seed gives another.** This is only tested. Checksums pin the first hundred seeds, the largest one, every number of repeats and four stills.

**A piece looks on a page as it does alone.** This is only tested, in frames of other shapes, as tiles, beside other pieces and hidden copies, and under common resets and transitions.

**A wrong command line is refused, and touches no file.** This is only tested, as is reading the options and saving.

Two more things are checked on every run. Each animation's keyframes have to be in order and fill the day, and the oasis's patches have to share out evenly among the dunes.
