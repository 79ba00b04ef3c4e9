# Notes

## Open questions
None.

## Rules that must always hold
1. The loop has no visible jump: the day ends on the picture that it began with.
2. Every piece is a cut from its seed's one endless cloth. It's covered to its edges at every moment, and holds at least one whole repeat. If it's a whole number of repeats across, it joins itself side to side, and likewise down.
3. A camel's foot that's down stays on its spot of sand, even while the sand shifts.
4. The oasis is made only of shapes that are on the cloth all day. Nothing on the cloth fades in, is uncovered, grows or changes color. Patches may overlap as they travel and in the oasis. They may in the ornament too, but at least a quarter of each can be seen there.
5. The dunes step to a new place every hour, and their colors get there an hour late.
6. Once a day, in the hour before dawn, which is five to six on every cloth, there's an oasis with palms, a well and a lit doorway. The caravan has just passed it, and only the smallest camel looks back. Its head turns smoothly, and never has less than half its usual area. A frond may cross it.
7. A seed always gives the same cloth, in every version, in its own colors unless `--colorway` names others, and another seed gives other veins and another place. The owner has allowed one change: how the calf turns, from 5:00 to 5:15 and from 6:21 to 6:46.
8. A frame of any shape shows the whole piece, undistorted, centered and as large as fits, and nothing is painted outside its four edges. That holds as an image and when pasted into a page, so pasted pieces don't overlap.
9. The block that `--repeats` asks for is centered in the piece, undistorted and as large as fits. A piece is at most 16 repeats across and 16 down.
10. A still has no animation, and is the moving cloth at that moment, with nothing added, dropped or moved. Every point is within half a pixel of where a browser shows it, on a repeat 1200 wide.
11. Stills and moving pieces, of any seeds, times, sizes and colorways, can be pasted into one page, and each looks and moves as it does alone. A page's transitions don't change that, nor does a CSS reset that spares SVG, and a cloth plays on under reduced motion. README.md gives the limits.
12. A colorway changes only the colors. Every dye becomes the named colorway's, including the bare cotton and the veins. Every shape is the seed's own, and is in the same place at every moment.
13. No value on the command line is silently ignored. Each option that takes a value may be given once. A second use, in either spelling and even with the same value, exits with 2, prints nothing and touches no file. Standard error names the option, unless something else is wrong too.

## Other rules
- The patches start to gather at three, and are home again by eight.
- Every loose patch goes into the oasis. The broad washes on the dunes' faces stay, and that hour is the only one in which they come to rest on their outlines.
- The band along the top of a repeat has a star or a sun for each hour, and a rose spot marks the present one.
- The great dunes cross a repeat once a day, as the caravan does, so it never gains on them.
- The oasis keeps still while the sand takes its step just before six, which can leave it a little above the road until it comes apart.
- The veins belong to the cloth, and don't move with the dunes.
- The calf looks back by swinging its muzzle up and over, so halfway through a turn it points at the sky.
- Copies of one piece can be pasted into one page, and hiding one doesn't affect the others, unless the page forbids inline styles. They share the first one's clock.
- A size is written in digits, with a small `x` and no spaces. `mm` comes once, at the end, and there's no other unit.
- Naming a seed's own colorway gives the very same file as leaving the option out.
- `--help` prints the help at once, so an option that's repeated after it isn't refused.
- `--out` replaces a file that's already there.
