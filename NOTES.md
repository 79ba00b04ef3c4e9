# Notes

## Open questions
None.

## Rules that must always hold
1. The loop has no visible jump: the day ends on the picture that it began with.
2. Every piece is a part of its seed's one endless cloth, and is covered to its edges at every moment. The block that `--repeats` asks for is centered in it, undistorted and as large as fits, so it holds at least one whole repeat. It's at most 16 repeats across and 16 down. If it's a whole number of repeats across, it joins itself side to side, and likewise down.
3. A camel's foot that's down stays on its spot of sand, even while the sand shifts.
4. The oasis is made only of shapes that are on the cloth all day. Nothing on the cloth fades in, is uncovered, grows or changes color. Patches may overlap as they travel and in the oasis. They may in the ornament too, but at least a quarter of each can be seen there.
5. The dunes step to a new place every hour, and their colors get there an hour late.
6. Once a day, in the hour before dawn, which is five to six on every cloth, there's an oasis with palms, a well and a lit doorway. The caravan has just passed it, and only the smallest camel looks back. Its head turns smoothly, and never has less than half its usual area. A frond may cross it.
7. A seed always gives the same cloth, in every version, and another seed gives other veins and another place. The cloth is in the seed's own colors unless `--colorway` names others. Then every dye becomes that colorway's, including the bare cotton and the veins, and every shape is still the seed's own, in the same place at every moment.
8. A frame of any shape shows the whole piece, undistorted, centered and as large as fits, and nothing is painted outside its four edges. That holds as an image and when pasted into a page.
9. A still has no animation, and is the moving cloth at that moment, with nothing added, dropped or moved. Every point is within half a pixel of where a browser shows it, on a repeat 1200 wide.
10. Stills and moving pieces, of any seeds, times, sizes and colorways, can be pasted into one page. They don't overlap, and each looks and moves as it does alone. A page's transitions don't change that, nor does a CSS reset that spares SVG, nor a hidden copy of the same piece, and a cloth plays on under reduced motion. README.md gives the limits.
11. No value on the command line is silently ignored. Each option that takes a value may be given once. A second use, in either spelling and even with the same value, exits with 2, prints nothing and touches no file. Standard error names the option, unless something else is wrong too.

## Other rules
- The great dunes cross a repeat once a day, as the caravan does, so it never gains on them.
- The hour before dawn is the only one in which the broad washes come to rest on their outlines.
- The veins belong to the cloth, and don't move with the dunes.
- The calf looks back by swinging its muzzle up and over, so halfway through a turn it points at the sky.
- A size is written in digits, with a small `x` and no spaces. `mm` comes once, at the end, and there's no other unit.
- `--help` prints the help at once, so an option that's repeated after it isn't refused.
- `--out` replaces a file that's already there.
