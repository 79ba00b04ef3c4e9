# Notes

## Open questions
- The spec has the oasis's shapes "visible all day". Does that allow one patch to cover another while they travel, or in the oasis itself, where the doorway is built of overlapping pieces? We take it that it does.

## Rules that must always hold
1. The loop has no visible jump: the day ends on the picture that it began with.
2. The pattern joins at every edge, at every moment.
3. A camel's foot that's down stays on its spot of sand, even while the sand shifts.
4. The oasis is made only of shapes that are on the cloth all day. Nothing on the cloth fades in, is uncovered, grows or changes color. Patches may overlap in the ornament, but at least a quarter of each can be seen there.
5. The dunes step to a new place every hour, and their colors get there an hour late.
6. Once a day, in the hour before dawn, which is five to six on every cloth, there's an oasis with palms, a well and a lit doorway. The caravan has just passed it, and only the smallest camel looks back.
7. A seed always gives the same cloth, in every version, and another seed gives other veins and another place.
8. A frame of any shape shows the whole piece, undistorted, centered and as large as fits, and nothing is painted outside its four edges. That holds as an image and when pasted into a page.

## Other rules
- The loop opens at nine in the evening. The patches start to gather at three, and are home again by eight.
- Every loose patch goes into the oasis. The broad washes on the dunes' faces stay, and that hour is the only one in which they come to rest on their outlines.
- The band along the top has a star or a sun for each hour, and a rose spot marks the present one.
- The great dunes cross the cloth once a day, as the caravan does, so it never gains on them.
- On a few seeds a frond hangs over the calf's muzzle as it turns to look, and it soon walks clear.
- The veins belong to the cloth, and don't move with the dunes.
- Different cloths can be pasted into one page, and each keeps its own pattern.
- `--out` replaces a file that's already there.
