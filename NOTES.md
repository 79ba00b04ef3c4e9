# Notes

## Open questions
- The spec has the oasis's shapes "visible all day". Does that allow one patch to cover another while they travel, or in the oasis itself, where the doorway is built of overlapping pieces? We take it that it does. In the oasis, 9 patches of seed 1 and 15 of seed 7 can't be picked out at all, such as the bricks behind the door. The alternative is an oasis with no overlaps, which changes every cloth.
- May a frond hang over the calf's head as it looks back? It does on about 3 seeds in 100. On about 6 in a million, such as 150280, it hides just over half of the head for an instant. We leave it, since moving the palm or the calf would change those cloths (rule 7).
- Pasted pieces that are laid edge to edge show a hairline where an edge falls inside a pixel. Should they overlap? Trimming half a pixel further out closes it, but paints outside the edges (rule 8), so we don't. A tiled background has no hairline.

## Rules that must always hold
1. The loop has no visible jump: the day ends on the picture that it began with.
2. The pattern joins at every edge, at every moment.
3. A camel's foot that's down stays on its spot of sand, even while the sand shifts.
4. The oasis is made only of shapes that are on the cloth all day. Nothing on the cloth fades in, is uncovered, grows or changes color. Patches may overlap in the ornament, but at least a quarter of each can be seen there.
5. The dunes step to a new place every hour, and their colors get there an hour late.
6. Once a day, in the hour before dawn, which is five to six on every cloth, there's an oasis with palms, a well and a lit doorway. The caravan has just passed it, and only the smallest camel looks back.
7. A seed always gives the same cloth, in every version, and another seed gives other veins and another place.
8. A frame of any shape shows the whole piece, undistorted, centered and as large as fits, and nothing is painted outside its four edges. That holds as an image and when pasted into a page.

## Other rules
- The loop opens at nine in the evening. The patches start to gather at three, and are home again by eight.
- Every loose patch goes into the oasis. The broad washes on the dunes' faces stay, and that hour is the only one in which they come to rest on their outlines.
- The band along the top has a star or a sun for each hour, and a rose spot marks the present one.
- The great dunes cross the cloth once a day, as the caravan does, so it never gains on them.
- The oasis keeps still while the sand takes its step just before six, which can leave it a little above the road until it comes apart.
- The veins belong to the cloth, and don't move with the dunes.
- Different cloths can be pasted into one page, and each keeps its own pattern. So can copies of one cloth, and hiding one doesn't affect the others, unless the page forbids inline styles.
- `--out` replaces a file that's already there.
