# Reviews

## 2027-01-07, at 708c8ea (after `--colorway`)

**No bug was found.**

### What was tried
- **The command line:** the 20 given cases, and about 80 odd or borderline values and spellings of the options. Seeds 0 to 11,999 ran without a panic.
- **Saving:** through a link, a dangling link and a looping one, to a pipe, to a full output, and from eight runs at once. A save that's cut short exits with 1 and keeps the old file.
- **Colorways:** all five, on 100 random seeds, sizes and times. Only the ten dyes and the ids change, the dyes are those of the ticket's seeds, and no ids are shared.
- **Stills:** all 1,440 minutes of the largest seed, against Chromium's playing. The worst point is 0.19 pixels off. Seed 7's loop has no jump at 60 or 6,000 seconds.
- **Sizes:** 24 cuts match their parts of a larger piece. `20000x20000mm`, `20000x834` and 16 repeats all show whole.
- **Pages:** a playing cloth keeps playing after a copy that's hidden in eight ways, or removed. Pieces stay whole and trimmed when padded, zoomed, turned or put inside another SVG.
- **Other viewers:** the A4 poster prints from Chromium on one page. librsvg 2.54 draws stills and moving pieces, trimmed, up to 16 repeats. Firefox, Safari and drawing programs weren't at hand.
- **The oasis:** on 10,000 seeds, no palm covers the lit doorway. A frond can cover about 60% of the bucket, as on seed 1301, and the well is still plain to see.

### For the owner to decide
None of these breaks a rule in SPEC.md, README.md or NOTES.md. The first, second and last are gaps that README.md or NOTES.md already names.

1. **A copy can go blank on a strict page.** Paste `--seed 7 --at oasis --size 300x200` twice into a page that forbids inline styles. If a stylesheet gives the first `visibility: hidden`, the second is blank. With `display: none`, it spills past its edges in a wide frame.
2. **A still can keep the oasis in the air.** The road steps from 5:44 to 6:00, and the oasis doesn't. With `--seed 1261 --at 6:00`, the whole well is 4 to 5 pixels above the road, and a corner of the house 6, on a repeat 1200 wide. At 6:00, a corner of the house is over a pixel up on about 15 seeds in 100, and 7 pixels at worst of 2,000 seeds. `--at oasis` comes before the step.
3. **Two pasted copies of one moving file share the first one's clock.** If a page calls `pauseAnimations()` on the first, both stop. Calling it on the second does nothing. That would matter to a page with a pause button for each, and README.md doesn't warn of it.
4. **A wrong value is ignored if its option comes again.** `--at 24:00 --at 5:30`, `--size 0x0 --size 30x20` and `--seed bad --seed 1` exit with 0. Only `--colorway` checks every value.
5. **The hairline between pasted pieces** shows at a width of 300.5 pixels. The owner has already accepted it.
