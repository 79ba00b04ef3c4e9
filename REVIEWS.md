# Reviews

## 2027-01-07, at 708c8ea (after `--colorway`)

**No bug was found.**

### What was tried
- **The command line:** the 20 given cases, and about 80 odd or borderline values and spellings of the options. Seeds 0 to 11,999 ran without a panic.
- **Saving:** through a link, a dangling link and a looping one, to a pipe, to a full output, and from eight runs at once. A save that's cut short exits with 1 and keeps the old file.
- **Colorways:** all five, on 100 random seeds, sizes and times. Only the ten dyes and the ids change, the dyes are those of the ticket's seeds, and no ids are shared.
- **Stills:** all 1,440 minutes of the largest seed, against Chromium's playing. The worst point is 0.19 pixels off. Seed 7's loop has no jump at 60 or 6,000 seconds.
- **Sizes:** 24 cuts match their parts of a larger piece. `20000x20000mm`, `20000x834` and 16 repeats all show whole.
- **Pages:** a playing cloth keeps playing after a copy that's hidden in eight ways, or removed. Pieces stay whole and trimmed when padded, zoomed, turned or put inside another SVG.
- **Other viewers:** the A4 poster prints from Chromium on one page. librsvg 2.54 draws stills and moving pieces, trimmed, up to 16 repeats. Firefox, Safari and drawing programs weren't at hand.
- **The oasis:** on 10,000 seeds, no palm covers the lit doorway. A frond can cover about 60% of the bucket, as on seed 1301, and the well is still plain to see.

### For the owner to decide
None of these breaks a rule in SPEC.md, README.md or NOTES.md. The first, second and last are gaps that README.md or NOTES.md already names.

1. **A copy can go blank on a strict page.** Paste `--seed 7 --at oasis --size 300x200` twice into a page that forbids inline styles. If a stylesheet gives the first `visibility: hidden`, the second is blank. With `display: none`, it spills past its edges in a wide frame.
2. **A still can keep the oasis in the air.** The road steps from 5:44 to 6:00, and the oasis doesn't. With `--seed 1261 --at 6:00`, the whole well is 4 to 5 pixels above the road, and a corner of the house 6, on a repeat 1200 wide. At 6:00, a corner of the house is over a pixel up on about 15 seeds in 100, and 7 pixels at worst of 2,000 seeds. `--at oasis` comes before the step.
3. **Two pasted copies of one moving file share the first one's clock.** If a page calls `pauseAnimations()` on the first, both stop. Calling it on the second does nothing. That would matter to a page with a pause button for each, and README.md doesn't warn of it.
4. **A wrong value is ignored if its option comes again.** `--at 24:00 --at 5:30`, `--size 0x0 --size 30x20` and `--seed bad --seed 1` exit with 0. Only `--colorway` checks every value.
5. **The hairline between pasted pieces** shows at a width of 300.5 pixels. The owner has already accepted it.

## 2027-01-07, at c0d4e8b (a second look, where the first didn't)

**Two bugs were found.** Both spoil a cloth that's pasted into a page with a common CSS reset, in Chromium 156. Neither touches a cloth that's used as an image.

### Bugs, worst first

1. **The camels walk off their legs, for a visitor who has asked for reduced motion.**
   - **Input:** paste the output of `--seed 1` into a page after the line below, which is part of the usual reduced-motion reset. Open it with reduced motion on, as by emulating `prefers-reduced-motion: reduce`, and let it play for 20 seconds.

         <style>@media (prefers-reduced-motion: reduce) { * { transition-duration: 0.01ms !important } }</style>

   - **Right answer:** whole camels, as when the file plays alone. Rule 11 in NOTES.md says that a pasted piece looks as it does alone, and README.md names only two things that can spoil one. This is neither, and the page doesn't ask for any shape to change.
   - **What it did:** the legs and ropes fall behind while the bodies go on. At the oasis, the leading camels float with no legs, and loose legs stand behind the line. After 28 seconds they're about 250 to 380 pixels behind, on a repeat 1200 wide. It happened in all five runs, at 1200x800 and 600x400, though the distance varies.
   - **To see it:** let it play, and don't pause it. The camels are whole with reduced motion off, without the style, or in an `<img>` on the same page.

2. **The cloth is bare cotton on a page whose reset uses `all: unset`.**
   - **Input:** paste the output of `--seed 7 --size 300x200 --at oasis` into a page after the line below. It's the main rule of "The New CSS Reset", and is written to leave SVG alone.

         <style>*:where(:not(html, iframe, canvas, img, svg, video, audio):not(svg *, symbol *)) { all: unset; display: revert }</style>

   - **Right answer:** the oasis, by the same rule 11 and the same lines of README.md. On that very page, the file shows as an `<img>`, and two other small pasted SVGs show too, one of which uses a `<symbol>`.
   - **What it did:** it shows a plain peach rectangle, with no dunes, camels or veins. A moving piece does the same.

### What else was tried
- **Other pages:** a still and a moving piece keep their exact pixels in a shadow root, from a template, by `innerHTML` or `DOMParser`, when moved, under a `<base>`, in vertical right-to-left text, after a copy in a closed `<details>`, and with `overflow`, `fill` or `box-sizing` set by the page. Under `* { transition: all .3s }` the camels stay whole.
- **Real playing:** up to three repeats play when pasted, and as an image, a background and an object. With no GPU, one repeat gets about 18 frames a second and three get 8. Sixteen take 21 seconds to first show.
- **Feet:** in Chromium, all 20 feet on four seeds, at every 20 ms of the day. None slides or sinks, and every camel always has two down.
- **Patches:** on 2,000 random seeds and times from 8:00 to 3:00, other patches never cover half of one. I also looked at 30 random oases, and at seed 150280, where a frond hides the calf's muzzle at 5:15. At 5:30 its look back is plain.
- **Earlier versions:** I built three, and ran 1,000 seeds through each. The one from before `--colorway` gives the same bytes. Against cfdf61c and 95564b6, only the calf's shapes differ. `stet release` and `stet build` give the same bytes on 300 pieces.
- **Saving:** 300 runs that were sent a signal each left the old file or the whole new one. Permissions are kept. Folders, odd and 255-byte names, closed streams, a non-blocking pipe and appending through `/dev/stdout` all behave.
- **The smallest sizes:** `1x1`, `1x1mm`, `3x2`, `7x5`, `1x10` and `24x1` show whole when enlarged.

Firefox, Safari and drawing programs still haven't been tried.
