# Reviews

## 2027-01-09, after smooth regions
I found two bugs, both of speed, and no wrong output, lost data or panic.

**What I tried,** all through the built program:
- 40,000 random pictures with smooth and essential regions, reading back the grids, key and losses.
- 2,500 more with sheets. For the 1,631 that were converted, every dot of the picture and the key's
  sheets, braille included, matched a drawing of my own.
- Odd colors, names, labels and values of `smooth`. Input that's cut short, doubled, piped or linked.
  Output folders that are taken or linked, and four runs at once into one folder.
- Some 30 grids of 2,400 by 1,600 cells: dithered, hatched, striped, speckled and tiled.

### Bugs
Both grids are 2,400 by 1,600, with x and y counted from 0. Every region is gray with importance 1,
and the embosser has no `gap`, `confused` or `sheet`. README.md gives about 5 seconds for this size at
a `min_width` of 24, and 15 at 60. A plain picture took 11 and 29 on the machine that I used.

1. **A mosaic takes a quarter of an hour to convert.**
   - Input: each cell's label is `t{x // 70}-{y // 70}`, which makes 805 square tiles, none essential.
     `min_width` is 60, and there are two textures.
   - Right: an answer in about the README's time. The same picture takes 5 seconds at a width of 3.
   - Seen: exit 0 after 932 seconds. With four textures it took 105.
2. **A face with hatched shading takes seven minutes to be refused.**
   - Input: `wall` where the distance from (1200, 800) is 700 or more. Inside that, `Ink` where
     x > 1200 and (x + y) % 12 < 2, and otherwise `Face`. `Ink` and `Face` are essential. There are four
     textures.
   - Right: an answer, even a refusal, in about the README's time. At a width of 3 it takes 3 seconds.
   - Seen: "found no room to keep Face" (exit 1), after 435 seconds at a `min_width` of 60, and 82 at 24.
     A dithered border 200 cells wide between two essential regions took 75 seconds at 24, and I
     stopped it after 200 at 60.

### For the owner to decide
NOTES.md or README.md allows each of these, but they could hurt a user. Rows are shown without spaces.
- **Two smooth regions can feel like one, with no warning.** Take three rows of `aaacccccccbbb` above
  three of `ddddddddddddd`, with `a` and `b` smooth, `c` of importance 2 and `d` of 3. With `min_width` 3,
  `gap` 1 and one texture, the top rows become `aaaaaa.bbbbbb`. That's all flat, yet the key leads a
  visitor from `a` to `b`. If `c` is only 3 wide, `a` and `b` grow together and the picture is refused.
- **An essential smooth region can be impossible to feel, with no warning.** Take six rows of
  `aaaaaaabbbbbbb`, with columns 8 and 9 of rows 3 and 4 changed to `E`, which is smooth and essential.
  `a` has importance 2. With `min_width` 2, `gap` 4 and one texture, textures.txt has `1111111....111` in
  every row, so there's no trace of `E`. The key starts there. SPEC.md has a picture refused if it can't
  keep an essential region.
- **A dithered border between two essential regions gets a picture refused, though it could be kept.**
  Take 12 rows, each with 12 `L`, then `SL` eight times, then 12 `S`, both essential. With `min_width` 3
  and two textures, it "found no room". Rows of 15 `L`, then `SSSLLLSSSLLL`, then 13 `S` would meet the
  rules. All of 30 random borders that were 8 minimum widths across were refused too.
- **Some colors get a name that could mislead a blind visitor.** The key calls `slategray` blue,
  `rosybrown` red, and `chocolate` and `tan` orange.

### What README.md calls proved
In a scratch copy, two slips left the changed functions' claims proved: a test of fit that refuses a
picture with room to spare, and measuring patterns against the wrong fingertip. So README.md calls
both only tested. It also says that the rules on smooth regions don't mean that one can be felt.

## 2027-01-09, a second look
I found two bugs, both against rules in NOTES.md, and no lost file or panic. The code is the same as in
the review above, so its two bugs are still open.

**What I tried,** all through the built program:
- The notes on which choice is made: the side that widening takes from, and who shares a texture.
- 200,000 random pictures, for crashes: bricks, rings and blobs, with gaps of up to three fingertips.
- 60,000 more against the same picture with 32 textures, and the refused ones mirrored and with a
  texture fewer. Stripes, bricks and checkerboards for which a choice of textures needs no gap.
- Large grids with up to 960,000 labels, long labels, a gap of 100, and patterns 1,000 dots square.
  The slowest took 66 seconds, for 153,600 regions in the key.
- Names in other scripts, a file size limit, a full standard output, and 30 runs killed while saving.

### Bugs
x and y count from 0, and rows are shown without spaces. Regions are gray with importance 1 unless
it says otherwise, and the embosser has no `gap`, `confused` or `sheet`.

1. **A slanted essential line is widened into its more important neighbor, and can remove it.**
   - Input: 600 by 500 cells, with d = 150 + x // 3 - y. A cell is `L` if d is 0, `b` if
     0 < d ≤ 32 and x ≥ 100, and otherwise `a`. That's a rope with a sail along it, in an empty sky.
     `L` is essential, and `b` has importance 10. `min_width` is 24, and there are three textures.
   - Right: `L` grows into `a`, and `b` stays. NOTES.md says "Widening takes from the less important
     side, unless the picture is so crowded that it can't", and there's only `a` below the line. With
     an importance of 100, `b` does keep 15,816 of its 16,000 cells.
   - Seen: exit 0, and `b` is removed altogether. `L` takes 11,584 cells from it, and 6,694 from `a`.
     losses.txt says that `b` "made room for an essential region or a gap".
   - A small case: 15 by 14 cells, d = 5 + x // 3 - y, and `b` where 0 < d ≤ 3 and x ≥ 3. With
     importance 2 for `b` and a `min_width` of 3, all 36 cells of `b` go, though none is thin.
   - Rings and other slopes take from the wrong side too. Level and upright lines didn't.
2. **Red shares a texture with blue, while two regions of the same blue feel different.**
   - Input: three rows of `wwwaaawwwbbbwwwcccwww`, with three rows of `w` above and below. `a` and `b`
     are `blue` with importance 3, `c` is `red` with importance 2, and `w` is `white`. `min_width` is
     3, and there are three textures. Think of two eyes and a mouth.
   - Right: `a` and `b` share a texture, and `c` has its own, which needs no gap. NOTES.md says that
     when textures run out, "close colors share where they can".
   - Seen: `a` and `c` have texture 2, and `b` has 3.

### For the owner to decide
NOTES.md or README.md allows each of these, or doesn't clearly rule it out.
- **A tiled floor can lose a tile or be refused, though there are enough textures.** Label each cell
  `s{x // 3}-{y // 3}`, with `min_width` 3 and four textures. At 18 by 18 cells, `s3-3` is removed. At
  24 by 24 with every tile essential, it's refused for want of room for a gap. Repeating the four
  textures in blocks of 2 by 2 tiles would keep both pictures as they're drawn.
- **A picture can be refused although its mirror image is converted.** Take the rows `00000000000011`,
  `00000000001111` and `01000000000000`, both labels essential, with `min_width` 2, `gap` 1 and one
  texture. That happened to 25 of the 60,000 pictures, and two were converted with a texture fewer.
- **The key doesn't say that an ordinary region got wider.** Six rows of `wwwabcwww`, with `w` white,
  the rest red, `min_width` 3 and three textures, become `wwwbbbwww`. `b` is three times as wide, and
  only losses.txt shows it. The note on "thin parts are wider" doesn't limit it to essential regions.
- **The key calls `transparent` black,** which may be how a drawing's empty background arrives. It also
  calls `mediumpurple` blue.
- **An empty output folder that's shared with a group stops being shared.** With a umask of 022, one
  of mode 2775 had mode 755 afterward.
