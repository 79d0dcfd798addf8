# Reviews

## 2027-01-09, after smooth regions
I found two bugs, both of speed, and no wrong output, lost data or panic.

**What I tried,** all through the built program:
- 40,000 random pictures with smooth and essential regions, reading back the grids, key and losses.
- 2,500 more with sheets. For the 1,631 that were converted, every dot of the picture and the key's
  sheets, braille included, matched a drawing of my own.
- Odd colors, names, labels and values of `smooth`. Input that's cut short, doubled, piped or linked.
  Output folders that are taken or linked, and four runs at once into one folder.
- Some 30 grids of 2,400 by 1,600 cells: dithered, hatched, striped, speckled and tiled.

### Bugs
Both grids are 2,400 by 1,600, with x and y counted from 0. Every region is gray with importance 1,
and the embosser has no `gap`, `confused` or `sheet`. README.md gives about 5 seconds for this size at
a `min_width` of 24, and 15 at 60. A plain picture took 11 and 29 on the machine that I used.

1. **A mosaic takes a quarter of an hour to convert.**
   - Input: each cell's label is `t{x // 70}-{y // 70}`, which makes 805 square tiles, none essential.
     `min_width` is 60, and there are two textures.
   - Right: an answer in about the README's time. The same picture takes 5 seconds at a width of 3.
   - Seen: exit 0 after 932 seconds. With four textures it took 105.
2. **A face with hatched shading takes seven minutes to be refused.**
   - Input: `wall` where the distance from (1200, 800) is 700 or more. Inside that, `Ink` where
     x > 1200 and (x + y) % 12 < 2, and otherwise `Face`. `Ink` and `Face` are essential. There are four
     textures.
   - Right: an answer, even a refusal, in about the README's time. At a width of 3 it takes 3 seconds.
   - Seen: "found no room to keep Face" (exit 1), after 435 seconds at a `min_width` of 60, and 82 at 24.
     A dithered border 200 cells wide between two essential regions took 75 seconds at 24, and I
     stopped it after 200 at 60.

### For the owner to decide
NOTES.md or README.md allows each of these, but they could hurt a user. Rows are shown without spaces.
- **Two smooth regions can feel like one, with no warning.** Take three rows of `aaacccccccbbb` above
  three of `ddddddddddddd`, with `a` and `b` smooth, `c` of importance 2 and `d` of 3. With `min_width` 3,
  `gap` 1 and one texture, the top rows become `aaaaaa.bbbbbb`. That's all flat, yet the key leads a
  visitor from `a` to `b`. If `c` is only 3 wide, `a` and `b` grow together and the picture is refused.
- **An essential smooth region can be impossible to feel, with no warning.** Take six rows of
  `aaaaaaabbbbbbb`, with columns 8 and 9 of rows 3 and 4 changed to `E`, which is smooth and essential.
  `a` has importance 2. With `min_width` 2, `gap` 4 and one texture, textures.txt has `1111111....111` in
  every row, so there's no trace of `E`. The key starts there. SPEC.md has a picture refused if it can't
  keep an essential region.
- **A dithered border between two essential regions gets a picture refused, though it could be kept.**
  Take 12 rows, each with 12 `L`, then `SL` eight times, then 12 `S`, both essential. With `min_width` 3
  and two textures, it "found no room". Rows of 15 `L`, then `SSSLLLSSSLLL`, then 13 `S` would meet the
  rules. All of 30 random borders that were 8 minimum widths across were refused too.
- **Some colors get a name that could mislead a blind visitor.** The key calls `slategray` blue,
  `rosybrown` red, and `chocolate` and `tan` orange.

### What README.md calls proved
In a scratch copy, two slips left the changed functions' claims proved: a test of fit that refuses a
picture with room to spare, and measuring patterns against the wrong fingertip. So README.md calls
both only tested. It also says that the rules on smooth regions don't mean that one can be felt.
