# tactile

Turns a picture's labeled color regions into a few textures for a raised version. It absorbs details
that are too small for a fingertip, widens essential thin ones, and makes neighbors feel different.
It can also make sheets of the picture and its key, to be embossed at true size.

    stet build
    tmp/main examples/harbor.json --embosser examples/embosser.json --out tmp/harbor
    cat tmp/harbor/key.txt

## Input
The picture lists its regions, and has a row of labels for each row of cells:

    {
      "regions": [
        {"label": "s", "name": "sky", "color": "skyblue", "importance": 1},
        {"label": "M", "name": "mast", "color": "#604020", "importance": 4, "essential": true}
      ],
      "grid": ["s s M s s s", "s s M s s s"]
    }

A label is any one word but `.`, a color is a CSS color that needs no calculating, and importance runs
from 1 (least) to 100. `name`, `essential` and `smooth` are optional. A region may have several pieces.

A region with `"smooth": true` is left flat. It's shaped like any other, but it uses no texture, and
its neighbors need no gap from it. A picture is refused if only smooth regions would be left, or if two
of them would touch, since no finger could tell them apart. Give such regions one label.

A picture is also refused if every piece of an essential smooth region would be *lost in a gap*. That's
a piece that touches a cell with no label, and whose cells are each within `gap` cells of two regions
that feel alike. The rule goes no further. One piece that fills its whole gap, or has a single cell
outside it, is enough, though it may feel just like a gap. An ordinary smooth region isn't covered.

The embosser's file gives its lengths in cells:

    {
      "min_width": 2,
      "gap": 1,
      "textures": ["dots", "fine dots", "lines", "crosshatch"],
      "confused": [["dots", "fine dots"]]
    }

Each group in `confused` lists textures that are easily taken for each other. `gap` is the width of
the smooth strip between neighbors that feel alike, and is `min_width` if it's left out.

To get sheets, add a `sheet` with all of these fields, as examples/embosser.json does:

    "sheet": {
      "width": 297, "height": 420, "margin": 10, "dpi": 100, "cell": 4,
      "patterns": {"dots": ["#..", "...", "..."], "lines": ["#", "."]}
    }

The numbers are whole. `width` and `height` (1 to 1,000) and `margin` (0 to 1,000) are millimeters,
`dpi` (20 to 300) is dots per 25.4 mm, and `cell` (1 to 1,000) is a cell's side in dots. Each length is
converted between millimeters and dots separately, to the nearest, with halves up.

Each texture has one pattern, in equal rows of `#` (raised) and `.`, with at least one `#`. It's no
wider or taller than a *fingertip*, which is `min_width` × `cell` dots. Textures whose patterns repeat
into the same surface, even shifted, count as confused, and wherever one is listed, so are the rest.

## Output
The folder has to be new or empty, and can't be given as `.` or as a link. It gets:

| File | What it holds |
|-|-|
| regions.txt | The new grid of labels, with `.` for a smooth cell that's in no region |
| textures.txt | The same grid as textures, numbered from 1 in the embosser's order, with `.` for those cells and for a smooth region's |
| key.txt | Each region that's left, in exploration order, with its texture or `Smooth.`, its color and the way to it |
| losses.txt | The regions that were removed, and then the details that the others lost: where each was, why it went, and what's there now |
| picture.png | With a `sheet`: the whole sheet, with a black pixel for each raised dot |
| key-1.png, key-2.png, … | With a `sheet`: a swatch and a braille number for each region, in the key's order. A smooth region's swatch is blank |

The picture is centered and never scaled, and each pattern repeats from its top left dot. Its sheet is
turned if it fits within the margins only that way, and if it fits neither way it's refused.

The key's sheets are never turned. A swatch is 25 mm square, or a fingertip if that's larger, and
they're 10 mm apart, or `gap` cells if that's more. If an entry can't fit on a sheet, the picture is
refused. Each entry in key.txt ends with the place of each piece on the sheet, from the largest to the
smallest. The command prints one line:

    Picture 244 by 142 mm, on a sheet 297 by 420 mm. Key on 1 sheet.

The exit code is 0 on success, 1 if the picture is refused, 2 for a mistake in the input or the
options, and 3 if the folder can't be written.

## Limits
**A picture can be refused although it could be kept.** The search for room tries a number of layouts,
and not every possible one. That matters where essential regions are very crowded, and a dithered border
between two of them is usually enough. Now and then a refused picture is converted if it's mirrored, or
if the embosser has a texture fewer.

**The search for textures can cut a gap that a better choice would avoid.** A floor of 6 by 6 square
tiles loses a tile with four textures, though repeating them in blocks of 2 by 2 would keep it whole.
A floor of 8 by 8 essential tiles is refused.

**The closest colors may not share.** When textures run out, the closest colors share first, whatever
their importance, so long as that needs no more gaps. The search tries up to 10,000 changes of texture
to make way for one pair and 1,000,000 in all, so on a crowded map it can miss a pair. With over 1,000
textured regions it's skipped, and each shares with the closest color among the first to take each
texture. It goes by the neighbors before any gap is cut, so where gaps reshape the picture, new
neighbors may need another.

**The key can mislead.** It has only a few names for colors, so it calls `slategray` and `mediumpurple`
blue, `rosybrown` red, and `chocolate` and `tan` orange. Transparency is ignored, so `transparent` is
called black. The key doesn't say when an ordinary region has grown wider by absorbing its neighbors,
which only the losses show. It gives no warning when two smooth regions feel like one.

**An empty output folder doesn't keep its permissions.** It's replaced by a new one, so a folder that
was shared with a group may stop being shared.

**Large pictures take time.** A plain grid of 2,400 by 1,600 cells takes about 2 seconds at a minimum
width of 3, 4 at 60 and 7 at 100. At 60, a mosaic or a hatched drawing takes up to four times as long as
that, and pure noise about a minute. So does a key of 150,000 regions. An A3 sheet at 300 dpi adds under
a second, and a second for each 500 regions in the key.

## How sure it is
A region is *raised* wherever regions.txt has its label. That goes for a smooth region too, so these
rules don't promise that a finger can find one. Even an essential one may fill a gap, and feel like one.

**Checked on every run,** before anything is saved:
- Regions whose textures are the same or confused are at least `gap` cells apart, diagonals included.
- No two smooth regions touch, even at a corner. But all that parts them may be cells that are in no
  region, and then they feel like one.
- Every essential smooth region has a piece that isn't lost in a gap.
- Some region in the key has a texture.
- Every raised cell lies in a square of `min_width` that's all one region.
- Every essential region is raised. No ordinary region is raised where an essential one was drawn,
  and the essential one is raised within `min_width` + `gap` cells of each cell that it was drawn on.
- An essential region is raised at most `min_width` from a cell where it was drawn, or
  2 × `min_width` + `gap` from one that it was drawn on and lost.
- A square of `min_width` that was drawn as one region is raised as that region, unless a different
  essential one is raised on it, or one that feels alike is raised within `gap` cells of it. An
  essential region never gives up such a square for an ordinary one. And a square can be lost only
  within `gap` cells of another region in the drawing, or 2 × (`min_width` + `gap`) of an essential one.
- If a region is removed, each such square of it has an essential region on it, or one that feels
  alike and matters more within `gap` cells.

It's proved that a picture that passes these checks meets the rules in src/rules.stet and its parts, and
that one that fails isn't converted. It's refused if smooth regions touch, one is lost in a gap, or
nothing has a texture. That a region is called lost in a gap only if it is, is only tested. Failing any
other check would crash the program, and that this never happens is only tested too. So are the few
small helpers that the rules and their checks share. The checks say nothing of how far an ordinary
region grows, how narrow a neck is, how many pieces a region has, or whether a refused picture could
have been kept.

**Proved:**
- The new layout has the drawing's size. A smooth region has no texture, and any other has one of the
  embosser's.
- Every region is listed for the key if it's raised, and otherwise as removed. An essential one is
  always listed for the key.
- The key's place is as deep inside its piece as any cell. Finding the largest piece and breaking ties
  are only tested.
- Once the JSON is decoded, the embosser has its file's `min_width`, `gap` and textures, and every two
  textures in a `confused` group count as alike. The picture has its file's regions, with no label twice.
- The program writes only by saving one folder, after a conversion has succeeded, and never asks to
  replace what's there. That the folder appears whole or not at all is only tested.

**Proved of the sheets,** as to which dots are raised:
- The picture is centered at true size, within the margins. Its sheet is turned, or it's refused for
  its size, only if it was found not to fit. That it's found to fit whenever it does is only tested.
- Wherever a textured region is raised, the dots follow its pattern. No dot is raised anywhere else.
  So a smooth region is flat, but cells that it loses to a neighbor take that neighbor's texture.
- Textures whose patterns were found to repeat into the same surface count as one, so regions that
  touch never have them. Finding them is only tested.
- No pattern is larger than a fingertip, and a fingertip on such a pattern always covers a raised dot.
- Each region in the key has one whole swatch, with the pattern that it has in the picture, or blank if
  it's smooth. Swatches are at least a fingertip wide and a gap apart, and nothing is raised in a margin
  or between entries.
- The formulas between millimeters and dots round to the nearest, with halves up.

Each of those proofs is about one step. Handing the right values from step to step, and printing the
results, are only tested. That includes which fingertip the patterns are measured against, and that
every sheet of the key is saved.

**Only tested of the sheets,** mostly by reading the PNG files back and comparing them with plain
drawings of generated pictures: reading and repeating a pattern, the sheet's size and margins in dots,
the key's exact lengths and when it's refused, the braille, the places in key.txt, and writing the files.

**Only tested, on generated pictures,** by reading the output back and comparing it with the drawing:
- Each group of lost cells has one line, with its size, rows, columns, cause and what's there now. It
  blames an essential region only if another one is raised within `min_width` of it.
- The key's order, textures, counts of pieces, places and directions are right.
- No region grows into a gap, or more than `min_width` into a hole that a wide part left. Any other
  cell stays smooth only if no neighbor that may take it has room to cover it.
- An essential region takes cells of a square that was all thin, ordinary details (such as hair) only
  to be widened or if it's pushed. It goes beyond `min_width` only if another essential one is near.
- With one essential region and no gaps, a neighbor loses no wide cell to a thin part that can be
  widened into less important regions, at any slope or curve.
- Among ordinary regions, a gap removes none for a lesser one, even if it was made of merged details.
  A gap changes sides only beside a region that would otherwise be removed.
- With a texture for every region, marking some as smooth changes no shape, and gets a picture refused
  only if they touch or are all that's left. With fewer, no gap is cut for a smooth region.
- A picture with at most one essential region is never refused for want of room.
- On very small pictures, the textures need no gap if any choice avoids one.
- On very small pictures, no choice of textures lets closer colors share, unless it needs another gap or
  uses fewer textures.
- When textures are chosen, no region shares one while an unused one would need no gap.

**Only tested, on examples:** decoding the JSON and the rows of labels, the names of colors, which
neighbor takes a small piece, which of two regions gives way, and that crowded pictures are kept.
