# tactile

A gallery makes raised versions of its paintings, so that blind visitors can explore them by touch.
This command is for the curator who prepares one. A painting has many colors and fine details, but an
embosser has only a few textures, and a fingertip can't feel anything narrower than a minimum width.

The curator gives the command a drawing of the painting as a grid of labeled regions, and says which
regions are essential. It absorbs details that are too small to feel, widens essential ones that are
too thin, and chooses textures so that neighbors feel different. Where two neighbors have to feel
alike, it leaves a flat gap between them. It writes the new picture, a key that leads a visitor through
it, and a list of everything that was lost. If it can't keep an essential region, it refuses the
picture and says why.

## Converting a picture
These commands build the program, and convert a small harbor scene into the new folder tmp/harbor:

    stet build
    tmp/main examples/harbor.json --embosser examples/embosser.json --out tmp/harbor

The example's embosser has a sheet, so the program also makes sheets to emboss at true size, and prints:

    Picture 244 by 142 mm, on a sheet 297 by 420 mm. Key on 1 sheet.

The key is in tmp/harbor/key.txt. The mast was drawn one cell wide, and its entry says that it was
widened:

    3. mast (M)
       Texture 3, lines. Its color is dark brown. Essential. Thin parts are wider than in the original.
       From number 2, go left to the top center: row 5, column 10.
       On the sheet: 123 mm from the left, 185 mm from the top.

The gull was just as thin, but it wasn't essential, so tmp/harbor/losses.txt lists it as removed:

    * gull (g): white, importance 2
      - 3 cells at the top left, rows 2 to 3, columns 3 to 5. A whole piece that was too narrow to feel. Now sky (s).

The output folder has to be new or empty, so remove tmp/harbor before you run the example again. The
folder can't be given as `.` or as a link. The exit code is 0 on success, 1 if the picture is refused,
2 for a mistake in the input or the options, and 3 if the folder can't be written.

## The picture's file
The picture's file lists its regions, and has a row of labels for each row of cells:

    {
      "regions": [
        {"label": "s", "name": "sky", "color": "skyblue", "importance": 1},
        {"label": "M", "name": "mast", "color": "#604020", "importance": 4, "essential": true}
      ],
      "grid": ["s s M s s s", "s s M s s s"]
    }

A label is any one word but `.`, a color is a CSS color that needs no calculating, and importance runs
from 1 (least) to 100. The fields `name`, `essential` and `smooth` are optional. A region that isn't
essential is called *ordinary*. A region may have several pieces.

A region with `"smooth": true` is left flat. It's shaped like any other and may be essential, but it
uses no texture, and its neighbors need no gap from it. A picture is refused if only smooth regions
would be left. It's also refused if two of them would touch, since no finger could tell them apart, so
give such regions one label.

A picture is refused as well if every piece of an essential smooth region would be *lost in a gap*.
That's a piece that touches an unlabeled cell, and whose cells are each within `gap` cells of two
regions that feel alike.

## The embosser's file
The embosser's file lists its textures, and gives its lengths in cells:

    {
      "min_width": 2,
      "gap": 1,
      "textures": ["dots", "fine dots", "lines", "crosshatch"],
      "confused": [["dots", "fine dots"]]
    }

Each group in `confused` lists textures that are easily taken for each other. Two regions *feel alike*
if their textures are the same or confused. The `gap` is the width of the flat strip between neighbors
that feel alike, and is `min_width` if it's left out.

To get sheets, add a `sheet` with all of these fields, as examples/embosser.json does:

    "sheet": {
      "width": 297, "height": 420, "margin": 10, "dpi": 100, "cell": 4,
      "patterns": {"dots": ["#..", "...", "..."], "lines": ["#", "."]}
    }

The numbers are whole. `width` and `height` (1 to 1,000) and `margin` (0 to 1,000) are millimeters,
`dpi` (20 to 300) is dots per 25.4 mm, and `cell` (1 to 1,000) is a cell's side in dots. Each length is
converted between millimeters and dots separately, to the nearest, with halves up.

Each texture has one pattern, in equal rows of `#` (raised) and `.`, with at least one `#`. It's no
wider or taller than a *fingertip*, which is `min_width` × `cell` dots. Textures whose patterns repeat
into the same surface, even shifted, count as confused, and wherever one is listed, so are the rest.

## The output folder
A run converts one picture, and writes these files:

| File | What it holds |
|-|-|
| regions.txt | This is the new grid of labels. A region *owns* the cells that have its label, and a `.` is an *unlabeled* cell, such as one in a gap. |
| textures.txt | This is the same grid as textures, numbered from 1 in the embosser's order. Unlabeled cells and smooth regions have a `.`. |
| key.txt | This lists each region that's left, in exploration order, with its texture or `Smooth.`, its color and the way to it. |
| losses.txt | This lists the regions that were removed, and then the details that the others lost. It says where each was, why it went, and what's there now. |
| picture.png | With a `sheet`, this is the whole sheet, with a black pixel for each raised dot. |
| key-1.png, key-2.png, … | With a `sheet`, these have a swatch and a braille number for each region, in the key's order. A smooth region's swatch is blank. |

The picture is centered and never scaled, and each pattern repeats from its top left dot. Its sheet is
turned if it fits within the margins only that way, and if it fits neither way it's refused.

The key's sheets are never turned. A swatch is 25 mm square, or a fingertip if that's larger, and
they're 10 mm apart, or `gap` cells if that's more. If an entry can't fit on a sheet, the picture is
refused. With a sheet, each entry in key.txt ends with the place of each piece on it, from the largest
to the smallest.

## Limits
**A picture can be refused although it could be kept.** The search for room tries a number of layouts,
and not every possible one. That matters where essential regions are very crowded, and a dithered border
between two of them is usually enough. Now and then a refused picture is converted if it's mirrored, or
if the embosser has a texture fewer.

**The search for textures can cut a gap that a better choice would avoid.** A floor of 6 by 6 square
tiles loses a tile with four textures, though repeating them in blocks of 2 by 2 would keep it whole.
A floor of 8 by 8 essential tiles is refused.

**The closest colors may not share.** When textures run out, the closest colors share first, whatever
their importance, so long as that needs no more gaps. The search tries up to 10,000 changes of texture
to make way for one pair and 1,000,000 in all, so on a crowded map it can miss a pair. With over 1,000
textured regions it's skipped, and each shares with the closest color among the first to take each
texture. It goes by the neighbors before any gap is cut, so where gaps reshape the picture, new
neighbors may need another.

**The key can mislead.** It has only a few names for colors, so it calls `slategray` and `mediumpurple`
blue, `rosybrown` red, and `chocolate` and `tan` orange. Transparency is ignored, so `transparent` is
called black. The key doesn't say when an ordinary region has grown wider by absorbing its neighbors,
which only the losses show.

**A smooth region may be impossible to feel.** No rule promises that a finger can find one. An essential
one isn't refused if a single piece fills its whole gap or has one cell outside it, though it may feel
just like a gap, and an ordinary one is never refused for lying in a gap. Two smooth regions feel like
one if only unlabeled cells part them. The key gives no warning of any of this.

**An empty output folder doesn't keep its permissions.** It's replaced by a new one, so a folder that
was shared with a group may stop being shared.

**Large pictures take time.** A plain grid of 2,400 by 1,600 cells takes about 2 seconds at a minimum
width of 3, 4 at 60 and 7 at 100. At 60, a mosaic or a hatched drawing takes up to four times as long as
that, and pure noise about a minute. So does a key of 150,000 regions. An A3 sheet at 300 dpi adds under
a second, and a second for each 500 regions in the key.

## What is proved, and what is only tested
The rules about shapes and gaps are checked on every run, and it's proved that no picture which breaks
one is converted. The main steps from the converted picture to the key and the sheets are proved one by
one. The quality of the result, and the words of the key and the losses, are only tested.

### Checked on every run
The program checks these rules before it saves anything:
- Regions that feel alike are at least `gap` cells apart, diagonals included.
- Every cell that a region owns lies in a square of `min_width` that's all that region.
- Every essential region owns some cell. No ordinary region owns a cell that an essential one was drawn
  on, and the essential one owns a cell within `min_width` + `gap` of each that it was drawn on.
- Each cell that an essential region owns is at most `min_width` from one that it was drawn on, or
  2 × `min_width` + `gap` from one that it was drawn on and lost.
- A region keeps each square of `min_width` that it was drawn on, unless a different essential region
  owns a cell of it, or one that feels alike owns a cell within `gap` of it. An essential region never
  gives up such a square for an ordinary one. And a square can be lost only within `gap` cells of
  another region in the drawing, or 2 × (`min_width` + `gap`) of an essential one.
- If a region is removed, each such square of it has an essential region on it, or one that feels
  alike and matters more within `gap` cells.
- Some region in the key has a texture.
- No two smooth regions touch, even at a corner.
- Every essential smooth region has a piece that isn't lost in a gap.

It's proved that a picture that passes the checks meets these rules, as src/rules.stet and its parts
state them. A picture that fails one of the last three is refused. That a region is called lost in a
gap only if it is, is only tested. Failing any other check would crash the program, and that this never
happens is only tested too. So are the few small helpers that the rules and their checks share. The
checks say nothing of how far an ordinary region grows, how narrow a neck is, how many pieces a region
has, whether a smooth region can be felt, or whether a refused picture could have been kept.

### Proved
Each of these proofs is about one step, and those on the sheets are about which dots are raised:
- Once the JSON is decoded, the embosser has its file's `min_width`, `gap` and textures, and every two
  textures in a `confused` group count as alike. The picture has its file's regions, with no label twice.
- The new grid has the drawing's size. A smooth region has no texture, and any other has one of the
  embosser's.
- Every region is listed for the key if it owns a cell, and otherwise as removed. An essential one is
  always listed for the key.
- The key's place is as deep inside its piece as any cell. Finding the largest piece and breaking ties
  are only tested.
- The program writes only by saving one folder, after a conversion has succeeded, and never asks to
  replace what's there. That the folder appears whole or not at all is only tested.
- The picture is centered on its sheet at true size, within the margins. Its sheet is turned, or it's
  refused for its size, only if it was found not to fit. That it's found to fit whenever it does is
  only tested.
- On the cells that a textured region owns, the dots follow its pattern, and no dot is raised anywhere
  else. So a smooth region is flat, but cells that it loses to a neighbor take that neighbor's texture.
- Textures whose patterns were found to repeat into the same surface count as one, so regions that
  touch never have them. Finding them is only tested.
- No pattern is larger than a fingertip, and a fingertip on such a pattern always covers a raised dot.
- Each region in the key has one whole swatch, with the pattern that it has in the picture, or blank if
  it's smooth. Swatches are at least a fingertip wide and a gap apart, and nothing is raised in a margin
  or between entries.
- The formulas between millimeters and dots round to the nearest, with halves up.

Handing the right values from step to step, and printing the results, are only tested. That includes
which fingertip the patterns are measured against, and that every sheet of the key is saved.

### Only tested
Tests on generated pictures read the output back, and compare it with the drawing:
- Each group of lost cells has one line, with its size, rows, columns, cause and what's there now. It
  blames an essential region only if another one owns a cell within `min_width` of it.
- The key's order, textures, counts of pieces, places and directions are right.
- No region grows into a gap, or more than `min_width` into a hole that a wide part left. Any other
  cell stays unlabeled only if no neighbor that may take it has room to cover it.
- An essential region takes cells of a square that was all thin, ordinary details (such as hair) only
  to be widened or if it's pushed. It goes beyond `min_width` only if another essential one is near.
- With one essential region and no gaps, a neighbor loses no wide cell to a thin part that can be
  widened into less important regions, at any slope or curve.
- Among ordinary regions, a gap removes none for a lesser one, even if it was made of merged details.
  A gap changes sides only beside a region that would otherwise be removed.
- With a texture for every region, marking some as smooth changes no shape, and gets a picture refused
  only if they touch or are all that's left. With fewer, no gap is cut for a smooth region.
- A picture with at most one essential region is never refused for want of room.
- On very small pictures, the textures need no gap if any choice avoids one. No choice there lets closer
  colors share, unless it needs another gap or uses fewer textures.
- When textures are chosen, no region shares one while an unused one would need no gap.

The rest of the work on the sheets is tested mostly by reading the PNG files back, and comparing them
with plain drawings of generated pictures. That covers reading and repeating a pattern, the sheet's size
and margins in dots, the key's exact lengths and when it's refused, the braille, the places in key.txt,
and writing the files.

Only examples test decoding the JSON and the rows of labels, the names of colors, which neighbor takes a
small piece, which of two regions gives way, and that crowded pictures are kept.

## Changing the program
NOTES.md has the rules that must always hold, and the finer ones that this page leaves out. Start
reading the code at `convert` in src/relief.stet. It has drafting.stet make a layout, textures.stet
choose the textures, and rules.stet check the result. Before you commit a change, run
`stet prove --thorough` and `stet test --thorough --scripts`.
