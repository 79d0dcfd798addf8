# tactile

Turns a picture's labeled color regions into a few textures for a raised version. It absorbs details
that are too small for a fingertip, widens essential thin ones, and makes neighbors feel different.

    stet build
    tmp/main examples/harbor.json --embosser examples/embosser.json --out tmp/harbor
    cat tmp/harbor/key.txt

## Input
The picture lists its regions, and has a row of labels for each row of cells:

    {
      "regions": [
        {"label": "s", "name": "sky", "color": "skyblue", "importance": 1},
        {"label": "M", "name": "mast", "color": "#604020", "importance": 4, "essential": true}
      ],
      "grid": ["s s M s s s", "s s M s s s"]
    }

A label is any one word but `.`, a color is a CSS color that needs no calculating, and importance runs
from 1 (least) to 100. `name` and `essential` are optional. A region may have several pieces.

The embosser's file gives its lengths in cells:

    {
      "min_width": 2,
      "gap": 1,
      "textures": ["dots", "fine dots", "lines", "crosshatch"],
      "confused": [["dots", "fine dots"]]
    }

Each group in `confused` lists textures that are easily taken for each other. `gap` is the width of
the smooth strip between neighbors that feel alike, and is `min_width` if it's left out.

## Output
The folder has to be new or empty, and can't be given as `.` or as a link. It gets:

| File | What it holds |
|-|-|
| regions.txt | The new grid of labels, with `.` for a smooth cell |
| textures.txt | The same grid as textures, numbered from 1 in the embosser's order |
| key.txt | Each raised region in exploration order, with its texture, its color and the way to it |
| losses.txt | The regions that were removed, and then the details that the others lost: where each was, why it went, and what's there now |

The exit code is 0 on success, 1 if the picture is refused, 2 for a mistake in the input or the
options, and 3 if the folder can't be written.

A grid of 2,400 by 1,600 cells takes about 2 seconds at a minimum width of 3, 5 at 24, 15 at 60, and
35 or more at 100.

## How sure it is
**Checked on every run,** before anything is saved:
- Regions whose textures are the same or confused are at least `gap` cells apart, diagonals included.
- Every raised cell lies in a square of `min_width` that's all one region.
- Every essential region is raised. No ordinary region is raised where an essential one was drawn,
  and the essential one is raised within `min_width` + `gap` cells of each cell that it was drawn on.
- An essential region is raised at most `min_width` from a cell where it was drawn, or
  2 × `min_width` + `gap` from one that it was drawn on and lost.
- A square of `min_width` that was drawn as one region is raised as that region, unless a different
  essential one is raised on it, or one that feels alike is raised within `gap` cells of it. An
  essential region never gives up such a square for an ordinary one. And a square can be lost only
  within `gap` cells of another region in the drawing, or 2 × (`min_width` + `gap`) of an essential one.
- If a region is removed, each such square of it has an essential region on it, or one that feels
  alike and matters more within `gap` cells.

It's proved that these checks match the rules in src/rules.stet and its parts, and that a
conversion can't return a result that fails them. That the steps always produce one that passes is
only tested. So are the few small helpers that the rules and their checks share. The checks say
nothing of how far an ordinary region grows, how narrow a neck is, or how many pieces a region has.

**Proved:**
- The new layout has the drawing's size, and each region's texture is one of the embosser's.
- A label goes on the key's list if it's raised, and otherwise on that of removed regions. An
  essential one is always on the key's. Printing the layout and the lists is only tested.
- The cell that's chosen for the key is as far from other surfaces and from the border as any in its
  piece. Finding the largest piece, breaking ties and printing the place are only tested.
- Once the JSON is decoded, the embosser has its file's lengths and textures, and every two textures
  in a `confused` group count as alike. The picture has its file's regions, with no label twice.
- The program writes only by saving one folder, after a conversion has succeeded, and never asks to
  replace what's there. That the folder appears whole or not at all is only tested.

**Only tested, on generated pictures,** by reading the output back and comparing it with the drawing:
- Each group of lost cells has one line, with its size, rows, columns, cause and what's there now.
- The key's order, textures, counts of pieces, places and directions are right.
- No region grows into a gap, or more than `min_width` into a hole that a wide part left. Any other
  cell stays smooth only if no neighbor that may take it has room to cover it.
- An essential region takes cells of a square that was all thin, ordinary details (such as hair) only
  to be widened or if it's pushed. It goes beyond `min_width` only if another essential one is near.
- Among ordinary regions, a gap removes none for a lesser one, even if it was made of merged details.
  A gap changes sides only beside a region that would otherwise be removed.
- A picture with at most one essential region is never refused for want of room.
- On very small pictures, the textures need no gap if any choice avoids one.
- When textures are chosen, no region shares one while an unused one would need no gap.

**Only tested, on examples:** decoding the JSON and the rows of labels, the names of colors, which
neighbor takes a small piece, which of two regions gives way, and that crowded pictures are kept.
