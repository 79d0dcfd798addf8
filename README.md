# tactile

Turns a picture's labeled color regions into a few textures for a raised version. It absorbs details
that are too small for a fingertip, widens essential thin ones, and makes neighbors feel different.

    stet build
    tmp/main examples/harbor.json --embosser examples/embosser.json --out tmp/harbor
    cat tmp/harbor/key.txt

## Input
The picture lists its regions, and has a row of labels for each row of cells:

    {
      "regions": [
        {"label": "s", "name": "sky", "color": "skyblue", "importance": 1},
        {"label": "M", "name": "mast", "color": "#604020", "importance": 4, "essential": true}
      ],
      "grid": ["s s M s s s", "s s M s s s"]
    }

A label is any one word but `.`, a color is any CSS color, and importance runs from 1 (least) to 100.
`name` and `essential` are optional. A region may have several pieces.

The embosser's file gives its lengths in cells:

    {
      "min_width": 2,
      "gap": 1,
      "textures": ["dots", "fine dots", "lines", "crosshatch"],
      "confused": [["dots", "fine dots"]]
    }

Each group in `confused` lists textures that are easily taken for each other. `gap` is the width of
the smooth strip between neighbors that feel alike, and is `min_width` if it's left out.

## Output
The folder has to be new or empty. It gets:

| File | What it holds |
|-|-|
| regions.txt | The new grid of labels, with `.` for a smooth cell |
| textures.txt | The same grid as textures, numbered from 1 in the embosser's order |
| key.txt | Each raised region in exploration order, with its texture, its color and the way to it |
| losses.txt | The regions that were removed, and then the details that the others lost: where each was, why it went, and what's there now |

The exit code is 0 on success, 1 if the picture is refused, 2 for a mistake in the input or the
options, and 3 if the folder can't be written.

A grid of 2,400 by 1,600 cells takes about 3 seconds at a minimum width of 3, and 7 at a width of 24.

## How sure it is
**Checked on every run,** before anything is saved:
- Regions whose textures are the same or confused are at least `gap` cells apart, diagonals included.
- Every raised cell lies in a square of `min_width` that's all one region.
- No ordinary region is raised where an essential one was drawn, and the essential one is raised
  within `min_width` + `gap` cells of each cell that it was drawn on.

It's proved that these checks match the rules in src/rules.stet, and that a conversion can't return
a result that fails them. That the steps always produce one that passes is only tested.

**Proved:** every label goes on exactly one of two lists, the key's and that of removed regions.
That it goes on the right one, and that the lists are printed in full, is only tested.

**Only tested:** reading the input, the text of the four files, that every lost cell is described,
the choice of textures, the exploration order, how seldom a picture is refused, and that the folder
appears whole or not at all.
