# Notes

## Open questions about the spec
There are none.

## Rules that must always hold
A region is *drawn* on the cells that have its label in the picture's file, and *owns* those that have
it in regions.txt. A cell that no region owns is *unlabeled*. *Smooth* is said only of a region that I
marked smooth, and *raised* only of what a finger feels.

1. Regions that touch never feel alike, in the grids or on the sheet. If their textures are the same or
   easily confused, a flat gap lies between them.
2. An essential region is never absorbed, and a smooth one that's essential is never lost in a gap. If
   it can't be kept, the picture is refused.
3. No part of a region is too narrow for a fingertip. A pattern's own dots and lines may be finer.
4. Every label that I gave, smooth or not, is in exactly one of the key and the list of removed regions.
5. A region keeps its cells where it's wide enough, unless an essential region or a gap needs them.
6. Every detail that was removed is described, and an essential region is never blamed when none is
   near. A line of the losses says "made room for an essential region or a gap" only if another region
   that's essential owns a cell within the minimum width of the lost ones. Elsewhere it says "lay too
   close to a neighbor that felt alike".
7. I get all of the output or none, and no file of mine is overwritten.
8. The key's place is as deep inside the region's largest piece as any cell.
9. A gap never removes a region for one that matters less, which is one with a lower importance, or
   else fewer drawn cells, or else a later place in the list.
10. An essential region owns no cell beyond the minimum width from where it was drawn. Only where
    another essential region pushes it may it go farther, and never beyond 2 × minimum width + gap.
11. An essential region takes a patch's cells only to be widened, or when another essential region
    pushes it there. A *patch* is any square of the minimum width whose cells were all drawn as thin
    parts of ordinary regions.
12. The sheet shows exactly the converted picture, at true size. Nothing is raised in a margin, on an
    unlabeled cell, or on a cell that a smooth region owns.
13. Every region in the key has exactly one swatch, which feels as the region does.
14. Widening takes from the less important side, unless the picture is so crowded that it can't. It's
    crowded where another essential region or its gap is in the way. If sparing the neighbors leaves an
    essential region no room, that's given up for the whole picture.

## Other rules that a user would notice

### Shapes
- Regions touch if they meet at a side or at a corner. Distances count a diagonal step as one.
- A neck is never too narrow. Two wide parts may meet in a single cell or at a corner, and they count
  as one piece.
- A piece too small to feel joins the neighbor with the best mix of long border and close color.
  The smallest and least important go first, so a cluster of tiny details can merge and survive.
- Where a wide part was removed, its neighbors close the hole by up to the minimum width each.
- Cells that no neighbor can cover at the minimum width stay unlabeled, even where no gap is needed.

### Essential regions
- Only essential regions are widened on purpose. A high importance alone doesn't save a thin one.
- At any slope or curve, a thin part takes no cell of a neighbor if it can be widened into less
  important ones alone. Where it can't, as inside a tight bend, each square takes as few as it can of
  the most important, and then of the next. An essential neighbor ranks above any ordinary one, and
  one that's mostly thin above any other. Rule 14 doesn't stop a neighbor's thin parts being absorbed.
- Pieces of one label may join when they're widened. Give them separate labels to keep them apart.
- An essential region absorbs thin details within rules 10 and 11, even just part of one. Cells that
  it may not take merge with each other or with an ordinary neighbor, or else stay unlabeled.
- An essential region may be pushed aside by another, as an iris is by a pupil. Where thin essential
  rings nest, as in a small eye, the outer one can break up and land outside the face, within rule 10.
- It's the label that's essential, and not each piece. A piece, even a wide one, can go wholly to
  another essential region if its label owns cells within the minimum width plus the gap of all of it.
  The losses then list it.

### Textures and gaps
- All of a label's pieces feel the same. Regions share a texture only when textures run out or to
  avoid a gap. Textures are chosen before gaps are cut, so one can go unused if the gaps then change
  which regions are left, or their neighbors.
- Colors are compared by how different they look (in Oklab). Two regions are made to share only if no
  texture falls out of use, and no neighbors need a gap that the least harmful choice doesn't give
  them. So a gap that can't be avoided stays where it is, even if it could go between closer colors.
- If the textures leave essential regions no room for their gaps, a second choice is tried before the
  picture is refused. It's made as if they'd absorbed every thin neighbor that they could, so such a
  neighbor may then get the first texture, and a gap.
- A gap is cut from an ordinary region before an essential one, and then from the one that's larger
  for its importance. What a gap leaves too narrow of an ordinary region is removed. A wide part
  isn't lost for a gap toward a neighbor that was removed itself.
- Where that would break rule 9, the gap is cut from the lesser region instead, even if that removes
  it. Rule 9 is about a label's last cells, so one that lasts elsewhere can still lose a whole piece.
- If it takes several gaps to remove a region, only as many change sides as it takes to keep a square
  of it, and those toward the regions that matter least. So a frame around four panes with four
  labels may last only around one of them.
- A gap stays unlabeled, even if a third region would fit in it.

### Smooth regions
- An unlabeled cell is no part of a smooth region, even one beside it. The losses call such cells "a
  smooth area".
- A smooth region doesn't stand in for a gap. Regions that feel alike stay a gap apart, even with a
  smooth one between them.
- Whether smooth regions touch goes by the converted picture. So a smooth speck that's absorbed does
  no harm, and a thin line that's absorbed parts nothing. The refusal gives both names and the place.
- Apart from rule 2, a smooth region needs no edge. It may run into the margin, a gap, or another
  smooth region beyond that gap.
- In a piece that's lost in a gap, each cell may have its own two regions that feel alike, so a piece
  where several gaps meet is lost too. Only regions with textures feel alike there, and what's beyond
  the border isn't an unlabeled cell. The refusal gives the first cell that the region would have
  owned, and no other textures or layout are tried.

### Refusals and mistakes
- If there are several reasons to refuse a picture, the first of these is given:
  1. The grid is narrower or shorter than the minimum width.
  2. An essential label has no cell in the grid.
  3. There's no room for the essential regions, or for the gaps between them.
  4. No region in the key would have a texture.
  5. Smooth regions would touch.
  6. An essential smooth region would be lost in a gap.
  7. The sheet is too small for the picture, or else for an entry of the key. A margin that leaves no
     room counts as this, and not as a mistake in the embosser's file.
- An unknown field in an input file is a mistake.

### The key and the losses
- Exploration starts at the region that matters most: essential ones, then by importance, then by
  drawn size. It goes on to the one that matters most among the neighbors of those explored, which
  are the regions with at most a gap's width between them.
- The key says that an essential region's thin parts are wider if it still owns a cell of one, or if
  the whole region was thin.
- In rule 8, depth is the distance from everything outside the piece, including unlabeled cells and
  what's beyond the border. Among equals, the place is the nearest to the piece's average row and
  column (each rounded down, and counting rows plus columns), then the topmost, then the leftmost.
- Pieces of one size go by their first cells in reading order, both for the key's place and for the
  places on the sheet.
- An ordinary label that has no cell in the grid is listed as removed.
- The same input always gives the same output.

### Sheets
- Only patterns that repeat into exactly the same surface count as one. One that's turned, mirrored or
  a dot different has to be listed in `confused`, even if a small region shows too little of it to tell.
- Braille is placed by its dots' edges: the first character's left column starts 6 mm from the swatch,
  and its top row starts level with the swatch's top.
- A number's last character needs its whole 6 mm inside the margins, though its dots span only 4.
- Each length is rounded to dots before any are added or compared: the sheet's sides, the margin, and
  each of the key's lengths. So a picture fits if its dots do, whatever its millimeters round to.
- A piece's place on the sheet is measured to its cell's exact center, which may be half way across a
  dot, and on the sheet as it's used.
- The sheets are PNG files with one bit for each dot. PNG records whole dots per meter, so the
  resolution is rounded to that.
- The line about the sheets is printed once the folder is saved. If it can't be, the run fails, but the
  folder stays.
