# Notes

## Open questions about the spec
- **Do the same two regions have to flank all of a piece that's lost in a gap?** I took it that they
  don't. Each cell may have its own two, so a piece where several gaps meet is lost too.

## Rules that must always hold
1. Regions that touch never feel alike. If their textures are the same or easily confused, a smooth
   gap lies between them.
2. An essential region is never absorbed. If it can't be kept, the picture is refused.
3. Nothing is raised that's too narrow for a fingertip.
4. Every label that I gave is in either the key or the list of losses.
5. A region keeps its cells where it's wide enough, unless an essential region or a gap needs them.
6. Every detail that was removed is described.
7. I get all of the output or none, and no file of mine is overwritten.
8. The key's place is as deep inside the region's largest piece as any cell.
9. A gap never removes a region for one that matters less.
10. An essential region is raised at most the minimum width from a cell where it was drawn. Only where
    another essential region pushes it may it be farther, and never beyond 2 × minimum width + gap.
11. An essential region takes a patch's cells only to be widened, or when another essential region
    pushes it there. A *patch* is any square of the minimum width whose cells were all drawn as thin
    parts of ordinary regions.
12. The sheet shows exactly the converted picture, at true size, with nothing raised in a smooth cell
    or a margin.
13. Regions that touch never feel alike on the sheet.
14. Every region in the key has exactly one swatch, which feels as the region does.
15. Nothing is raised on a region that I marked smooth.
16. A smooth region is in either the key or the losses, like any other.
17. Widening takes from the less important side, unless the picture is so crowded that it can't.
18. An essential smooth region is never lost in a gap. The picture is refused instead.
19. The losses never blame an essential region when none is near.

## Other rules that a user would notice
- A smooth region is shaped like any other, and may be essential. So where a rule says where a region
  is *raised*, for a smooth one that's where regions.txt has its label, and rule 15 is about those
  cells. Cells that it loses take their new region's texture, and those that it gains are flat.
- A *smooth cell* or *smooth area* has no label. It's no part of a smooth region, even one beside it.
- A smooth region takes no texture and needs no gap. It doesn't stand in for a gap either: regions that
  feel alike stay a gap apart, even with a smooth one between them.
- Smooth regions that would touch are refused, with both names and the place. What counts is the
  converted picture: a smooth speck that's absorbed does no harm, and a thin line that's absorbed
  parts nothing.
- Apart from rule 18, a smooth region needs no edge. It may run into the margin, a gap, or another
  smooth region beyond that gap.
- For rule 18, only regions with textures feel alike, and what's beyond the border isn't a cell with
  no label. Any other reason to refuse is given first. The place is the first cell that the region
  would have had, and no other textures or layout are tried.
- A picture is refused if no region in its key would have a texture, since nothing would be raised.
  That's the reason given even if smooth regions touch too.
- Regions touch if they meet at a side or at a corner. Distances count a diagonal step as one.
- A neck is never too narrow. Two wide parts may meet in a single cell or at a corner, and they count
  as one piece.
- An essential region may be pushed aside by another, as an iris is by a pupil, by up to the minimum
  width plus the gap. Only another essential region or smooth surface may take its cells.
- It's the label that's essential, and not each piece. A piece, even a wide one, can go wholly to
  another essential region if its label is raised within that distance, and the losses then list it.
- Where thin essential rings nest, as in a small eye, the outer one can break up and land outside
  the face, within rule 10.
- If essential regions are very crowded, a picture may be refused although some layout could keep
  it. The search tries a number of layouts, and not every possible one.
- A piece too small to feel joins the neighbor with the best mix of long border and close color.
  The smallest and least important go first, so a cluster of tiny details can merge and survive.
- Only essential regions are widened on purpose. A high importance alone doesn't save a thin one.
- A region loses wide parts only at its outskirts: within a gap of another region in the drawing, or
  within 2 × (minimum width + gap) of an essential one.
- At any slope or curve, a thin part takes no cell of a neighbor if it can be widened into less
  important ones alone. Where it can't, as inside a tight bend, each square takes as few as it can of
  the most important, and then of the next. An essential neighbor ranks above any ordinary one, and
  one that's mostly thin above any other. A neighbor's own thin parts may still be absorbed.
- For rule 17, a picture is crowded where another essential region or its gap is in the way. If
  sparing the neighbors leaves an essential region no room, that's given up for the whole picture.
- An essential region absorbs thin details within rules 10 and 11, even just part of one. Cells that
  it may not take merge with each other or with an ordinary neighbor, or else stay smooth.
- Pieces of one label may join when they're widened. Give them separate labels to keep them apart.
- All of a label's pieces feel the same. Regions share a texture only when textures run out or to
  avoid a gap. Textures are chosen before gaps are cut, so one can go unused if the gaps then change
  which regions are raised, or their neighbors.
- Colors are compared by how different they look (in Oklab). Two regions are made to share only if no
  texture falls out of use, and no neighbors need a gap that the least harmful choice doesn't give
  them. So a gap that can't be avoided stays where it is, even if it could go between closer colors.
- If the textures leave essential regions no room for their gaps, a second choice is tried before the
  picture is refused. It's made as if they'd absorbed every thin neighbor that they could, so such a
  neighbor may then get the first texture, and a gap.
- A gap is cut from an ordinary region before an essential one, and then from the one that's larger
  for its importance. What a gap leaves too narrow of an ordinary region is removed. A wide part
  isn't lost for a gap toward a neighbor that was removed itself.
- But if that would leave no cell of a label, for the sake of one that matters less (lower importance,
  then fewer drawn cells, then listed later), the gap is cut from the lesser one, even if that removes
  it. A label that lasts elsewhere can still lose a whole piece.
- If it takes several gaps to remove a region, only as many change sides as it takes to keep a square
  of it, and those toward the regions that matter least. So a frame around four panes with four
  labels may last only around one of them.
- A gap stays smooth, even if a third region would fit in it.
- Where a wide part was removed, its neighbors close the hole by up to the minimum width each.
- Cells that no neighbor can cover at the minimum width stay smooth, even where no gap is needed.
- Exploration starts at the region that matters most: essential ones, then by importance, then by
  drawn size. It goes on to the one that matters most among the neighbors of those explored, which
  are the regions with at most a gap's width between them.
- The key says that thin parts are wider if one is still raised where it was drawn, or if the whole
  region was thin.
- The key's place is the cell of the region's largest piece that's farthest from everything outside
  it, including smooth cells and what's beyond the border. Among equals, it's the nearest to the
  piece's average row and column (each rounded down, and counting rows plus columns), then the
  topmost, then the leftmost. Of two pieces of one size, the first in reading order is used.
- Each label is in exactly one of the key and the list of removed regions. Details that a surviving
  region lost go in a second list below that.
- A line of the losses says "made room for an essential region or a gap" only if another region that's
  essential is raised within the minimum width of any of its cells. Elsewhere it says "lay too close to
  a neighbor that felt alike".
- A run converts one picture, and writes two grids for it: one of labels and one of textures.
- A label that has no cell in the grid is listed as removed. If it's essential, the picture is refused.
- A grid that's narrower or shorter than the minimum width is refused.
- Rule 3 is about regions. A pattern's own dots and lines may be as fine as the embosser's file says.
- Only patterns that repeat into exactly the same surface count as one. One that's turned, mirrored or
  a dot different has to be listed in `confused`, even if a small region shows too little of it to tell.
- Braille is placed by its dots' edges: the first character's left column starts 6 mm from the swatch,
  and its top row starts level with the swatch's top.
- A number's last character needs its whole 6 mm inside the margins, though its dots span only 4.
- Each length is rounded to dots before any are added or compared: the sheet's sides, the margin, and
  each of the key's lengths. So a picture fits if its dots do, whatever its millimeters round to.
- A margin that leaves no room isn't a mistake in the embosser's file. The picture is refused.
- A picture that can't be converted is refused for that, before it's tried on the sheet.
- A piece's place on the sheet is measured to its cell's exact center, which may be half way across a
  dot, and on the sheet as it's used. Pieces of one size go by their first cells in reading order.
- The sheets are PNG files with one bit for each dot. PNG records whole dots per meter, so the
  resolution is rounded to that.
- The line about the sheets is printed once the folder is saved. If it can't be, the run fails, but the
  folder stays.
- An unknown field in an input file is an error. A color's transparency is ignored.
- The same input always gives the same output.
