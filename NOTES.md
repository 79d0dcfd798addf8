# Notes

## Open questions about the spec
- **What does it take to keep an essential region?** Widening one sometimes has to push another
  aside, as a pupil does an iris, so "keeps every cell" would refuse most faces. Here it may move by
  up to the minimum width, and only another essential region or smooth surface may take its cells.
- **May a picture be refused although some layout could keep it?** Yes, if essential regions are
  very crowded. The search tries a number of layouts, and not every possible one.
- **May a label be in both the key and the losses?** Each label is in exactly one of the key and the
  list of removed regions. Details that a surviving region lost go in a second list below that.
- **Are "the new region grids" one for each picture?** A run converts one picture, and writes two
  grids for it: one of labels and one of textures.

## Rules that must always hold
1. Regions that touch never feel alike. If their textures are the same or easily confused, a smooth
   gap lies between them.
2. An essential region is never absorbed. If it can't be kept, the picture is refused.
3. Nothing is raised that's too narrow for a fingertip.
4. Every label that I gave is in either the key or the list of losses.
5. Every detail that was removed is described.
6. I get all of the output or none, and no file of mine is overwritten.
