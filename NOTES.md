# Notes

## Rules that must always hold
1. Where I ask for none of an ink, its sheet is completely clear, and where I ask for full strength,
   it's solid, with any nudge, gain and mesh.
2. If I keep the screen, nudge, gain and mesh and ask for a darker tone, no pixel loses its ink.
3. Each sheet is exactly the one that a plain version draws, pixel by pixel, so a design always gives
   the same sheets.
4. No two of my inks share a screen angle, though two line screens may cross.
5. A flat square that's 50 cells wide gets the coverage that prints as my tone after any nudge, to 1.5
   percentage points. That holds for every dot, angle, tone, gain and mesh, anywhere on the sheet, if a
   cell is at least five pixels.
6. Each ink's sheet has the dot, lpi and angle that are printed for it. Dots stay compact and lines stay
   lines, with no spray of loose pixels between them.
7. In a flat area, no dot or hole is smaller than at my mesh's limit, unless an edge cuts it. The rare
   loose pixels that README.md describes aren't dots.
8. Nudging an ink darker takes ink from no pixel, nudging it lighter adds ink to none, and neither
   changes another ink's sheet.
9. A mistake in my design, such as a web color, is pointed out by its line, and nothing is written or
   replaced.
10. Adding or removing a comment that's accepted never changes a sheet.
11. I never get half of a sheet.
12. Runs that overlap and succeed leave the folder as if they had taken turns, if it can be locked.
13. Clearing up removes nothing but a stopped run's unfinished sheets.

## Other rules

### Reading a design
- Lengths are rounded to whole pixels. A radius or a gradient that rounds to nothing is refused.
- A length is at most 4,194,304 pixels, beyond which the gradients' arithmetic would lose pixels. The
  dpi is a whole number up to 50,000,000, about the most that a PNG can record.
- The lpi is from 1 to half of the dpi, so below 90 dpi each ink has to give its own.
- Angles are from -360 to 360, rounded to a tenth of a degree. A clash is reported on the later ink's
  line.
- An ink's name has only lower-case letters, digits, - and _. It's declared above its first use.
- A percentage in a `nudge`, `gain` or `mesh` line that's halfway between two tenths is rounded away
  from 0.
- Only the first bad line is reported. But clashing angles, a 901st ink, and a shape that lacks its
  color or stops are looked for once every line is read. A byte that isn't UTF-8 waits for those too, if
  the lines above it are wrong whatever follows them. So it doesn't wait for the nearest shape's color,
  or for a design to have an ink.
- Memory grows with inks times shapes, by about 70 bytes for each pair, and more for a gradient.

### Drawing
- A shape may reach off the sheet. Where a polygon encloses an area twice, that area is left out.
- A gradient keeps its first color before its first stop, and its last color after its last.
- Coverages have 32,768 steps, as tones do. A tone that's on the same step as a gain pair's gets that
  pair's coverage.
- A tone within half a step (0.0015 points) of 0% or 100% counts as that, and isn't nudged.
- Past a mesh's limits, the share of dots or holes that's kept has 1,024 steps. Dots that touch at the
  limit are still kept or left out one at a time.
- The dots of a flat area differ at their edges.
- Inks with no angle choose theirs in order, so reordering them can change their angles.
- An ink that no shape uses still gets a sheet, which is clear.
- A `nudge`, `gain` or `mesh` line is named in the ink's printed line even if it changes nothing.

### Saving
- The folder is made if it's missing.
- If a sheet would replace the design, nothing is written. Nor is a sheet written over a link, a folder
  or a pipe.
- Up to eight sheets are written together, beside the old ones, so the disk needs room for both. If
  one can't be written, none of those eight is replaced.
- Unfinished sheets are cleared before any new one is written, so a run that then fails has cleared them
  too. If the disk fails while they're being cleared, the exit code is 3 and no sheet is replaced.
- The PNGs aren't compressed, and take a byte for each eight pixels.
