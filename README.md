# halftone

halftone is a command for screen printers. You describe a picture's inks, shapes and color fades in a
text file, and it writes one black-and-white sheet for each ink, ready to burn onto a screen.

A screen either passes ink or blocks it, so a fade has to be broken into dots that grow and shrink.
halftone draws those dots, and turns each ink's grid of them to its own angle, so that the inks don't
clash when they're printed together.

## Your first sheets

The text file is called a design. This one is samples/postcard.txt, which has a gold sun on a sky that
fades from red to gold.

    sheet 100 x 150 mm at 600 dpi   # in, mm or px
    ink red
    ink gold lpi 35 angle 52.5 dot line

    rectangle 10,10 90,140          # X,Y from the top left corner
      linear 0,10 0,140
      stop 0%    red 100%
      stop 100%  red 10%  gold 100%

    circle 50,60 20
      flat gold 100%

Build the program, and then give it the design and a folder for the sheets. Run both commands from the
top of this project.

    stet build -o tmp/halftone
    tmp/halftone samples/postcard.txt tmp/sheets

The second command prints a line for each sheet:

    red.png: 2362 x 3543 pixels, 45 lpi at 22.5 degrees, round dots
    gold.png: 2362 x 3543 pixels, 35 lpi at 52.5 degrees, line dots

The sheets are now in tmp/sheets. Each is a one-bit PNG that records its resolution, and is black where
the ink goes. If the design has a mistake, the program names its line and writes nothing.

For a larger example, try samples/sunset.txt. Its four sheets of 20 million pixels take about a fiftieth
of a second on four cores.

## What you can rely on

It's proved that bare paper stays clear, that full strength prints solid, and that no two inks share an
angle. It's also proved that asking for a darker tone, and changing nothing else, takes ink from no
pixel, and that the fast drawing inks just the pixels that a simple rule does.

It's only tested that your design is read as you meant it, that the dots have the right size and shape,
and that the files are saved whole. [What's proved](#whats-proved) and
[What's only tested](#whats-only-tested) give the details.

## Writing a design

A **tone** is how much of an ink you ask for, from 0% to 100%. A **coverage** is the part of the sheet
that's black there, which is the same unless you [nudge the ink](#nudging-an-ink) or correct it for
[gain](#gain). An ink's dots stand in a grid of square **cells**, with one dot in each.

The `sheet` line comes first. It gives the width and height, the unit for every length in the design
(`in`, `mm` or `px`), and the pixels per inch. Indenting is optional, and `#` starts a comment, unless
it's a [web color](#web-colors-are-refused).

A design is UTF-8 text. A byte that isn't is a mistake on its line, even in a comment. It's reported
ahead of any other on that line, but after a bad line above it.

Each line after the `sheet` line is one of these.

| Line | Meaning |
|-|-|
| `ink NAME` | An ink, whose name has at most 251 characters. It may have `lpi N` (rows of dots per inch, 45 if left out), `angle N` (degrees counterclockwise) and `dot round`, `diamond` or `line` (round if left out) |
| `rectangle X,Y X,Y` | A shape, by two opposite corners |
| `circle X,Y RADIUS` | A shape, by its center |
| `polygon X,Y X,Y X,Y ...` | A shape, by its corners |
| `flat INK N% ...` | Gives the shape above it one color. With no inks, that's bare paper |
| `linear X,Y X,Y` | Gives it a gradient from one point to the other |
| `radial X,Y RADIUS` | Gives it a gradient outward from a center |
| `stop N% INK N% ...` | The color at that part of the gradient. Give two or more, in order. Two at one place make a hard edge |
| `overprint` | Where an ink is already darker under this shape, it stays so |
| `nudge INK N% darker` | [Moves](#nudging-an-ink) that ink's tones by N points. It may be `lighter` instead |
| `gain INK N% as N% ...` | What each coverage on the ink's sheet [prints as](#gain) |
| `mesh INK N% to N%` | The lightest and the darkest coverage that your [mesh holds](#mesh) |

An ink that a color doesn't name is at 0%. Shapes are drawn in order, and one that doesn't overprint
replaces every ink under it. Inks with no angle get 22.5, 52.5, 82.5 and 7.5 degrees, or others that
keep clear of the angles that you chose, and of every quarter turn from them. A design may have up
to 900 inks.

Two inks can't have the same angle, or ones that are quarter turns apart. But two with `dot line` may
cross, as at `angle 0` and `angle 90`, and clash only if they're equal or half turns apart. Each
crossed ink's sheet is the one that it would get alone.

A pixel whose center lies on a gradient's hard edge may take either color, so that edge can be ragged
by one pixel. A polygon's edge is exact.

### Things to watch for

The program doesn't warn you of any of these.

- Adding an ink can turn the screens of the inks that have no angle. So once your screens are burned,
  write each ink's printed angle into its line.
- Nearly equal angles, such as 22.5 and 22.6, are accepted, though they print a moire pattern.
- `flat #orange` is read as `flat` and a comment, so it gives bare paper.
- A shape that's off the sheet, or thinner than a pixel, may draw nothing.
- A star whose sides cross has a bare middle. To fill it, give the corners of its outline instead.

### Web colors are refused

A color is given by inks and tones, so `flat #ff8800` is a mistake, and not a comment.

- Only a line's first `#` counts, and only if something other than white space comes before it. A
  line that's all comment is never refused.
- Take the whole run of ASCII letters and digits directly after that `#`. If it's three to eight
  long, and all hex digits in either case, it's a web color. It needs no space before it.
- That's a mistake on any kind of line, and is reported ahead of any other on its line, except a byte
  that isn't UTF-8. The message gives the line and the color, the exit code is 1, and nothing is written.
- Every other `#` starts a comment. So `# fade` and `#sky` are comments, though `#fade` after other
  words is refused.

## Nudging an ink

    nudge pink 5% darker
    nudge navy 2.5% lighter

If a test print shows an ink a little weak or heavy, this adds N points to its tones or takes them
off, in flat colors and fades alike. So 40% nudged 5% darker is 45%. A result over 100% is 100%, and
one under 0% is 0%. It applies once, after blending and overprinting, and before gain and mesh.

**0% and 100% aren't nudged,** so bare paper stays clear and solids stay solid. That leaves an edge
where a fade reaches either. Nudged 5% darker, it goes from clear straight to 5%, and nudged 5%
lighter, from 95% straight to solid. To lighten a solid, give it a lower tone in its color.

N is from 0 to 50, and is rounded to a tenth before it's checked. The line is optional, and may stand
anywhere below its ink's line, once for each ink. The ink's printed line gains `, nudged 5% darker`,
ahead of any gain or mesh.

## Allowing for your mesh and press

    gain red 25% as 40%  50% as 70%  75% as 90%
    mesh red 8% to 90%

Each line is optional, may stand anywhere below its ink's line, once for each ink, and affects that
ink's whole sheet. Their percentages are rounded to a tenth before they're checked. The ink's printed
line then ends with `, corrected for gain` and `, held from 8% to 90%`, for whichever it has.

### Gain

Ink spreads, so tones print too dark. Each pair says that a coverage on the sheet prints as a tone.
Coverages must rise, and tones mustn't fall. `0% as 0%` and `100% as 100%` are implied and may be
written, but those two coverages can't print as anything else. Straight lines join the pairs.

Shapes are blended, overprinted and nudged first. Then each pixel gets the lowest coverage that prints
as its tone, except that 100% stays solid. Without `gain`, coverage is tone.

### Mesh

Tiny dots don't survive on a mesh, and tiny holes clog. In `mesh INK A% to B%`, A is from 0 to 30 and
B from 70 to 100. They're coverages, so they apply after gain.

- From A to B, pixels are as they'd be without it.
- Below A, dots get fewer instead of smaller. Each is absent, or has just the pixels that it has at
  A. The share that's kept is the coverage divided by A.
- Above B, each hole is filled, or is just as at B. The share that's kept is
  (100 - coverage) / (100 - B).
- On a line screen, a dot or a hole is one cell's length of line or gap.
- Those that are kept make a regular pattern, in which any block of 16 by 16 cells has its share to
  within eight. If a dot at A is about a pixel or less, or a line is thinner than one, some cells have
  none to keep, and those count too.

**That's so in a flat area.** Each pixel goes by its own tone, so a shape's edge or a fade may cut a
dot or a hole, and leave a piece that's smaller than your mesh holds.

**Holes vary in size more than dots do,** so the smallest may still clog. At 600 dpi and 45 lpi, round
dots at 8% have 13 to 16 pixels, but holes at 90% have about 10 to 28. A step wedge will show whether they
stay open.

### Getting both lines from a step wedge

samples/wedge.txt is a sheet of 8 x 10 in, with 42 flat patches. The first is bare paper.

     0%   1%   2%   3%   4%   5%
     6%   7%   8%  10%  12%  15%
    18%  20%  22%  25%  28%  30%
    35%  40%  45%  50%  55%  60%
    65%  70%  72%  75%  78%  80%
    82%  85%  88%  90%  92%  94%
    95%  96%  97%  98%  99% 100%

1. Give it the dpi, lpi, angle and dot that you'll use, but no `nudge`, `gain` or `mesh` line, and
   run `tmp/halftone samples/wedge.txt tmp/wedge`.
2. Print wedge.png on film at its actual size, with no scaling or color correction. Burn it and print
   it as you would the job, with the same mesh, ink, squeegee and stock, and let it dry.
3. **Mesh.** Under a loupe, find the lightest patch whose dots all printed, and the darkest whose holes
   all stayed open. If those are 8% and 90%, write `mesh red 8% to 90%`.
4. **Gain.** Measure the tone of those two patches, and of a few between them. Use a densitometer's
   dot area, with the paper as 0% and the last patch as 100%. Or scan the print at a high resolution,
   make it pure black and white, and take the part of each patch that's black.
5. Write each as its patch and then its measured tone, from the lightest to the darkest, as in
   `gain red 8% as 14%  25% as 40%  50% as 70%  75% as 90%  90% as 97%`. Leave out the patches beyond
   your mesh's limits, since their dots and holes won't be used.
6. To check them, add both lines to the wedge, with `wedge` as the ink, and print it again. Each patch
   should now measure its own percentage.

Do it again for another mesh, ink, stock or screen.

## How true the tones are

A cell is dpi divided by lpi pixels wide. **If it's at least five pixels,** any flat square that's 50
cells wide gets the coverage that prints as your tone, to within 1.5 percentage points. Finer screens
are accepted, but that isn't promised for them, and they look grainy. An ink whose cell is over
4,194,304 pixels wide is refused.

Your tone is first rounded to one of 32,768 steps, each 0.003 points. That only shows where a gain
has very different coverages print as nearly the same tone.

To get there, each dot is moved by up to half a pixel each way, and a line's thickness is rounded up
or down to whole pixels, a cell's length at a time. So a line or a gap that's thinner than a pixel
comes out as dashes, and where a dot would be about a pixel or less, some cells have none.

## How a run ends

The list of sheets is printed once they're all saved. The exit code says what happened.

| Code | Meaning |
|-|-|
| 0 | Every sheet was saved |
| 1 | The design has a mistake |
| 2 | The command line is wrong, the design can't be read, or a sheet would replace it |
| 3 | A sheet can't be written |
| 101 | The list of sheets can't be printed |
| 102 | A thread can't be started, or memory ran out |
| 141 | The list of sheets was printed to a closed pipe |

**If a run is stopped or fails, run it again.** Sheets are replaced one at a time, so it can leave old
ones beside new ones, and nothing in the folder shows which are which.

### Runs that share a folder

A run waits while another is writing to its folder, by whatever path, and then writes all of its own
sheets. Runs into different folders don't wait, and nor does a design with a mistake. A run that was
killed holds up no other, but one that's suspended does. Waiting prints nothing on standard output and
leaves no file. After ten seconds, a line on standard error says what it's waiting for. That line says
to end the other run, but you needn't, since the waiting run goes on by itself once the other is done.

Runs take turns by an `flock` on the folder, so they also wait for any other program that holds one.

**Turns can't be promised** in a folder that you can't list, or on a disk with no locks. There a run
writes its sheets without waiting, and no other waits for it. On a network disk, runs on different
machines may not wait for each other.

A run that's stopped leaves its unfinished sheets as hidden files, with names such as
`.red.png.0a2f100a84925829.saving~`. The next run that succeeds clears them all away, whatever their
inks. It knows them by that form of name, and leaves any that's still being written. Other files stay,
hidden or not, including a renamed ink's finished sheet.

**Clearing can't be promised** in a folder that you can't list or on a disk with no locks, or for a
file that you may not read or remove, such as another user's. Those files may stay, and the run still
succeeds.

## How it's fast

A busy poster of 24 x 36 in at 1200 dpi, with six inks and 2,000 shapes, takes 0.65 to 0.85 s and 8 MB
on four cores with AVX-512. Writing its 933 MB to the same disk takes 0.5 s by itself, and replacing
old sheets adds about 0.25 s. With only AVX2, the poster takes about 2.6 s.

With a gain and a mesh for every ink it takes 2 to 3.5 s, or about 8 s with only AVX2. With a nudge for
every ink it takes about 2 s, or 6 s with only AVX2, and with all three lines 2.5 to 4 s, or up to 10 s.
slow/busy.sh makes such a poster, and times it with and without them.

Sheets are drawn in tiles of 32 by 32 pixels, and a tile's row is one vector of 16-bit lanes.

1. src/cover.stet finds the shapes that show in each tile, once for all inks. src/outline.stet traces
   their edges.
2. src/fill.stet finds a plane that's near each shape's tones in the tile, and how far off it may be.
3. src/curve.stet and src/mesh.stet turn those tones into coverages, if the ink has their lines.
4. src/rough.stet compares rough thresholds with them. It leaves a pixel unsure if the errors could
   change the answer, which is about one in 1,000, and more with a nudge, a gain or a mesh.
5. src/press/queue.stet works those pixels out exactly, so the sheet is still the plain version's.

src/press.stet takes each block of tiles through those steps.

If a screen's cells are under 8 to 11 pixels wide, depending on its angle, or are over about 4,000,
every pixel is worked out exactly. That's several times slower.

## What's proved

`stet prove` checks each of these rules for every input.

**The fast drawing inks just the pixels that a simple rule does.** By that rule, each shape that covers
a pixel is painted in order, and any nudge, gain and mesh turn the resulting tone into a coverage. The
pixel is inked if that's above its threshold, a level that the screen sets for each pixel.

That holds for every screen, nudge, gain, mesh, shape, gradient and sheet size. So none of the
shortcuts in [How it's fast](#how-its-fast) changes a pixel, even by rounding. The rule is `Plate.inks`
in src/plate.stet, the claim is on `Press.draw_strip` in src/press.stet, and the lemmas are in
src/proofs/.

For each pixel that's drawn, with any nudge, gain and mesh:

- It's clear if every shape that shows there has the ink at 0%. In a gradient, that means at the stop
  on each side of the pixel, or at the nearest one if it's beyond them all.
- It's inked if a shape there has the ink at 100%, in the same sense, and no later shape replaces
  that one.
- Darkening any colors or stops, and changing nothing else, takes ink from no pixel.
- Compared with no nudge, a darker nudge takes ink from no pixel, and a lighter one adds ink to none.

For tones, which have 32,768 steps:

- In a color, 0% becomes no ink, 100% becomes full strength, and a higher percentage is never a
  lighter tone. Each is within a step of what it says.
- Each ink gets its own tone from each flat color and stop, or 0% where the color doesn't name it.
  The shapes keep their order and whether they overprint.
- A blend of two stops lies between their tones.
- A nudge moves each tone but 0% and 100% by its amount, to within a step, and stops at those two.
  Tones in whole tenths of a percent add up exactly, so 20% nudged 20% darker is the same as 40%.
- With a gain, a tone that's in one or more pairs gets the lowest of their coverages, except that 100%
  stays solid. Any other gets the coverage on the line between the pairs on each side, to half a step.

For screens and meshes:

- No two inks get the same angle, or ones that are half turns apart. Only two line screens can be a
  quarter turn apart.
- Angles are refused only if two that were asked for clash in that way, or there are over 900 inks.
  That's proved of the step that settles them, and only tested from your lines.
- Each ink gets the dot, lpi, nudge, gain and mesh that were read for it, and its angle if it asks for
  one. Its screen is made from just its dot, lpi and angle, and the sheet's dpi.
- With `mesh INK A% to B%`, a pixel whose coverage is from A to B is as it would be without it. Below A
  it's clear or as it is at A, and above B it's inked or as it is at B.
- The pattern that chooses which dots or holes a mesh keeps is even in any block of 16 by 16 cells.
  That each is then kept or left out whole is only tested.
- The pattern that rounds a line's thickness up or down is even over each run of eight cells.

For reading a design:

- A line with a web color is refused, by its number. Any other line is split into just the words
  before its first `#`.
- Reading a `nudge`, `gain` or `mesh` line changes no shape, and no ink but the one that it names. That
  the other inks' files then come out the same is only tested.

A sheet's file name is also proved to be at most 255 bytes, which is the most that usual disks take.

**Where the proofs stop.** Apart from those last three rules, they start from a design that's been read,
and end at rows of pixels in memory. So it's only tested that your lines are read as you meant, that
the files hold those pixels, and that the printed lines describe them. Nor do the proofs rule out a
crash, or a good design being refused.

They also take the formulas for screens and gradients as given. So it's only tested that dots have the
right size, shape, spacing and angle, and that a fade is even and in the right place.

## What's only tested

`stet test --scripts` runs the tests, which check each of these on examples.

- Each sheet is identical to the one that test/plain.stet draws pixel by pixel. That's a separate
  program from `Plate.inks`. It's compared on generated artwork, and on every pixel of the sunset poster
  and of 80 generated posters, as the built program writes them. Those have outlines that cross
  themselves, dozens of stops, huge cells, and angles that line up with the pixels. Half have gains
  and meshes, and a quarter have nudges.
- A sheet's rows are shared among the cores, and each is written to its place in its ink's file.
- [Tones are true](#how-true-the-tones-are) to 1.5 points, on generated screens that mostly line up with
  the pixels. That rests on the errors of a square's 2,500 cells canceling, as random ones would, so it
  isn't certain. On the finest screens, a miss would take about 8 standard deviations for dots, and 12
  for lines.
- The same 1.5 points hold past a mesh's limits, even on screens where the pattern of kept cells lines
  up with the pixels. The worst that a search of those found was 0.6.
- In a flat area, each dot or hole is whole or absent, and each block of 16 by 16 cells keeps its
  share. For diamonds in cells under 6.4 pixels, which may touch, the test is that no specks are added.
- In cells of five pixels or more, dots and lines are within a pixel of their exact shape (for round
  dots, that's tested below 39% and above 61%), and a line or a gap that's a pixel wide is unbroken.
  Once a dot is four pixels, fewer than one cell in 100 has a loose pixel of ink.
- Each sheet has the dot, lpi and angle that are printed for it. The plain version makes its own
  screen from the printed line, for those posters and for generated designs with up to ten inks and
  any dot, lpi, angle and dpi.
- A screen's spacing and angle are the ones that it was made from, at each of the 3,600 angles, to
  within rounding. That's under a twentieth of a degree for any cell that's accepted.
- A design's words are read as this page says, including the rules of `nudge`, `gain` and `mesh` lines
  and the widest cell, and every good design is accepted. Those three lines are printed as described.
- A percentage in one of those lines comes to the same step as it does in a color.
- A web color gets its own message, which comes ahead of its line's other mistakes, and nothing is then
  written. A whole design is the same with its comments as without.
- A byte that isn't UTF-8, or a name that's too long, is a mistake on its line. Of several mistakes, the
  right one is reported.
- Inks with no angle get the ones that this page gives, and a crossed ink's sheet is the one that it
  would get alone.
- Each sheet is a valid PNG.
- Runs that overlap leave the folder as if they had taken turns, and only wait when they should.
- Clearing up takes every stopped run's unfinished sheets, and no other file or sheet that's still being
  written.
- A kill, a power cut or a failing disk never leaves part of a sheet in place of a whole one.
- A disk that fills up, or fails at a sync, leaves the sheets that are written together all old or
  all new.

A round dot's rough thresholds are checked against the exact ones, at each of 16,385 distances, when
the program is built. Indexes and sums that the compiler couldn't prove safe are checked at run time.
