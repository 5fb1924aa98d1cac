# halftone

Turns a written description of color gradients into one black-and-white halftone sheet for each ink,
ready to burn onto screens.

    stet build -o tmp/halftone
    tmp/halftone samples/sunset.txt tmp/sheets

That writes navy.png, pink.png, teal.png and yellow.png. Each is a one-bit PNG that records its
resolution, and is black where the ink goes. The sample's four sheets of 20 million pixels take about
a fiftieth of a second on four cores.

The exit code is 1 for a mistake in the design, 2 for a wrong command line or a design that can't be
read, and 3 if a sheet can't be written.

## A design

    sheet 100 x 150 mm at 600 dpi   # in, mm or px
    ink red
    ink gold lpi 35 angle 52.5 dot line

    rectangle 10,10 90,140          # X,Y from the top left corner
      linear 0,10 0,140
      stop 0%    red 100%
      stop 100%  red 10%  gold 100%

    circle 50,60 20
      flat gold 100%

The `sheet` line comes first. Indenting is optional, and `#` starts a comment.

| Line | Meaning |
|-|-|
| `ink NAME` | An ink. It may have `lpi N` (rows of dots per inch, 45 if left out), `angle N` (degrees counterclockwise) and `dot round`, `diamond` or `line` (round if left out) |
| `rectangle X,Y X,Y` | A shape, by two opposite corners |
| `circle X,Y RADIUS` | A shape, by its center |
| `polygon X,Y X,Y X,Y ...` | A shape, by its corners |
| `flat INK N% ...` | Gives the shape above it one color. With no inks, that's bare paper |
| `linear X,Y X,Y` | Gives it a gradient from one point to the other |
| `radial X,Y RADIUS` | Gives it a gradient outward from a center |
| `stop N% INK N% ...` | The color at that part of the gradient. Give two or more, in order. Two at one place make a hard edge |
| `overprint` | Where an ink is already darker under this shape, it stays so |

An ink that a color doesn't name is at 0%. Shapes are drawn in order, and one that doesn't overprint
replaces every ink under it. Inks with no angle get 22.5, 52.5, 82.5 and 7.5 degrees, or others that
keep clear of the angles that you chose.

## How true the tones are

A cell is dpi divided by lpi pixels wide. **If it's at least five pixels,** any flat square that's 50
cells wide gets the tone that you asked for, to within 1.5 percentage points. Finer screens are
accepted, but that isn't promised for them, and they look grainy.

To get there, each dot is moved by up to half a pixel each way, and a line's thickness is rounded up
or down to whole pixels, a cell's length at a time. So a line or a gap that's thinner than a pixel
comes out as dashes, and where a dot would be about a pixel or less, some cells have none.

## How it's fast

A busy poster of 24 x 36 in at 1200 dpi, with six inks and 2,000 shapes, takes 0.65 to 0.85 s and 8 MB
on four cores with AVX-512. Writing its 933 MB to the same disk takes 0.5 s by itself, and replacing
old sheets adds about 0.25 s. With only AVX2, the poster takes about 2.6 s.

Sheets are drawn in tiles of 32 by 32 pixels, and a tile's row is one vector of 16-bit lanes.

1. src/cover.stet finds the shapes that show in each tile, once for all inks.
2. src/fill.stet finds a plane that's near each shape's tones in the tile, and how far off it may be.
3. src/rough.stet compares rough thresholds with those tones. It leaves a pixel unsure if the errors
   could change the answer, which is about one in 1,000.
4. src/press.stet works those pixels out exactly, so the sheet is still the plain version's.

If a screen's cells are under 8 to 11 pixels wide, depending on its angle, or are over about 4,000,
every pixel is worked out exactly. That's several times slower.

## What's proved

- The SIMD code that screens a run of pixels exactly leaves a pixel clear at 0%, inks it at 100%, and
  keeps its ink at any darker tone. That holds for every screen and pixel. But that code draws only
  the finest and coarsest screens. For the others, these rules are only tested.
- A blend of two stops lies between their tones, and darkening either stop never lightens it.
- When angles are assigned, no two inks get the same one, or ones that are quarter turns apart, and
  an ink that asks for an angle gets it.

## What's only tested

- Each sheet is identical to the one that test/plain.stet draws pixel by pixel. That's compared on
  generated artwork, and on every pixel of the sample and of 20 generated posters, as the built
  program writes them.
- The errors of the planes and of the rough thresholds, which were worked out by hand. They're tested
  on generated gradients and screens, with each pixel at the two tones that are hardest to tell apart.
- Finding each pixel's tone from the shapes and stops. So for a whole design, the rules about clear,
  solid and darker areas are tested, on generated artwork.
- The 1.5 points above, at every tone, on generated screens that mostly line up with the pixels. It
  rests on the errors of a square's 2,500 cells canceling, as random ones would.
- On those screens, dots and lines are within a pixel of their exact shape (for round dots, that's
  tested below 39% and above 61%), and a line or a gap that's a pixel wide is unbroken. Once a dot is
  four pixels, fewer than one cell in 100 has a loose pixel of ink.
- Reading a design, which angles are chosen, and the PNG format.
- A kill, a power cut or a failing disk never leaves part of a sheet in place of a whole one.

Indexes and sums that the compiler couldn't prove safe are checked at run time.
