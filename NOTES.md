# Notes

## Open questions
- Some printers burn every ink at one angle. SPEC.md says that each ink has its own, so a design
  that gives two inks the same angle is refused. Should that be allowed on request?

## Rules that must always hold
1. Where I ask for none of an ink, its sheet is completely clear.
2. Where I ask for an ink at full strength, its sheet is solid.
3. If I keep the screen settings and ask for a darker tone, no pixel loses its ink.
4. Each sheet is exactly the one that a plain version draws, pixel by pixel.
5. No two of my inks share a screen angle.
6. The dots cover about as much of the paper as the tone that I asked for.
7. A mistake in my design is pointed out by its line, and I never get half of a sheet.
