# Reviews

## 2027-01-07, at f170cd2

**No bug found.** Some gaps are listed below for the owner.

### What was tried

All of it was on the built program, with AVX-512.

- 6,000 random designs, with every pixel compared to a throwaway port of test/plain.stet in another
  language, which read the sheets with a standard PNG decoder. They mixed nudges, gains, meshes,
  overprints, hard edges, tones next to 0% and 100%, cells from 2 pixels to the widest, up to nine inks
  and 600 shapes, and the widest and tallest sheets. No pixel differed, and nothing panicked.
- Every square of 50 cells in 1,500 flat, nudged sheets with cells of 5 to 7 pixels, half of them with a
  mesh. The worst missed its tone by 0.8 points. With cells of 2 to 5 pixels, where nothing is promised,
  the worst of another 1,500 missed by 1.8.
- The 30 given cases, the edges of a nudge's N, odd numbers and ink names, other line endings and
  encodings, a design pasted in twice, and a polygon of five million corners.
- Signals at random moments, two runs at once, a limit on file size, and a link, pipe, folder or the
  design itself in a sheet's place. No sheet was ever left partial, and no other file was lost.
- Speed. slow/busy.sh matches README.md. At 24 x 36 in and 600 dpi with four inks, 500,000 circles,
  4,000 stops and 300 overprinted glows each took about 4 s or less. 50,000 stops took up to 15 s.

### For the owner to decide

README.md or NOTES.md names or allows each of these, except the second.

1. **Should a nudge move solids and bare paper?** This is NOTES.md's open question. With
   `nudge r 10% lighter`, `flat r 100%` gives the same file as without it, though the printed line says
   `nudged 10% lighter`. And with `nudge r 5% darker`, a radial glow that fades to 0% gets a visible rim.
2. **Should a second run into a folder wait for the first?** Two designs with the same two inks were run
   into one folder at nearly the same time. In 6 of 80 tries it ended with one sheet from each, and both
   runs exited with 0.
3. **Is a mix of old and new sheets acceptable after a run that fails?** Of 120 runs that were sent a
   signal, 5 left one new sheet beside an old one. With nine inks and a folder in the ninth sheet's
   place, the first eight are written before the exit with 3. Nothing in the folder marks the mix.
4. **Should holes be as even as dots?** At 600 dpi and 45 lpi with `mesh r 8% to 90%`, round dots at 8%
   have 13 to 16 pixels, but holes at 90% have 10 to 28. At 300 dpi they have 1 to 9. The smallest may
   clog, though the step wedge would show that.
5. **Does rule 12 allow specks?** With that mesh, `ink r dot diamond` and `flat r 44%` on 4 x 4 in at
   600 dpi, 7 of 32,000 cells have a loose speck, such as the one pixel at 1063,180. README.md allows
   those, but rule 12 says that no dot in a flat area is smaller than at the mesh's limit.
6. **Should a fade keep its dots whole?** With that mesh and round dots, a fade from 0% to 8% over half
   an inch cuts 48 of its 2,012 dots below the limit's 13 pixels, some to one pixel.
7. **Should `flat #orange` be refused?** It isn't a web color by README.md's rule, so it's read as `flat`
   and a comment. The shape silently becomes bare paper.
