# Reviews

## 2027-01-07, at f170cd2

**No bug found.** Some gaps are listed below for the owner.

### What was tried

All of it was on the built program, with AVX-512.

- 6,000 random designs, with every pixel compared to a throwaway port of test/plain.stet in another
  language, which read the sheets with a standard PNG decoder. They mixed nudges, gains, meshes,
  overprints, hard edges, tones next to 0% and 100%, cells from 2 pixels to the widest, up to nine inks
  and 600 shapes, and the widest and tallest sheets. No pixel differed, and nothing panicked.
- Every square of 50 cells in 1,500 flat, nudged sheets with cells of 5 to 7 pixels, half of them with a
  mesh. The worst missed its tone by 0.8 points. With cells of 2 to 5 pixels, where nothing is promised,
  the worst of another 1,500 missed by 1.8.
- The 30 given cases, the edges of a nudge's N, odd numbers and ink names, other line endings and
  encodings, a design pasted in twice, and a polygon of five million corners.
- Signals at random moments, two runs at once, a limit on file size, and a link, pipe, folder or the
  design itself in a sheet's place. No sheet was ever left partial, and no other file was lost.
- Speed. slow/busy.sh matches README.md. At 24 x 36 in and 600 dpi with four inks, 500,000 circles,
  4,000 stops and 300 overprinted glows each took about 4 s or less. 50,000 stops took up to 15 s.

### For the owner to decide

README.md or NOTES.md names or allows each of these, except the second.

1. **Should a nudge move solids and bare paper?** This is NOTES.md's open question. With
   `nudge r 10% lighter`, `flat r 100%` gives the same file as without it, though the printed line says
   `nudged 10% lighter`. And with `nudge r 5% darker`, a radial glow that fades to 0% gets a visible rim.
2. **Should a second run into a folder wait for the first?** Two designs with the same two inks were run
   into one folder at nearly the same time. In 6 of 80 tries it ended with one sheet from each, and both
   runs exited with 0.
3. **Is a mix of old and new sheets acceptable after a run that fails?** Of 120 runs that were sent a
   signal, 5 left one new sheet beside an old one. With nine inks and a folder in the ninth sheet's
   place, the first eight are written before the exit with 3. Nothing in the folder marks the mix.
4. **Should holes be as even as dots?** At 600 dpi and 45 lpi with `mesh r 8% to 90%`, round dots at 8%
   have 13 to 16 pixels, but holes at 90% have 10 to 28. At 300 dpi they have 1 to 9. The smallest may
   clog, though the step wedge would show that.
5. **Does rule 12 allow specks?** With that mesh, `ink r dot diamond` and `flat r 44%` on 4 x 4 in at
   600 dpi, 7 of 32,000 cells have a loose speck, such as the one pixel at 1063,180. README.md allows
   those, but rule 12 says that no dot in a flat area is smaller than at the mesh's limit.
6. **Should a fade keep its dots whole?** With that mesh and round dots, a fade from 0% to 8% over half
   an inch cuts 48 of its 2,012 dots below the limit's 13 pixels, some to one pixel.
7. **Should `flat #orange` be refused?** It isn't a web color by README.md's rule, so it's read as `flat`
   and a comment. The shape silently becomes bare paper.

## 2027-01-07, a second review, at 4e93263

**One small bug,** which wastes disk space. No sheet was wrong. The seven gaps above still stand.

### Bug: a stopped run's hidden files stay, if it overlapped another run

With this as `poster`:

    sheet 24 x 36 in at 1200 dpi
    ink red
    mesh red 8% to 90%
    rectangle 0,0 24,36
    flat red 5%

start a second run while the first is writing, stop it, and then run again once both have ended:

    tmp/halftone poster out & sleep 0.05
    timeout 0.1 tmp/halftone poster out
    wait
    tmp/halftone poster out
    ls -A out

- **The right answer** is only red.png. NOTES.md says that a stopped run "leaves hidden unfinished
  files, which the next run with those inks clears away".
- **The program** also leaves `.red.png.0a2f100a84925829-2.saving~`, of about 20 MB. It was still there
  after three more good runs, in 10 tries of 10. SIGINT and SIGKILL do the same. Six overlapping runs
  of a two-ink design, all killed, left ten such files after the next run.
- A run that's stopped with no other going is cleared up as NOTES.md says. The file above went only
  when two runs overlapped again.

### What was tried

- 3,599 random designs in px, in and mm, against shapes, fades, overprints, nudges and gains worked
  out from README.md and NOTES.md, and not from the program's formulas. Each pixel of one ink lay
  between those of the flat sheets for the half percents around its coverage.
- A build with `--no-avx512` and one with `--dev` gave the same bytes on all of those. The first also
  did on the sample and the busy poster, where it met README.md's times for AVX2. It ran on a processor
  that has AVX-512. One, two and three cores gave the same bytes as four.
- 2,000 flat sheets past a mesh's limit, with cells from 2.3 pixels up. No round or diamond dot or hole
  was smaller than the smallest at the limit, and no whole sheet missed its coverage by 0.3 points.
- Loose pixels on 34,632 flat sheets, at common dpi and lpi and each whole percent at which a dot is
  four pixels. The worst had one in 600 cells.
- Errors injected into reads, writes, syncs, renames and locks, and too few threads or open files. No
  sheet was left partial, and only a failed rename left old beside new.
- A sheet of 4.5 GB, whose checksums and tones were right, and odd sizes read with libpng.
- Every halfway tenth in a nudge, a design from a pipe, linked folders, names that aren't UTF-8 or are
  too long, umasks, and a closed or full standard output.
- Speed at 24 x 36 in and 600 dpi. 3,600 rays, 5,000 rings, 10,000 crossing strips and 170,000 faded
  triangles each took under 4 s. 1,000 overprinted glows that each span the sheet, with a nudge, gain
  and mesh, took 14 s. At 1200 dpi, a fade from 69.99% to 70.01% with `gain` pairs of `1% as 70%` and
  `99% as 70%` took 19 s, against 1.3 s with no gain.

### For the owner to decide

8. **Should a renamed or removed ink's sheet be pointed out?** Rename `blue` to `navy` and run again,
   and blue.png stays beside navy.png with no warning. It could be burned as part of the job.
9. **Should adding an ink turn the others' screens?** `ink red` and `ink blue` get 22.5 and 52.5 degrees.
   Add `ink gold angle 45` below them, and they get 82.5 and 18.7. Screens that are already burned then
   don't match the new sheets, and only the printed lines show it.
10. **Should nearly equal angles be refused?** `angle 22.5` and `angle 22.6` at one lpi are accepted with
    no warning, though they'd print a moire pattern.
11. **Should a shape that draws nothing be pointed out?** On `sheet 1 x 1 in at 300 dpi`, both
    `rectangle 0.1,0.5 0.9,0.501` and `rectangle 10,10 90,90` give a clear sheet and exit with 0.
12. **Should a star be filled?** `polygon 300,470 420,880 100,620 500,620 180,880` has a bare middle.
    NOTES.md says so, but README.md doesn't.
13. **Should a byte that isn't UTF-8 be pointed out by its line?** A Latin-1 degree sign in a comment
    gives "it isn't UTF-8 text" and exit code 2, with no line.
14. **Should README.md list exit code 102?** That's the code when a thread can't be started, and at
    some limits on open files, such as `ulimit -n 16`. The old sheets were kept.
