# Reviews

## 2027-01-09, at dc54fc5
No bug was found. Some gaps could hurt, and are listed below for the owner to decide.

### What was tried
- 4,800 runs of `embed` on 1,600 random pictures, with and without `--replace`, against a Python
  model that was written after reading the code, and so shares that reading. They covered PGM and
  both TIFF depths, all ten thresholds, notes of exactly the room and one byte more, up to three
  notes on top of each other in both formats, and saving another way between steps. Every file,
  threshold and room agreed, and every note and original came back.
- 4,800 files with damaged headers or directories. None crashed, and each that took a note came
  back.
- Every pixel of a marked test/samples/sherd.pgm, moved one step up and one down. All but one edit
  were refused. That one hit a spare bit (see NOTES.md), and the note and original were still exact.
- Odd notes, options and file names, a marked picture as a note, two pictures in one file, pipes,
  links, closed or full output, a file that's too large to save, 20 runs that write one name, kills
  during a save, and a picture that's replaced during a run.
- 100 megapixels of 16 bits (under 0.7 s), and a 4 GB TIFF with a 100 MB note (9 to 19 s).

### For the owner to decide
Each was seen in the built program, and follows from a rule or a gap that's already written down.

1. **`--replace` can leave the wrong number in a turned picture.** Mark sherd.pgm "SF 1024", turn
   its pixels by 180 degrees, and run `embed --replace --note "SF 1042"`. It exits 0, and the only
   sign is that there's no "removed" line. Restore the result and turn it back, and `extract` gives
   "SF 1024". Cropping the top row, or changing the first pixel by one step, also gets the picture
   marked as if it were new, so its "original" still has the old marks. Cropping the bottom row is
   refused as altered. Is a missing line enough warning, in a whole tray of finds?
2. **A TIFF whose thumbnail comes first has only the thumbnail marked.** With a 32 by 32 first
   picture that's labelled as a reduced copy (NewSubfileType 1), and the photograph second, `embed`
   exits 0 and leaves the photograph without a note. Should such a file be refused?
3. **Only the first picture is checked.** Black out the second page of a marked TIFF, and `extract
   --restore` exits 0, gives the note, and writes an "original" with the black page. Should
   README.md warn that a note doesn't vouch for further pages?
4. **`--replace` makes an earlier version's wrong shape look checked.** Swap the sides of a PN1
   picture from 72 by 48 to 48 by 72, and replace its note. The result is in today's format, and
   `extract --restore` gives its scrambled rows with exit 0. README.md says to look first, but the
   output doesn't say which pictures in a tray were old ones. Should it?
5. **A 12-bit picture in a 16-bit TIFF can pass its own white.** With all pixels 4095 and
   MaxSampleValue 4095, marking gives pixels of 4096, which software that keeps only 12 bits would
   show as black. The ticket says that white is 65535, and restoring is exact. Are there such scans?
6. **A PGM header with CR LF line ends shifts the pixels by one.** Rewriting a marked file's header
   that way gives "it holds no note". A file that was marked with such a header has its last byte
   unchecked, and loses its note if its line ends become LF. That's what the PGM format says, but
   should such a header be refused?
7. **Pixels may overlap a later page's directory.** Only the first directory is checked. A TIFF
   whose strip covers the second one is accepted, and marking changes that directory until the file
   is restored. Such a file is already damaged. Should it be refused?
