# Reviews

## 2027-01-09, at dc54fc5
No bug was found. Some gaps could hurt, and are listed below for the owner to decide.

### What was tried
- 4,800 runs of `embed` on 1,600 random pictures, with and without `--replace`, against a Python
  model that was written after reading the code, and so shares that reading. They covered PGM and
  both TIFF depths, all ten thresholds, notes of exactly the room and one byte more, up to three
  notes on top of each other in both formats, and saving another way between steps. Every file,
  threshold and room agreed, and every note and original came back.
- 4,800 files with damaged headers or directories. None crashed, and each that took a note came
  back.
- Every pixel of a marked test/samples/sherd.pgm, moved one step up and one down. All but one edit
  were refused. That one hit a spare bit (see NOTES.md), and the note and original were still exact.
- Odd notes, options and file names, a marked picture as a note, two pictures in one file, pipes,
  links, closed or full output, a file that's too large to save, 20 runs that write one name, kills
  during a save, and a picture that's replaced during a run.
- 100 megapixels of 16 bits (under 0.7 s), and a 4 GB TIFF with a 100 MB note (9 to 19 s).

### For the owner to decide
Each was seen in the built program, and follows from a rule or a gap that's already written down.

1. **`--replace` can leave the wrong number in a turned picture.** Mark sherd.pgm "SF 1024", turn
   its pixels by 180 degrees, and run `embed --replace --note "SF 1042"`. It exits 0, and the only
   sign is that there's no "removed" line. Restore the result and turn it back, and `extract` gives
   "SF 1024". Cropping the top row, or changing the first pixel by one step, also gets the picture
   marked as if it were new, so its "original" still has the old marks. Cropping the bottom row is
   refused as altered. Is a missing line enough warning, in a whole tray of finds?
2. **A TIFF whose thumbnail comes first has only the thumbnail marked.** With a 32 by 32 first
   picture that's labelled as a reduced copy (NewSubfileType 1), and the photograph second, `embed`
   exits 0 and leaves the photograph without a note. Should such a file be refused?
3. **Only the first picture is checked.** Black out the second page of a marked TIFF, and `extract
   --restore` exits 0, gives the note, and writes an "original" with the black page. Should
   README.md warn that a note doesn't vouch for further pages?
4. **`--replace` makes an earlier version's wrong shape look checked.** Swap the sides of a PN1
   picture from 72 by 48 to 48 by 72, and replace its note. The result is in today's format, and
   `extract --restore` gives its scrambled rows with exit 0. README.md says to look first, but the
   output doesn't say which pictures in a tray were old ones. Should it?
5. **A 12-bit picture in a 16-bit TIFF can pass its own white.** With all pixels 4095 and
   MaxSampleValue 4095, marking gives pixels of 4096, which software that keeps only 12 bits would
   show as black. The ticket says that white is 65535, and restoring is exact. Are there such scans?
6. **A PGM header with CR LF line ends shifts the pixels by one.** Rewriting a marked file's header
   that way gives "it holds no note". A file that was marked with such a header has its last byte
   unchecked, and loses its note if its line ends become LF. That's what the PGM format says, but
   should such a header be refused?
7. **Pixels may overlap a later page's directory.** Only the first directory is checked. A TIFF
   whose strip covers the second one is accepted, and marking changes that directory until the file
   is restored. Such a file is already damaged. Should it be refused?

## 2027-01-09, a second review, at b521aa7
Two small bugs were found, and neither loses data. No wrong note or wrong original was seen.

### Bugs
1. **A BigTIFF that's larger than memory crashes the command.** On a machine with 24 GB, run:

       printf 'II+\0\10\0\0\0\20\0\0\0\0\0\0\0' > big.tif
       truncate -s 40G big.tif
       tmp/main embed big.tif marked.tif --note x

   It should exit 2 with "it's a BigTIFF". README.md says so of any BigTIFF, and the TIFF ticket
   says that no file may make the command crash. BigTIFF is the format for very large pictures, such
   as a mosaic of a site. Instead it prints "The program ran out of memory" and a stack trace, and
   exits 102. `extract` crashes too, and so does `embed` with a sound BigTIFF of 200,000 by 100,000
   pixels, or with 40 GB that's no picture at all. At 6 GB the refusal is right, but takes 9.5 s and
   6 GB of memory.
2. **On a disk with no locks, the run after an interrupted save waits without end.** Some network
   folders have none. There's no such disk here, so strace gave its answers. In an empty folder,
   with a copy of sherd.pgm, interrupt a save as Ctrl-C would, and then run it again:

       no_locks='-o /dev/null -e inject=fcntl:error=ENOLCK:when=4+'
       strace $no_locks -e inject=fsync:signal=INT $PROGRAM embed sherd.pgm o.pgm --note x
       strace $no_locks $PROGRAM embed sherd.pgm o.pgm --note x

   NOTES.md says that the next run removes the hidden `.saving~` file, so it should save the
   picture, or at worst exit 3. Instead it says on standard error to remove that file, and waits. It
   was still waiting after 100 s, so a script for a whole tray would stall there. Once the file is
   removed by hand, the command works.

### What was tried
The first review's model, damaged files and one-pixel edits weren't repeated.
- 1,000 crops of six small photographs from Go's test data, made darker, lighter, flatter or
  harsher, as PGM and as TIFF of both depths. The 846 with any room took notes up to exactly that
  room, at all ten thresholds. Each came back, and `--replace` matched marking the original. Their
  16-bit values were made from 8-bit ones, and the TIFFs came from a script, not from a camera or a
  scanner.
- The same on the ordinary build, a release and a `--dev` build, which has no vector code, and a
  fifth of them under valgrind, which has no AVX-512. All wrote the same bytes.
- 14 kinds of edit to 12 marked photographs, such as brightness, contrast, mirroring, crops, padding
  and a new depth. `extract` refused them all. Thirty notes on top of each other all came back.
- Eight kinds of error at each file call of both commands (592 runs), and a kill at each call of
  `embed`. No partial picture was ever left under the output's name.
- Every character but NUL in a typed note, every allowed byte in the names of files and folders,
  names of up to 256 bytes, and notes that look like options.
- A pipe that stalls for 35 s, a named pipe, nonblocking output and a folder of 200,000 files.
- Four million strips in awkward orders, a 150 MB PGM header and 24 million flags (each under 1 s).

### For the owner to decide
These go on from the first review's seven. In 8 and 9, strace stood in for the disk.

8. **On some shared folders, another program's new file can be overwritten.** That takes a disk with
   neither hard links nor a rename that refuses to replace, and a file that's created under the
   output's name just before the picture gets it. With that instant stretched to 2 s, the other file
   was lost and `embed` exited 0, against rule 6. An ordinary disk gives exit 3, and so does a race
   with a second run of this command. `stet doc io.save_new` names the gap. Should README.md?
9. **Exit 3 can leave a complete picture, even when printing didn't fail.** If the disk fails as the
   folder is synced, `embed` says "the system reported an error", and the picture is there, so a
   second try finds its name taken. NOTES.md only mentions failed printing. Should it say this too?
10. **`--replace` swaps a find number for an empty note.** With `--note "$UNSET"`, or a note that's
    piped from a command that failed, it prints "embedded 0 bytes" and exits 0. The old file keeps
    its note, but a script may go on to delete that. Should an empty replacement be refused?
11. **Gap 1 also follows from everyday changes of tone.** After 5% more contrast, one step more
    brightness, a negative or a mirror image, `--replace` marked over the old note with exit 0 in
    all 48 tries. README.md's examples are turning and cropping. Should it name these too?
12. **A FillOrder of 2 is missed if its tag is written wrongly.** As a signed number, or as two
    values, it's ignored and the picture is marked. TIFF 6.0 asks for one SHORT, but a lenient
    viewer might still reverse the bits. Should such a file be refused?
13. **A note doesn't show that a photograph is untouched.** Restore one, black out part of it and
    mark it with the same note, and `extract --restore` exits 0. README.md says that notes aren't
    signed. Does anyone rely on them as a seal?
