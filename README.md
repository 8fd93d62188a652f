# picture-notes

Tucks a catalog note into a grayscale photograph's lowest bits, and later removes it to restore the
exact original. The marked picture is all that it needs to do that.

Build it with `stet build`, which writes tmp/main. Then:

    $ tmp/main embed test/samples/sherd.pgm tmp/marked.pgm --note "SF 1042, trench 4"
    embedded 17 bytes at threshold 2
    $ tmp/main extract tmp/marked.pgm --restore tmp/original.pgm
    SF 1042, trench 4
    $ cmp test/samples/sherd.pgm tmp/original.pgm
    $ tmp/main embed tmp/marked.pgm tmp/corrected.pgm --replace --note "SF 1043, trench 4"
    removed a note of 17 bytes
    embedded 17 bytes at threshold 2

- Pictures are 8-bit binary PGM files (P5), or 8-bit or 16-bit TIFFs. A file's first bytes tell its
  kind, and what's written is of the same kind. A restored file matches the original byte for byte.
- A picture may come through a pipe, as /dev/stdin. **A supported picture, or a note, has to fit in
  memory.** A BigTIFF, or a file that's neither a PGM nor a TIFF, is refused at once, whatever its
  size. So is an unsupported PGM or TIFF whose header and tags are all in its first 64 KB. Any other
  file is read whole before it's refused.
- `--note-file FILE` takes the note from a file, which may hold any bytes. `extract` prints exactly
  those bytes, with no newline added. Without `--restore`, it only prints the note.
- `embed --replace` corrects a note. It takes out the picture's latest one, if it has any, so the
  new file is what restoring and then marking would give, in today's format. Without `--replace`,
  the old note stays underneath the new one, and restoring takes out one note at a time.
- With `--replace`, the new note can't be empty, so an unset variable can't wipe a find number.
- `--replace` can't take a note out of an altered picture, and refuses one if it can tell. But it
  can't always tell one from an unmarked picture, since an edit to the first 128 pixels can hide the
  old note. Turning, mirroring or cropping the top can do that, and so can a change of tone, even
  one step of brightness or contrast. The picture is then marked over its old note, and
  **`found no note to remove`** is printed in place of the "removed" line. If you expected a note,
  go back to the unedited picture.
- An option that's given twice is refused, even with the same value. Put two finds in one note.
- It never overwrites a file, so each output needs a new name.
- If another run is saving that name, it waits up to 5 seconds, and then exits with 3. On a disk
  with no locks, such as some network folders, an interrupted save looks the same. If no other run
  is saving it, remove the hidden `.saving~` file beside the output, and try again.
- On a disk with neither hard links nor a rename that refuses to replace, a file that another
  program creates just as the output gets its name can be lost.
- A disk's fault can give exit code 3 with a complete picture saved.
- A marked or restored picture is made to be passed on, so it gets the permissions of any new file,
  even if its source was private.
- Cropping, retouching, lossy compression or a new width or height destroys a note. An edited
  picture gives no note, since its find number would mislead. A note isn't encrypted or signed.
- Pictures that an earlier version marked are still read, but **their shape can't be checked**: with
  the width and height swapped, one still gives its note, and an "original" with scrambled rows. To
  protect one, restore it, look at it, and mark it again. `--replace` records whatever shape it has
  now, so look at it first there too. Earlier versions can't read new marks.

| Exit code | Meaning |
|-|-|
| 1 | The note won't fit (the message says what would), there's no note, or the picture was altered |
| 2 | A wrong or repeated option, an empty note with `--replace`, or an input that can't be read or isn't a supported picture |
| 3 | An output couldn't be written, or its name is taken or busy |

## TIFF

- The first picture has to be uncompressed grayscale in strips, with one unsigned sample of 8 or 16
  bits for each pixel. It may have either byte order, and zero as black or as white. Only its pixels
  change, so tags, thumbnails and further pages are kept.
- The note belongs to the picture, and survives any lossless saving at the same depth: other strips,
  the other byte order, zero as white with the values inverted, or 8-bit PGM to TIFF and back.
  `--restore` then writes that file, with the original pixels. Other tags, orientation among them,
  can be edited.
- Relabelling the depth, or which end is black, gives no note.
- In 16 bits, a threshold counts steps of 1 in 65535. So a grainy 16-bit picture holds much less
  than its 8-bit copy would, since few of its neighboring pixels are within 32 steps.
- White is 65535 in any 16-bit TIFF, so a 12-bit picture in one can pass 4095 while it's marked.
- Any other TIFF exits with 2, and the message says why: "compressed", "color", "tiled", "BigTIFF",
  "bits" or "FillOrder 2". So does a "damaged" one, which includes pixels that share a byte with
  other pixels, the header, the first directory or the value of one of its tags.
- `embed` also exits with 2, and says "thumbnail", if the first picture is labelled as a reduced
  copy: its NewSubfileType is odd, or its SubfileType is 2. Save the photograph as the first
  picture. `extract` still reads and restores such a file that's already marked.

## How it works

Neighboring pixels are paired. A pair whose difference is small has it doubled, which makes room for
one bit, and larger differences move aside. What counts as small is the first of the thresholds 1,
2, 3, 4, 6, 8, 12, 16, 24 and 32 at which the note fits. No pixel changes by more than half the
threshold, rounded up, and marking stops where the note and its bookkeeping end. A smooth picture
holds nearly a byte for every 16 pixels. Pure black, pure white and pure noise hold nothing.

The format is described at the top of src/header.stet, src/notes.stet, src/sweeps.stet and
src/pairs.stet. Vector shuffles split 32 pairs at a time (src/blocks.stet), and mask expansion deals
the bits to them (src/dealing.stet). A 100-megapixel picture takes about 0.2 s either way, even with
a 4.5 MB note, and a PGM is held in memory once.

A TIFF's pixels are gathered from its strips as brightnesses, marked by the same code, and put back
(src/tiff_notes.stet). With 100 megapixels of 16 bits and one row to a strip, that takes about 0.5
s, and three times the file's size in memory. Replacing a note takes at most about as long as
extracting and embedding together.

## What's proved

These hold for any pixels of 8 or 16 bits and any note, on the vector code that really runs. The
claims are on `embed`, `extract` and `comes_back` in src/notes.stet.

- If a note goes in, the marked pixels alone give back that exact note and every original pixel,
  in the shape that they were marked in. Pixels in the earlier format do so in any shape.
- The same pixels in any other shape are always refused, unless they're in the earlier format.
- No pixel of the picture moves by more than half the threshold, rounded up, so none wraps around.
- A note goes in if it fits at any tried threshold, and takes the gentlest of those. It *fits* if
  marking could stop after some block of 32 pairs, with a carrier for each bit of the note and of
  its bookkeeping.
- The carriers are exactly the pairs with a small difference, unless their mean is too near black or
  white. A pair costs a bit of bookkeeping only if moving it apart twice would pass black or white.
  These two claims are in src/pairs.stet.
- A note that doesn't fit is refused, and leaves the pixels alone. The room that the refusal names
  is exact: every note up to that size fits, and no larger one does.
- Every extraction checks the note and the original against a checksum that's hidden in the picture,
  and gives out nothing unless they match. It's a CRC-32, which in today's format covers the shape
  too. It doesn't cover a file's tags, comments, thumbnails or further pages.
- No pixels, however damaged or forged, can make embedding or extraction crash or hang, as long as
  there's enough memory.

These are about files, and their claims are in src/main.stet, src/pgm.stet, src/tiff.stet and
src/tiff_notes.stet. A file's pixels are those that its reader found. What a command may write and
print is proved. That it goes ahead, and doesn't refuse a good picture or note, is only tested.

- The program only ever asks to create a new file, and never to replace or remove one. If a note
  won't go in or come out, no file is written.
- A run that exits with 1 or 2 has saved nothing, and has printed no note or report on standard
  output.
- The note that goes in is exactly the bytes after `--note`, or all that the note's file holds.
- The new file is a copy of the one that you named, with its pixels marked, restored, or restored
  and then marked, and every other byte as it was. It goes under the name that you gave it.
- `--replace` restores the file once, just as `extract --restore` does, and then marks it, just as
  `embed` does. If it finds no note, it marks the file as it is. If it finds one that fails its
  check, it marks nothing. Without `--replace`, no note is taken out.
- `--replace` never saves an empty note. When it succeeds, its first words are "removed a note" if
  one came out, and "found no note to remove" if none did.
- `embed` never saves a TIFF that it found to be a thumbnail. Reading the labels is only tested.
- A replaced note leaves no trace: the new note goes into the very file that the old one went into.
  That's proved for a file that was marked in today's format, and hasn't been changed since.
- The shape that's recorded or checked is the one that the reader found.
- A command that succeeds has saved the file that was asked for. `extract` has then printed the note
  once, and nothing else, on standard output. `embed` prints nothing there until its file is saved.
- Changing a file's pixels never changes where they're found, their width and height, or whether
  the file can be read. So marking can't make a file unreadable.
- If a TIFF takes a note, the marked file gives back that exact note and the original file, byte for
  byte. Any TIFF with the same marked pixels, depth and shape gives the note and the original
  pixels.
- What's said above of the threshold, how far pixels move and the room holds of a TIFF's pixels.
- In a TIFF that's accepted, no pixel shares a byte with another, the header, the first directory or
  the value of one of its tags.
- A file that its reader accepts is never refused by the look at its first bytes, wherever those
  end, unless it's a thumbnail that's to be marked.
- No file can make either reader crash or hang, or put pixels past the file's end. Nor can any TIFF
  make marking or restoring crash or hang, as long as there's enough memory.

The claims' words are defined in src/streams.stet, src/counting.stet, src/marking.stet,
src/separators.stet and the end of src/spans.stet, and src/reversal.stet says why marking can be
undone. None of that is built into the program. The proofs trust Stet's compiler and standard
library.

## What's only tested or checked

- That the PGM reader takes a header to mean what the PGM format says is only tested. So is a run
  of both commands on whole files, up to 100 megapixels.
- That the TIFF reader takes a file to mean what TIFF 6.0 says is only tested, against a separate
  writer. That covers which files it accepts, where their strips and tags' values are, the byte
  order and which end is black. So it's only tested that saving a picture another way keeps its
  note, and that relabelling its depth or its black doesn't.
- The rest of the command is only tested: reading its options, refusing repeated ones and passing
  them to `embed` or `extract`, its other messages and its exit codes.
- That a very large unsupported file is refused at once, with the message that a small one gets, is
  tested on files of 40 GB and on pipes that never end.
- The claims about room take the list of thresholds from the code. It's tested against a plain
  version.
- That old pictures stay readable is tested, since the proofs only compare this version with
  itself. Each of the ten thresholds has a marked sample, and a fingerprint of every possible 8-bit
  pair. The 16-bit format has one marked sample. Replacing an earlier version's note is tested on a
  PGM and a TIFF.
- Edited pixels, and a new shape with fewer or more pixels, are caught by checking the checksum on
  every extraction. That misses about one accident in four billion, and doesn't catch forgery. Nor
  does it report an edit to just the few spare bits after a note, where the note and the original
  still come back exactly.
- That a crash, a full disk or a second run leaves no partial file under the output's name is tested
  in simulation. So is giving up on another run's save, without disturbing it. A disk with no locks
  is tested with strace standing in for one. It's only proved that each save is given a time limit
  for that wait.
