# picture-notes

This command is for an excavation that wants each find number to travel inside its photograph,
without permanently altering the evidence. It hides a note in the lowest bits of a grayscale
picture. From the marked picture alone, it can later read the note and restore the original file,
byte for byte.

It takes 8-bit binary PGM files (P5), and uncompressed grayscale TIFFs of 8 or 16 bits. It tells
them apart by their first bytes, and writes the same kind that it read. It never overwrites a file,
so each output needs a new name.

## Using it

Build it with `stet build`, which writes tmp/main. The examples below run in order, from the top of
the project.

### Mark a picture

`embed` writes a marked copy. The threshold that it reports says how gently the note went in: no
pixel has changed by more than half of it, rounded up.

    $ tmp/main embed test/samples/sherd.pgm tmp/marked.pgm --note "SF 1042, trench 4"
    embedded 17 bytes at threshold 2

To take the note from a file, which may hold any bytes, write `--note-file FILE` in place of
`--note`. If the note won't fit, nothing is written, and the message says how much would. An option
that's given twice is refused, even with the same value, so put two finds in one note.

### Read its note

`extract` prints exactly the note's bytes. It adds no newline, so this example adds one with `echo`.

    $ tmp/main extract tmp/marked.pgm; echo
    SF 1042, trench 4

### Restore the original

With `--restore`, it also writes the original. Here `cmp` prints nothing, since the files match.

    $ tmp/main extract tmp/marked.pgm --restore tmp/original.pgm; echo
    SF 1042, trench 4
    $ cmp test/samples/sherd.pgm tmp/original.pgm

### Correct a note

`embed --replace` takes out the picture's latest note, and puts in a new one. The new file is what
restoring and then marking would give.

    $ tmp/main embed tmp/marked.pgm tmp/corrected.pgm --replace --note "SF 1043, trench 4"
    removed a note of 17 bytes
    embedded 17 bytes at threshold 2

The new note can't be empty, so an unset variable can't wipe a find number. If the picture has no
note, it's simply marked, and the first line is **`found no note to remove`**. If you expected a
note, the picture may have been edited, so go back to the unedited one.

Without `--replace`, the old note stays underneath the new one, and restoring takes out one note at
a time, starting with the latest.

### When it fails

| Exit code | Meaning |
|-|-|
| 1 | The note won't fit, there's no note, or the picture was altered |
| 2 | A wrong or repeated option, an empty note with `--replace`, or an input that can't be read or isn't a supported picture |
| 3 | An output couldn't be written, or its name is taken or busy |

## Looking after a marked picture

Cropping, retouching, lossy compression or a new width or height destroys a note. An edited picture
gives no note, since its find number would mislead. A note isn't encrypted or signed, so it's no
proof against forgery.

A note survives any lossless saving at the same depth. That includes other strips, the other byte
order, zero as white with the values inverted, and going from an 8-bit PGM to TIFF and back.
`--restore` then writes that file, with the original pixels. A TIFF's other tags, orientation among
them, can be edited, but relabelling its depth or which end is black gives no note.

`--replace` can't take a note out of an edited picture, and refuses one if it can tell. But an edit
to the first 128 pixels can hide the old note, and the picture is then marked over it, as if it had
none. Turning, mirroring or cropping the top can do that, and so can a change of tone, even one step
of brightness or contrast.

## Limits

### Which TIFFs it takes

The first picture has to be uncompressed grayscale in strips, with one unsigned sample of 8 or 16
bits for each pixel. It may have either byte order, and zero as black or as white. Only its pixels
change, so tags, thumbnails and further pages are kept.

- Any other TIFF exits with 2, and the message says why: "compressed", "color", "tiled", "BigTIFF",
  "bits" or "FillOrder 2". So does a "damaged" one, which includes pixels that share a byte with
  other pixels, the header, the first directory or the value of one of its tags.
- `embed` also exits with 2, and says "thumbnail", if the first picture is labelled as a reduced
  copy: its NewSubfileType is odd, or its SubfileType is 2. Save the photograph as the first
  picture. `extract` still reads and restores such a file that's already marked.
- White is 65535 in any 16-bit TIFF, so a 12-bit picture in one can pass 4095 while it's marked.

### Room and memory

- A smooth picture holds nearly a byte for every 16 pixels. Pure black, pure white and pure noise
  hold nothing.
- In 16 bits, a threshold counts steps of 1 in 65535. So a grainy 16-bit picture holds much less
  than its 8-bit copy would, since few of its neighboring pixels are within 32 steps.
- A picture may come through a pipe, as /dev/stdin. Either way, **a supported picture, or a note,
  has to fit in memory.**
- A BigTIFF, or a file that's neither a PGM nor a TIFF, is refused at once, whatever its size. So is
  an unsupported PGM or TIFF whose header and tags are all in its first 64 KB. Any other file is
  read whole before it's refused.

### Pictures from an earlier version

These are still read, but **their shape can't be checked**. With the width and height swapped, one
still gives its note, and an "original" with scrambled rows. To protect one, restore it, look at it,
and mark it again. `--replace` marks it in today's format with whatever shape it has now, so look at
it first there too. Earlier versions can't read new marks.

### Saving

- A marked or restored picture is made to be passed on, so it gets the permissions of any new file,
  even if its source was private.
- If another run is saving the same name, the command waits up to 5 seconds, and then exits with 3.
  On a disk with no locks, such as some network folders, an interrupted save looks the same. If no
  other run is saving it, remove the hidden `.saving~` file beside the output, and try again.
- On a disk with neither hard links nor a rename that refuses to replace, a file that another
  program creates just as the output gets its name can be lost.
- A disk's fault can give exit code 3 with a complete picture saved.

## What's proved

The proofs are about the code that really runs, and hold for any note and any pixels of 8 or 16
bits. They trust Stet's compiler and standard library. A file's pixels and shape are those that its
reader found. What a command may write and print is proved. That it goes ahead, and doesn't refuse a
good picture or note, is only tested.

**Your note and your original come back.**
- If a note goes in, the marked pixels alone give back that exact note and every original pixel, in
  the shape that they were marked in. Pixels in the earlier format do so in any shape.
- The note that goes in is exactly the bytes after `--note`, or all that the note's file holds.
- Changing a file's pixels never changes where they're found, their width and height, or whether
  the file can be read. So marking can't make a file unreadable.
- If a TIFF takes a note, the marked file gives back that exact note and the original file, byte for
  byte. Any TIFF with the same marked pixels, depth and shape gives the note and the original
  pixels.
- A file that its reader accepts is never refused by the look at its first bytes, wherever those
  end, unless it's a thumbnail that's to be marked.

**Marking changes little.**
- The new file is a copy of the one that you named, with its pixels marked, restored, or restored
  and then marked, and every other byte as it was.
- No pixel moves by more than half the threshold, rounded up, so none wraps around.
- In a TIFF that's accepted, no pixel shares a byte with another, the header, the first directory or
  the value of one of its tags.
- `embed` never saves a TIFF that it found to be a thumbnail.

**A note goes in as gently as it can, if it fits.**
- A note goes into the pixels if it fits at any tried threshold, and takes the gentlest of those. It
  *fits* if marking could stop after some block of 32 pairs, with a pair to carry each bit of the
  note and of its bookkeeping.
- The pairs that carry a bit are exactly those with a small difference, unless their mean is too
  near black or white. A pair costs a bit of bookkeeping only if moving it apart twice would pass
  black or white.
- A note that doesn't fit is refused, and leaves the pixels alone. The room that the refusal names
  is exact: every note up to that size fits, and no larger one does.

**A picture is checked before it gives up its note.**
- Every extraction checks the note and the original against a checksum that's hidden in the picture,
  and gives out nothing unless they match. It's a CRC-32, which in today's format covers the shape
  too. It doesn't cover a file's tags, comments, thumbnails or further pages.
- The same pixels in any other shape are always refused, unless they're in the earlier format. The
  shape that's recorded or checked is the one that the reader found.

**A correction leaves no trace.**
- `--replace` restores the file once, just as `extract --restore` does, and then marks it, just as
  `embed` does. If it finds no note, it marks the file as it is. If it finds one that fails its
  check, it marks nothing. Without `--replace`, no note is taken out.
- The new note goes into the very file that the old one went into. That's proved for a file that was
  marked in today's format, and hasn't been changed since.
- `--replace` never saves an empty note. When it succeeds, its first words are "removed a note" if
  one came out, and "found no note to remove" if none did.

**Your files are left alone, and success means what it says.**
- The program only ever asks to create a new file, under the name that you gave it, and never to
  replace or remove one. If a note won't go in or come out, no file is written.
- A run that exits with 1 or 2 has saved nothing, and has printed no note or report on standard
  output.
- A command that succeeds has saved the file that was asked for. `extract` has then printed the note
  once, and nothing else, on standard output. `embed` prints nothing there until its file is saved.

**A damaged or forged picture can't crash it.**
- No file can make either reader crash or hang, or put pixels past the file's end.
- No pixels, and no TIFF, can make marking or restoring crash or hang, as long as there's enough
  memory.

## What's only tested or checked

**Reading the file formats.**
- That the PGM reader takes a header to mean what the PGM format says is only tested.
- That the TIFF reader takes a file to mean what TIFF 6.0 says is only tested, against a separate
  writer. That covers which files it accepts, where their strips and tags' values are, the byte
  order, which end is black and a thumbnail's labels. So it's only tested that saving a picture
  another way keeps its note, and that relabelling its depth or its black doesn't.
- That a very large unsupported file is refused at once, with the message that a small one gets, is
  tested on files of 40 GB and on pipes that never end.

**Noticing edits.** Edited pixels, and a new shape with fewer or more pixels, are caught by checking
the checksum on every extraction. That misses about one accident in four billion, and doesn't catch
forgery. Nor does it report an edit to just the few spare bits after a note, where the note and the
original still come back exactly.

**Old pictures.** That they stay readable is tested, since the proofs only compare this version with
itself. Each of the ten thresholds has a marked sample, and a fingerprint of every possible 8-bit
pair. The 16-bit format has one marked sample. Replacing an earlier version's note is tested on a
PGM and a TIFF.

**Saving.** That a crash, a full disk or a second run leaves no partial file under the output's name
is tested in simulation. So is giving up on another run's save, without disturbing it. A disk with
no locks is tested with strace standing in for one. It's only proved that each save is given a time
limit for that wait.

**The rest of the command.** Reading its options, refusing repeated ones and passing them to `embed`
or `extract` are only tested, as are its other messages and its exit codes. So is a run of both
commands on whole files, up to 100 megapixels. The claims about room take the list of thresholds
from the code, and that's tested against a plain version.

## How it works

Neighboring pixels are paired. A pair whose difference is small has it doubled, which makes room for
one bit, and larger differences move aside. What counts as small is the first of the thresholds 1,
2, 3, 4, 6, 8, 12, 16, 24 and 32 at which the note fits. Marking stops where the note and its
bookkeeping end.

Vector shuffles split 32 pairs at a time, and mask expansion deals the bits to them. A 100-megapixel
PGM takes about 0.2 s either way, even with a 4.5 MB note, and is held in memory once. A TIFF's
pixels are gathered from its strips as brightnesses, marked by the same code, and put back. With 100
megapixels of 16 bits and one row to a strip, that takes about 0.5 s, and three times the file's
size in memory. Replacing a note takes at most about as long as extracting and embedding together.

Each claim stands on the function that it's about. These are the places to start reading in src/:

| For | Read |
|-|-|
| The command, and what it saves and prints | main.stet |
| Marking, restoring and correcting a file of either kind | pictures.stet, then pgm_notes.stet and tiff_notes.stet |
| Finding a file's pixels, or refusing it | pgm.stet, tiff.stet, directories.stet and thumbnails.stet |
| The format, and the claims about pixels | header.stet, notes.stet, sweeps.stet and pairs.stet |
| The vector code | blocks.stet and dealing.stet |
| The claims' words, which aren't built into the program | streams.stet, counting.stet, marking.stet, separators.stet and the end of spans.stet |
| Why marking can be undone | reversal.stet |
| The command's tests, by subject | end_to_end/ |
