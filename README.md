# picture-notes

Tucks a catalog note into a grayscale photograph's lowest bits, and later removes it to restore the
exact original. The marked picture is all that it needs to do that.

Build it with `stet build`, which writes tmp/main. Then:

    $ tmp/main embed test/samples/sherd.pgm tmp/marked.pgm --note "SF 1042, trench 4"
    embedded 17 bytes at threshold 2
    $ tmp/main extract tmp/marked.pgm --restore tmp/original.pgm
    SF 1042, trench 4
    $ cmp test/samples/sherd.pgm tmp/original.pgm

- Pictures are 8-bit binary PGM files (P5). A restored file matches the original byte for byte.
- `--note-file FILE` takes the note from a file, which may hold any bytes. `extract` prints exactly
  those bytes, with no newline added. Without `--restore`, it only prints the note.
- An option that's given twice is refused, even with the same value. Put two finds in one note.
- It never overwrites a file, so each output needs a new name.
- A marked or restored picture is made to be passed on, so it gets the permissions of any new file,
  even if its source was private.
- Cropping, retouching, lossy compression or a new width or height destroys a note. An edited
  picture gives no note, since its find number would mislead. A note isn't encrypted or signed.
- Pictures that an earlier version marked are still read, but **their shape can't be checked**: with
  the width and height swapped, one still gives its note, and an "original" with scrambled rows. To
  protect one, restore it, look at it, and mark it again. Earlier versions can't read new marks.

| Exit code | Meaning |
|-|-|
| 1 | The note won't fit (the message says what would), there's no note, or the picture was altered |
| 2 | A wrong or repeated option, or an input that can't be read or isn't a supported picture |
| 3 | An output couldn't be written, or its name is taken |

## How it works

Neighboring pixels are paired. A pair whose difference is small has it doubled, which makes room for
one bit, and larger differences move aside. What counts as small is the first of the thresholds 1,
2, 3, 4, 6, 8, 12, 16, 24 and 32 at which the note fits. No pixel changes by more than half the
threshold, rounded up, and marking stops where the note and its bookkeeping end. A smooth picture
holds nearly a byte for every 16 pixels. Pure black, pure white and pure noise hold nothing.

The format is described at the top of src/header.stet, src/notes.stet, src/sweeps.stet and
src/pairs.stet. Vector shuffles split 32 pairs at a time (src/blocks.stet), and mask expansion deals
the bits to them (src/dealing.stet). A 100-megapixel picture takes about 0.2 s either way, even with
a 4.5 MB note, and is held in memory once.

## What's proved

These hold for any pixels and any note, on the vector code that really runs. The claims are on
`embed`, `extract` and `comes_back` in src/notes.stet.

- If a note goes in, the marked pixels alone give back that exact note and every original pixel,
  in the shape that they were marked in. Pixels in the earlier format do so in any shape.
- The same pixels in any other shape are always refused, unless they're in the earlier format.
- No pixel of the picture moves by more than half the threshold, rounded up, so none wraps around.
- A note goes in if it fits at any tried threshold, and takes the gentlest of those. It *fits* if
  marking could stop after some block of 32 pairs, with a carrier for each bit of the note and of
  its bookkeeping.
- The carriers are exactly the pairs with a small difference, unless their mean is too near black or
  white. A pair costs a bit of bookkeeping only if moving it apart twice would pass black or white.
  These two claims are in src/pairs.stet.
- A note that doesn't fit is refused, and leaves the pixels alone. The room that the refusal names
  is exact: every note up to that size fits, and no larger one does.
- Extraction gives out a note and an original only if they match the checksum in the picture's
  header. That's a CRC-32, which in today's format also covers the shape.
- No pixels, however damaged or forged, can make embedding or extraction crash or hang, as long as
  there's enough memory.

These are about files, and their claims are in src/main.stet and src/pgm.stet.

- The only call that writes a file is one that creates a new one. After a refusal, or a failed
  extraction, no file is written.
- The note that goes in is exactly the bytes after `--note`, or all that the note's file holds.
- A file that's written is the one that was named and read, with its pixels marked or restored, and
  every other byte as it was. It goes under the name that was given for it.
- The shape that's recorded or checked is the one that the PGM reader found.
- A command that succeeds has saved the file that was asked for. `extract` has then printed the note
  once, and nothing else, on standard output.
- The pixels' values never decide where the PGM reader finds them, what width and height it gives,
  or whether it accepts the file. So a marked file is read in the same place and shape.
- No file can make the PGM reader crash or hang, or point it past the file's end.

The claims' words are defined in src/streams.stet, src/counting.stet, src/marking.stet and
src/separators.stet, and src/reversal.stet says why marking can be undone. None of those is part of
the built program. The proofs trust Stet's compiler and standard library.

## What's only tested or checked

- That the PGM reader takes a header to mean what the PGM format says is only tested. So is a run
  of both commands on whole files, up to 100 megapixels.
- So is the rest of the command: reading its options, refusing repeated ones and passing them to
  `embed` or `extract`, its messages and its exit codes.
- The claims about room take the list of thresholds from the code. It's tested against a plain
  version.
- That old pictures stay readable is tested, since the proofs only compare this version with
  itself. Each of the ten thresholds has a marked sample, and a fingerprint of every possible pair.
- Edited pixels, and a new shape with fewer or more pixels, are caught by checking the checksum on
  every extraction. That misses about one accident in four billion, and doesn't catch forgery.
- That a crash, a full disk or a second run leaves no partial file under the output's name is tested
  in simulation.
