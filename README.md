# picture-notes

Tucks a catalog note into a grayscale photograph's lowest bits, and later removes it to restore the
exact original. The marked picture is all that it needs to do that.

Build it with `stet build`, which writes tmp/main. Then:

    $ tmp/main embed test/samples/sherd.pgm tmp/marked.pgm --note "SF 1042, trench 4"
    embedded 17 bytes at threshold 2
    $ tmp/main extract tmp/marked.pgm --restore tmp/original.pgm
    SF 1042, trench 4
    $ cmp test/samples/sherd.pgm tmp/original.pgm

- Pictures are 8-bit binary PGM files (P5). A restored file matches the original byte for byte.
- `--note-file FILE` takes the note from a file, which may hold any bytes. `extract` prints exactly
  those bytes, with no newline added. Without `--restore`, it only prints the note.
- It never overwrites a file, so each output needs a new name.
- Cropping, retouching or lossy compression destroys a note. It isn't encrypted or signed.

| Exit code | Meaning |
|-|-|
| 1 | The note won't fit (the message says what would), there's no note, or the picture was altered |
| 2 | A wrong option, or an input that can't be read or isn't a supported picture |
| 3 | An output couldn't be written, or its name is taken |

## How it works

Neighboring pixels are paired. A pair whose difference is small has it doubled, which makes room for
one bit, and larger differences move aside. What counts as small is the first of the thresholds 1,
2, 3, 4, 6, 8, 12, 16, 24 and 32 at which the note fits. No pixel changes by more than half the
threshold, rounded up, and marking stops where the note and its bookkeeping end. A smooth picture
holds nearly a byte for every 16 pixels. Pure black, pure white and pure noise hold nothing.

The format is described at the top of src/header.stet, src/notes.stet, src/sweeps.stet and
src/pairs.stet. Vector shuffles split 32 pairs at a time (src/blocks.stet), and mask expansion deals
the bits to them (src/dealing.stet). A 100-megapixel picture takes about 0.2 s either way, even with
a 4.5 MB note, and is held in memory once.

## What's proved

- For every pair of pixels, threshold and bit, marking moves neither pixel by more than half the
  threshold, rounded up, so neither wraps around.
- A marked pair shows whether it holds a bit, which bit, and whether it has a flag. With that flag,
  it's restored exactly.
- The chosen threshold is the gentlest of those tried that was found to have room, and the search
  gives up only if none was. Counting that room is only tested.
- A refused note leaves the pixels alone, and no file is written. The only call that writes a file
  is one that creates a new one.
- No file can make the PGM reader crash, or point it past the file's end.

## What's only tested or checked

- That a whole picture and its note come back is tested: against a plain version on generated
  pictures, on a sample that pins the format, and at 100 megapixels. That covers the vector code
  which splits the pairs and deals the bits.
- Every extraction checks the note and the restored pixels against a CRC-32 before it gives out
  either. That catches accidents, but not forgery.
- That a crash, a full disk or a second run leaves no partial output is tested in simulation.
