# Notes

## Open questions
None.

## Rules that must always hold
1. Marking changes only my picture's pixels, and in a TIFF only its first picture's. From the marked
   file alone, I get back my exact note and my file, byte for byte. That holds whatever its first
   pixels are, at either depth, however the file lays them out, and whichever version marked it.
2. No pixel of 8 or 16 bits wraps around: a bright one never turns dark, nor a dark one bright.
3. My picture is marked with the gentlest tried threshold that fits the note and its bookkeeping,
   at either depth.
4. A note that won't fit is refused. Like any run that exits 1 or 2, that writes no file, and prints
   nothing on standard output.
5. I'm never handed a wrong note or a wrong "original" from an unmarked or edited picture, nor any
   note or "original" from one whose width or height has changed. Only a picture that an earlier
   version marked (signature PN1) can't have its shape checked.
6. No file of mine is ever overwritten or left half written. README.md names the one kind of disk
   where another program's new file can be lost.
7. A replaced note leaves no trace. The new file is byte for byte what I'd get by restoring the
   picture and then marking that.
8. When `--replace` succeeds, the new note isn't empty, and I'm told whether an old one came out.
9. `--replace` refuses a picture that it can tell was altered (exit 1). Plain `embed` marks it.

## Other rules
- A new format needs a new signature.
- The bookkeeping takes the first 128 pixels and 16 bytes of room, so even an empty note needs a
  picture of 384 pixels.
- The pixels start one whitespace byte after the header's 255, or after a comment that touches it.
  So with CR LF there, the LF counts as the first pixel, and the last byte is left after the pixels.
- Pixels are paired row after row, so in a picture of odd width, some pairs span two rows or strips.
- Of a PGM's header, the checksum covers only the width and height, so a note survives new spacing
  or comments.
- A marked PGM that's cut short is reported as altered (exit 1), since it looks just like one whose
  height was raised. One that's unmarked, marked PN1 or left with under 128 pixels is bad input
  (exit 2), and so is any file whose width or height isn't written as digits.
- Once a file is refused by its first bytes, nothing more is read, so a program that's piping it may
  see a broken pipe.
- A picture is saved before anything is printed. If only the printing fails, the exit code is 3, and
  the saved picture stays.
- A run that's killed while it saves NAME may leave a hidden file, `.NAME.….saving~`, beside it. The
  next run that saves NAME removes it, if the disk has locks. Without them, it can't be told from a
  save that's still going on, and is left alone.
- `--replace` refuses an empty note before it looks at the picture. A note of only spaces or a
  newline isn't empty.
- A TIFF's needed tags are those for its width, height, bits, compression, which end is black,
  samples, sample format, strip offsets, strip sizes and rows to a strip. Each may be a BYTE, a
  SHORT or a LONG. Another type is damage, as is an empty value, or 0 rows to a strip.
- Any other tag may be repeated, out of order, of an unknown type, or point past the file's end. So
  may a strip's size, as long as its rows are in the file.
- Only a TIFF's first directory is read. A further page that reuses the first one's strips shows the
  marked pixels too, until the file is restored. Pixels may also overlap a later page's directory,
  which marking then changes until the file is restored.
- A thumbnail's label may be any type of whole number. If the tag is repeated, one such label is
  enough, and if it has several values, the first counts. `embed` names a thumbnail as such even if
  it's also altered or damaged.
- A FillOrder tag that's signed, or has several values, is ignored.
- A TIFF that's unsupported in several ways has them all named. Gray with an alpha channel counts as
  "color", and signed or floating-point samples as "bits".
- A TIFF whose new width or height scrambles the first 128 pixels, or leaves fewer, is reported as
  holding no note, and not as altered. Both are exit 1.
