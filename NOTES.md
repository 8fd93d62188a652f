# Notes

## Open questions
None.

## Rules that must always hold
1. From the marked picture alone, I get back my exact note and every original pixel, whatever its
   first pixels are, at either depth, and however the file lays them out.
2. No pixel of 8 or 16 bits wraps around: a bright one never turns dark, nor a dark one bright.
3. My picture is marked with the gentlest tried threshold that fits the note and its bookkeeping,
   at either depth.
4. A note that won't fit is refused, and nothing is written.
5. I'm never handed a wrong note or a wrong "original" from an unmarked or edited picture, nor any
   note or "original" from one whose width or height has changed. Only a picture that an earlier
   version marked (signature PN1) can't have its shape checked.
6. No file of mine is ever overwritten or left half written.
7. Every picture that an earlier version marked still gives back its exact note and original.
8. A marked TIFF differs from mine only in its first picture's pixels, and restoring it gives back
   my file byte for byte.
9. A replaced note leaves no trace. The new file is byte for byte what I'd get by restoring the
   picture and then marking that.
10. When `--replace` succeeds, the new note isn't empty, and I'm told whether an old one came out.
11. `--replace` refuses a picture that it can tell was altered (exit 1). Plain `embed` marks it.
12. A run that exits 1 or 2 writes no file, and prints nothing on standard output.

## Other rules
- A new format needs a new signature.
- The bookkeeping takes the first 128 pixels and 16 bytes of room, so even an empty note needs a
  picture of 384 pixels.
- The pixels start one whitespace byte after the header's 255, or after a comment that touches it.
  So with CR LF there, the LF counts as the first pixel, and the last byte is left after the pixels.
- Pixels are paired row after row, so in a picture of odd width, some pairs span two rows or strips.
- The PGM header, its comments and any bytes after the pixels are copied unchanged. Of those, the
  checksum covers only the width and height, so a note survives new spacing or comments.
- A marked PGM that's cut short is reported as altered (exit 1), since it looks just like one whose
  height was raised. One that's unmarked, marked PN1 or left with under 128 pixels is bad input
  (exit 2), and so is any file whose width or height isn't written as digits.
- A file that's refused by its first bytes gets the message that all of it would. Nothing more is
  read, so a program that's piping it may see a broken pipe.
- A picture is saved before anything is printed. If only the printing fails, the exit code is 3, and
  the saved picture stays.
- A run that's killed while it saves NAME may leave a hidden file, `.NAME.….saving~`, beside it. The
  next run that saves NAME removes it, if the disk has locks. Without them, it can't be told from a
  save that's still going on, and is left alone.
- A run waits up to 5 seconds for another's save of the same name, on any disk. Its own save takes
  as long as it needs.
- A marked picture can be marked again. Extraction removes the latest note, and leaves the picture
  as it was before that one.
- `embed --replace` takes out just the latest note, whichever version put it in, and marks what's
  left in today's format, with its threshold and room. A picture with no note is simply marked.
- `--replace` refuses an empty note before it looks at the picture. A note of only spaces or a
  newline isn't empty.
- A note that was taken out, even an empty one, gets a line such as `removed a note of 1,200 bytes`
  before the "embedded" line. If `--replace` found none, that line is `found no note to remove`.
  Nothing is printed unless the new file was saved.
- `--replace` finds a note only where `extract` would, and doesn't guess whether one is hidden.
- An edit that only changes the spare bits after a note goes unreported, since the note and the
  original still come back exactly.
- A TIFF's needed tags are those for its width, height, bits, compression, which end is black,
  samples, sample format, strip offsets, strip sizes and rows to a strip. Each may be a BYTE, a
  SHORT or a LONG. Another type is damage, as is an empty value, or 0 rows to a strip.
- Any other tag may be repeated, out of order, of an unknown type, or point past the file's end. So
  may a strip's size, as long as its rows are in the file.
- Only a TIFF's first directory is read. A further page that reuses the first one's strips shows the
  marked pixels too, until the file is restored.
- A thumbnail's label may be any type of whole number. If the tag is repeated, one such label is
  enough, and if it has several values, the first counts. `embed` names a thumbnail as such even if
  it's also altered or damaged.
- A TIFF with FillOrder 2 is refused (exit 2), since viewers reverse the bits of each of its bytes.
- A TIFF that's unsupported in several ways has them all named. Gray with an alpha channel counts as
  "color", and signed or floating-point samples as "bits".
- A TIFF whose new width or height scrambles the first 128 pixels, or leaves fewer, is reported as
  holding no note, and not as altered. Both are exit 1.
