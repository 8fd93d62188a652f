# Notes

## Open questions
None.

## Rules that must always hold
1. From the marked picture alone, I get back my exact note and every original pixel, whatever its
   first pixels are.
2. No pixel wraps around: a bright one never turns dark, nor a dark one bright.
3. My picture is marked with the gentlest tried threshold that fits the note and its bookkeeping.
4. A note that won't fit is refused, and nothing is written.
5. I'm never handed a wrong note or a wrong "original" from an unmarked or edited picture, nor any
   note or "original" from one whose width or height has changed. Only a picture that an earlier
   version marked (signature PN1) can't have its shape checked.
6. No file of mine is ever overwritten or left half written.
7. Every picture that an earlier version marked still gives back its exact note and original.

## Other rules
- A new format needs a new signature.
- The bookkeeping takes the first 128 pixels and 16 bytes of room, so even an empty note needs a
  picture of 384 pixels.
- The pixels start one whitespace byte after the header's 255, or after a comment that touches it.
  So with CR LF there, the LF counts as the first pixel, and the last byte is left after the pixels.
- Pixels are paired in the file's order, so in a picture of odd width, some pairs span two rows.
- The PGM header, its comments and any bytes after the pixels are copied unchanged. Of those, the
  checksum covers only the width and height, so a note survives new spacing or comments.
- A marked file that's cut short is reported as altered (exit 1), since it looks just like one whose
  height was raised. One that's unmarked, marked PN1 or left with under 128 pixels is bad input
  (exit 2), and so is any file whose width or height isn't written as digits.
- A picture is saved before anything is printed. If only the printing fails, the exit code is 3, and
  the saved picture stays.
- A run that's killed while it saves NAME may leave a hidden file, `.NAME.….saving~`, beside it. The
  next run that saves NAME removes it.
- A marked picture can be marked again. Extraction removes the latest note, and leaves the picture
  as it was before that one.
- An edit that only changes the spare bits after a note goes unreported, since the note and the
  original still come back exactly.
