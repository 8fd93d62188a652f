# Samples

These files show that pictures which were marked in the past stay readable, so never regenerate or
edit one. No two of them have the same name.

| Where | What it's for |
|-|-|
| sherd\*, deep\* | A PGM and a 16-bit TIFF, with the marked files that a separate implementation made of them. sherd.txt is the PGM's note |
| thresholds/ | A picture for each threshold, before and after the first version marked it |
| tiffs-from-the-archive/ | The archive's TIFFs: two to mark, a marked one that was converted, and three to refuse |
| notes-to-replace/ | The owner's marked pictures, for `--replace` to correct |
| edits-after-marking/ | One of the owner's pictures: unmarked, marked "SF 1024" (unedited.pgm), and then edited in three ways |
