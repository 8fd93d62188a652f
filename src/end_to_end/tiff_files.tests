// Marking and restoring TIFFs, and refusing those that aren't supported.
import server/scenarios { CommandResult, read_file_bytes, run_command, write_file }
import ../drafts { Field, Saving }
import ../main {
  contents, failed, marked_draft, photograph, picture_in, slope, with_marked_picture, with_samples,
  with_tool,
}

const archive_tiffs = embed "../../test/samples/tiffs-from-the-archive/"

test "a TIFF is known by its first bytes, has the same room, and comes back" (saving: Saving)
    with scenarios {
  original = concat([slope(each(8, 16)).saved(saving).bytes(), "a thumbnail"])
  with_tool(() => {
    write_file("scan.pgm", original)
    expect run_command("embed scan.pgm marked --note {"x".repeat(37)}")
      == failed(1, "the note won't fit: it has 37 bytes, and this picture has room for 36")
    expect run_command("extract scan.pgm") == failed(1, "scan.pgm: it holds no note")
    expect run_command("embed scan.pgm marked --note 'SF 1042'")
      == CommandResult { stdout: "embedded 7 bytes at threshold 1\n" }
    expect run_command("extract marked --restore back") == CommandResult { stdout: "SF 1042" }
    expect contents("back") == original
  })
}

test "a TIFF from another program takes a note and comes back, in 8 and 16 bits" with scenarios {
  (name, note, report) = each(
    ("unmarked-8-bit.tif", "SF 1042, rim", "embedded 12 bytes at threshold 2\n"),
    ("unmarked-16-bit.tif", "SF 1043, coin", "embedded 13 bytes at threshold 6\n"),
  )
  with_samples(archive_tiffs, () => {
    expect run_command("embed {name} marked --note '{note}'") == CommandResult { stdout: report }
    expect run_command("extract marked --restore back") == CommandResult { stdout: note }
    expect contents("back") == contents(name)
  })
}

test "a TIFF is marked as its PGM is, so a note survives going from one to the other" (
  saving: Saving,
) with scenarios {
  original = picture_in(photograph()).saved(saving).bytes()
  with_marked_picture(() => {
    write_file("dig.tif", original)
    expect run_command("embed dig.tif marked.tif --note x").exit_code == 0
    expect contents("marked.tif") == picture_in(contents("marked.pgm")).saved(saving).bytes()
  })
}

test "a note survives conversion to TIFF, but not a swap of width and height" with scenarios {
  with_samples(archive_tiffs, () => {
    expect run_command("extract converted.tif --restore back.tif")
      == CommandResult { stdout: "SF 77" }
    expect run_command("embed back.tif again.tif --note 'SF 77'").exit_code == 0
    expect contents("again.tif") == contents("converted.tif")

    expect run_command("extract sides-swapped.tif")
      == failed(1, "sides-swapped.tif: it has been altered since it was marked")
  })
}

test "a TIFF whose FillOrder of 2 is signed is marked" with scenarios {
  signed = slope(8).saved().plus(Field { tag: 266, values: [2], kind: 8, size: 2 })
  with_tool(() => {
    write_file("signed.tif", signed.bytes())
    expect run_command("embed signed.tif marked.tif --note 'SF 313'")
      == CommandResult { stdout: "embedded 6 bytes at threshold 1\n" }
  })
}

test "a TIFF that's refused says why, and nothing is written" with scenarios {
  sound = slope(16).saved()
  (file, message) = each(
    (copy "MM\0+".bytes, "isn't supported: it's a BigTIFF"),
    (
      sound.setting(259, [5]).setting(322, [16]).bytes(),
      "isn't supported: it's compressed; it's tiled",
    ),
    (
      sound.setting(262, [3]).bytes(),
      "isn't supported: it's in color, or otherwise isn't plain grayscale",
    ),
    (
      sound.setting(258, [12]).bytes(),
      "isn't supported: its samples aren't unsigned whole numbers of 8 or 16 bits",
    ),
    (
      sound.setting(266, [2]).bytes(),
      "isn't supported: the bits in its bytes are reversed (FillOrder 2)",
    ),
    (sound.without(256).bytes(), "is damaged: its ImageWidth tag is missing"),
    (copy "II*\0".bytes, "is damaged: its first directory is missing or cut off"),
  )
  with_tool(() => {
    write_file("a.tif", file)
    for arguments in [
      "embed a.tif out --note x",
      "embed a.tif out --note x --replace",
      "extract a.tif --restore out",
    ] {
      expect run_command(arguments) == failed(2, "a.tif: this TIFF {message}")
    }

    expect read_file_bytes("out") is none
  })
}

test "a TIFF with overlapping or compressed pixels is refused" with scenarios {
  (name, word) = each(("overlapping.tif", "damaged"), ("lzw.tif", "compressed"))
  with_samples(archive_tiffs, () => {
    outcome = run_command("embed {name} marked.tif --note 'SF 9'")
    expect outcome.exit_code == 2 and outcome.stdout == "" and outcome.stderr.contains(word)
    expect read_file_bytes("marked.tif") is none
  })
}
