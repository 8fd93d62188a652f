// Which edits to a marked picture keep its note, and how the others are refused.
import server/scenarios { CommandResult, read_file_bytes, run_command, write_file }
import ../drafts { Saving }
import ../main {
  contents, failed, marked_draft, old_picture, photograph, slope, with_marked_picture, with_tool,
}
import ../pgm

test "an unmarked or altered picture gives no note and no original" with scenarios {
  with_tool(() => {
    expect run_command("extract dig.pgm --restore back.pgm")
      == failed(1, "dig.pgm: it holds no note")

    _ = run_command("embed dig.pgm marked.pgm --note x")
    var altered = contents("marked.pgm")
    altered[altered.size - 2] += 1
    write_file("marked.pgm", altered)
    expect run_command("extract marked.pgm --restore back.pgm")
      == failed(1, "marked.pgm: it has been altered since it was marked")
    expect read_file_bytes("back.pgm") is none
  })
}

// Runs extract on a marked picture whose PGM header has been replaced.
fn extract_with_header(head: Str) -> CommandResult {
  marked = contents("marked.pgm")
  write_file("edited.pgm", concat([head, marked[pgm.find_raster(marked).start..]]))
  run_command("extract edited.pgm --restore back.pgm")
}

test "a note survives a new header that has the same shape" with scenarios {
  head = each("P5 40 24 255\n", "P5\n# 24 40\n040\t24 # high\r255# white\n")
  with_marked_picture(() => {
    expect extract_with_header(head) == CommandResult { stdout: "x" }
    original = photograph()
    expect read_file_bytes("back.pgm")
      == concat([head, original[pgm.find_raster(original).start..]])
  })
}

fn expect_refusal_of_header(head: Str) {
  refusal = failed(1, "edited.pgm: it has been altered since it was marked")
  expect extract_with_header(head) == refusal
  expect run_command("extract edited.pgm") == refusal
  expect read_file_bytes("back.pgm") is none
}

test "no other shape of the same pixels gives a note or an original" with scenarios {
  with_marked_picture(() => {
    for width in 1..=960 {
      if 960 % width == 0 and width != 40 {
        expect_refusal_of_header("P5 {width} {960 / width} 255\n")
      }
    }
  })
}

type Side = Int where 0 <= it <= 64

// Some of these have too few pixels to hold a note, and some have more than the file does.
test "any new width or height is refused as an edit" (width: Side, height: Side) with scenarios {
  if width == 40 and height == 24 { return }
  with_marked_picture(() => expect_refusal_of_header("P5 {width} {height} 255\n"))
}

test "a new width or height at any of the reader's limits is refused as an edit" with scenarios {
  side = each("0", "1", "127", "128", "961", "4294967296", "99999999999999999999")
  with_marked_picture(() => {
    for shape in ["{side} 1", "{side} 24", "40 {side}", "{side} {side}"] {
      expect_refusal_of_header("P5 {shape} 255\n")
    }
  })
}

test "a new header with fewer or more pixels gives no note and no original" with scenarios {
  head = each("P5 40 23 255\n", "P5 31 31 255\n")
  with_marked_picture(() => expect_refusal_of_header(head))
}

test "a marked picture that's cut short has been altered, but an unmarked one is bad input"
    with scenarios {
  with_marked_picture(() => {
    marked = contents("marked.pgm")
    write_file("cut.pgm", marked[..500])
    expect run_command("extract cut.pgm")
      == failed(1, "cut.pgm: it has been altered since it was marked")
    write_file("cut.pgm", photograph()[..500])
    expect run_command("extract cut.pgm")
      == failed(2, "cut.pgm: it has fewer pixels than its header says")
  })
}

test "without --replace, embed takes a marked picture that's cut short as bad input"
    with scenarios {
  with_marked_picture(() => {
    write_file("cut.pgm", contents("marked.pgm")[..600])
    expect run_command("embed cut.pgm out.pgm --note 'SF 312'")
      == failed(2, "cut.pgm: it has fewer pixels than its header says")
    expect read_file_bytes("out.pgm") is none
  })
}

test "a marked PGM with another value for white is unsupported, and not altered" with scenarios {
  with_marked_picture(() => {
    expect extract_with_header("P5 40 24 254\n")
      == failed(2, "edited.pgm: only 8-bit pictures, with 255 as white, are supported")
  })
}

test "an earlier version's picture is read as it always was, whatever its shape" with scenarios {
  (shape, expected) = each(
    ("33 31", CommandResult { stdout: "SF 1042, trench 4" }),
    ("31 33", CommandResult { stdout: "SF 1042, trench 4" }),
    ("33 30", failed(1, "edited.pgm: it has been altered since it was marked")),
    ("33 3", failed(1, "edited.pgm: it holds no note")),
    ("33 32", failed(2, "edited.pgm: it has fewer pixels than its header says")),
    ("33 0", failed(2, "edited.pgm: its PGM header is damaged")),
  )
  with_tool(() => {
    write_file("marked.pgm", old_picture)
    expect extract_with_header("P5 {shape} 255\n") == expected
  })
}

test "a cataloguer's edits to other tags keep the note, and are kept" with scenarios {
  bits = each(8, 16)
  with_tool(() => {
    write_file("edited", marked_draft(bits, Saving {}).without(270).setting(274, [6]).bytes())
    expect run_command("extract edited --restore back") == CommandResult { stdout: "x" }
    expect contents("back") == slope(bits).saved().without(270).setting(274, [6]).bytes()
  })
}

test "a new shape, depth or black gives no note and no file" with scenarios {
  altered = failed(1, "edited: it has been altered since it was marked")
  no_note = failed(1, "edited: it holds no note")
  too_short = failed(2, "edited: this TIFF is damaged: a strip is too short for its rows")
  (width, height, bits, photometric, expected) = each(
    (48, 20, 16, 1, altered),
    (40, 23, 16, 1, altered),
    (39, 24, 16, 1, altered),
    (40, 3, 16, 1, no_note),
    (40, 25, 16, 1, too_short),
    (40, 24, 8, 1, no_note),
    (80, 24, 8, 1, no_note),
    (40, 24, 16, 0, no_note),
  )
  saving = Saving { is_big_endian: each(false, true) }
  with_tool(() => {
    draft = marked_draft(16, saving).setting(256, [width]).setting(257, [height])
    write_file("edited", draft.setting(258, [bits]).setting(262, [photometric]).bytes())
    expect run_command("extract edited --restore back") == expected
    expect read_file_bytes("back") is none
  })
}

test "an 8-bit TIFF that's relabelled as 16 bits gives no note" with scenarios {
  with_tool(() => {
    write_file("edited", marked_draft(8, Saving {}).setting(256, [20]).setting(258, [16]).bytes())
    expect run_command("extract edited") == failed(1, "edited: it holds no note")
  })
}

test "an edit to a TIFF's last pixel gives no note and no file" with scenarios {
  bits = each(8, 16)
  with_tool(() => {
    var draft = marked_draft(bits, Saving {})
    draft.body[draft.body.size - 1] ^= 1
    write_file("edited", draft.bytes())
    expect run_command("extract edited --restore back")
      == failed(1, "edited: it has been altered since it was marked")
    expect read_file_bytes("back") is none
  })
}
