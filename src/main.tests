// These tests run the real main on a simulated machine.
import server/scenarios {
  CommandResult, check_all_or_nothing, check_concurrent, main_host, read_file_bytes, run_command,
  set_disk_fault, start_command, write_file,
}
import ./drafts { Draft, Field, Picture, Saving }

// A gentle slope, with a comment before it and a stray byte after it. It has room for 36 bytes.
pub fn photograph() -> List<u8> {
  pixels = List.filled_by(40 * 24, at => u8(60 + at / 8))
  concat(["P5\n# trench 4\n40 24\n255\n", pixels, "\n"])
}

pub fn with_tool(scene: fn()) {
  scenarios.run(main, autostart: false, () => {
    write_file("dig.pgm", photograph())
    scene()
  })
}

pub fn with_marked_picture(scene: fn()) {
  with_tool(() => {
    expect run_command("embed dig.pgm marked.pgm --note x").exit_code == 0
    scene()
  })
}

// Adds the files of a folder in test/samples.
pub fn with_samples(folder: [(Str, [u8])], scene: fn()) {
  with_tool(() => {
    for (name, file) in folder {
      expect read_file_bytes(name) is none
      write_file(name, file)
    }

    scene()
  })
}

pub fn contents(name: Str) -> List<u8> { read_file_bytes(name) else panic("it was just written") }

pub fn failed(exit_code: u8, message: Str) -> CommandResult {
  CommandResult { exit_code, stderr: "picture-notes: {message}\n" }
}

test "the marked picture alone gives back the note and the very same file" with scenarios {
  with_tool(() => {
    expect run_command("embed dig.pgm marked.pgm --note 'SF 1042'")
      == CommandResult { stdout: "embedded 7 bytes at threshold 1\n" }
    expect read_file_bytes("dig.pgm") == photograph()
    write_file("dig.pgm", "gone")

    expect run_command("extract marked.pgm") == CommandResult { stdout: "SF 1042" }
    expect run_command("extract marked.pgm --restore back.pgm")
      == CommandResult { stdout: "SF 1042" }
    expect read_file_bytes("back.pgm") == photograph()
  })
}

test "a note comes back when marking turns the first pixels into a space and a line feed"
    with scenarios {
  head = "P5\n40 24\n255\n"
  corner = concat([head, [33, 11], List.filled(958, u8(90))])
  with_tool(() => {
    write_file("corner.pgm", corner)
    expect run_command("embed corner.pgm marked.pgm --note 'SF 9'")
      == CommandResult { stdout: "embedded 4 bytes at threshold 1\n" }
    marked = contents("marked.pgm")
    expect marked.starts_with("{head} \n")
    expect run_command("extract marked.pgm --restore back.pgm") == CommandResult { stdout: "SF 9" }
    expect read_file_bytes("back.pgm") == corner
  })
}

test "a note can come from a file, and can be empty" with scenarios {
  note = each("", "tesséra\r\n\0")
  with_tool(() => {
    write_file("note", note)
    expect run_command("embed dig.pgm marked.pgm --note-file note").exit_code == 0
    expect run_command("extract marked.pgm") == CommandResult { stdout: note }
  })
}

// The second is Latin-1, and the third is the character that std uses to escape that one's 0xe9.
test "a note on the command line comes back as the bytes that were typed" with scenarios {
  typed = each(copy "tesséra".bytes, concat(["tess", [0xe9], "ra"]), copy "\u{10fee9}".bytes)
  with_tool(() => {
    argument = system.decode_file_name(typed)
    expect run_command("embed dig.pgm marked.pgm --note '{argument}'").exit_code == 0

    var marked = contents("marked.pgm")
    raster = pgm.find_raster(marked)
    expect notes.extract(edit marked[raster.start..raster.end], raster.shape) == typed
  })
}

test "a note that won't fit is refused, and nothing is written" with scenarios {
  with_tool(() => {
    expect run_command("embed dig.pgm marked.pgm --note {"x".repeat(37)}")
      == failed(1, "the note won't fit: it has 37 bytes, and this picture has room for 36")
    write_file("dot.pgm", "P5 1 1 255\na")
    expect run_command("embed dot.pgm marked.pgm --note x")
      == failed(1, "the note won't fit: this picture has no room for any note")
    expect read_file_bytes("marked.pgm") is none

    expect run_command("embed dig.pgm marked.pgm --note {"x".repeat(36)}").exit_code == 0
  })
}

test "an unmarked or altered picture gives no note and no original" with scenarios {
  with_tool(() => {
    expect run_command("extract dig.pgm --restore back.pgm")
      == failed(1, "dig.pgm: it holds no note")

    _ = run_command("embed dig.pgm marked.pgm --note x")
    var altered = contents("marked.pgm")
    altered[altered.size - 2] += 1
    write_file("marked.pgm", altered)
    expect run_command("extract marked.pgm --restore back.pgm")
      == failed(1, "marked.pgm: it has been altered since it was marked")
    expect read_file_bytes("back.pgm") is none
  })
}

// Runs extract on a marked picture whose PGM header has been replaced.
fn extract_with_header(head: Str) -> CommandResult {
  marked = contents("marked.pgm")
  write_file("edited.pgm", concat([head, marked[pgm.find_raster(marked).start..]]))
  run_command("extract edited.pgm --restore back.pgm")
}

test "a note survives a new header that has the same shape" with scenarios {
  head = each("P5 40 24 255\n", "P5\n# 24 40\n040\t24 # high\r255# white\n")
  with_marked_picture(() => {
    expect extract_with_header(head) == CommandResult { stdout: "x" }
    original = photograph()
    expect read_file_bytes("back.pgm")
      == concat([head, original[pgm.find_raster(original).start..]])
  })
}

fn expect_refusal_of_header(head: Str) {
  refusal = failed(1, "edited.pgm: it has been altered since it was marked")
  expect extract_with_header(head) == refusal
  expect run_command("extract edited.pgm") == refusal
  expect read_file_bytes("back.pgm") is none
}

test "no other shape of the same pixels gives a note or an original" with scenarios {
  with_marked_picture(() => {
    for width in 1..=960 {
      if 960 % width == 0 and width != 40 {
        expect_refusal_of_header("P5 {width} {960 / width} 255\n")
      }
    }
  })
}

type Side = Int where 0 <= it <= 64

// Some of these have too few pixels to hold a note, and some have more than the file does.
test "any new width or height is refused as an edit" (width: Side, height: Side) with scenarios {
  if width == 40 and height == 24 { return }
  with_marked_picture(() => expect_refusal_of_header("P5 {width} {height} 255\n"))
}

test "a new width or height at any of the reader's limits is refused as an edit" with scenarios {
  side = each("0", "1", "127", "128", "961", "4294967296", "99999999999999999999")
  with_marked_picture(() => {
    for shape in ["{side} 1", "{side} 24", "40 {side}", "{side} {side}"] {
      expect_refusal_of_header("P5 {shape} 255\n")
    }
  })
}

test "a new header with fewer or more pixels gives no note and no original" with scenarios {
  head = each("P5 40 23 255\n", "P5 31 31 255\n")
  with_marked_picture(() => expect_refusal_of_header(head))
}

test "a marked picture that's cut short has been altered, but an unmarked one is bad input"
    with scenarios {
  with_marked_picture(() => {
    marked = contents("marked.pgm")
    write_file("cut.pgm", marked[..500])
    expect run_command("extract cut.pgm")
      == failed(1, "cut.pgm: it has been altered since it was marked")
    write_file("cut.pgm", photograph()[..500])
    expect run_command("extract cut.pgm")
      == failed(2, "cut.pgm: it has fewer pixels than its header says")
  })
}

test "a marked PGM with another value for white is unsupported, and not altered" with scenarios {
  with_marked_picture(() => {
    expect extract_with_header("P5 40 24 254\n")
      == failed(2, "edited.pgm: only 8-bit pictures, with 255 as white, are supported")
  })
}

// It's 33 by 31.
pub const old_picture: [u8] = embed "../test/samples/thresholds/01-marked.pgm"

test "an earlier version's picture is read as it always was, whatever its shape" with scenarios {
  (shape, expected) = each(
    ("33 31", CommandResult { stdout: "SF 1042, trench 4" }),
    ("31 33", CommandResult { stdout: "SF 1042, trench 4" }),
    ("33 30", failed(1, "edited.pgm: it has been altered since it was marked")),
    ("33 3", failed(1, "edited.pgm: it holds no note")),
    ("33 32", failed(2, "edited.pgm: it has fewer pixels than its header says")),
    ("33 0", failed(2, "edited.pgm: its PGM header is damaged")),
  )
  with_tool(() => {
    write_file("marked.pgm", old_picture)
    expect extract_with_header("P5 {shape} 255\n") == expected
  })
}

test "bad input and bad options exit with 2" with scenarios {
  with_tool(() => {
    write_file("a.txt", "hello")
    expect run_command("extract a.txt")
      == failed(2, "a.txt: it isn't a binary PGM picture (P5) or a TIFF")
    expect run_command("extract x") == failed(2, "x: no such file or folder")
    expect run_command("embed dig.pgm out --note-file x") == failed(2, "x: no such file or folder")
    for options in ["", "--note x --note-file a.txt"] {
      outcome = run_command("embed dig.pgm out {options}")
      expect outcome.exit_code == 2
      expect outcome.stderr.contains("give either --note or --note-file")
    }
  })
}

test "an option that's given twice is refused by name, and nothing is written" with scenarios {
  (option, arguments) = each(
    ("--note", "embed dig.pgm a.pgm --note 'SF 1042' --note 'SF 1043'"),
    ("--note", "embed --note=x dig.pgm a.pgm --note x"),
    ("--note-file", "embed dig.pgm a.pgm --note-file first --note-file second"),
    ("--replace", "embed marked.pgm a.pgm --replace --note x --replace"),
    ("--restore", "extract marked.pgm --restore a.pgm --restore b.pgm"),
    ("--restore", "extract --restore=a.pgm marked.pgm --restore a.pgm"),
  )
  with_marked_picture(() => {
    write_file("first", "SF 1042")
    write_file("second", "SF 1043")
    outcome = run_command(arguments)
    expect outcome.exit_code == 2 and outcome.stdout == ""
    expect outcome.stderr.contains("{option} was given twice")
    expect read_file_bytes("a.pgm") is none and read_file_bytes("b.pgm") is none
  })
}

// The slope of `photograph`, which in 16 bits crosses 256.
pub fn slope(bits: Int) -> Picture {
  darkest = if bits == 8 { 60 } else { 200 }
  Picture { width: 40, bits, levels: List.filled_by(40 * 24, at => darkest + at / 8) }
}

pub fn picture_in(file: [u8]) -> Picture {
  raster = pgm.find_raster(file)
  levels = file[raster.start..raster.end].map(pixel => Int(pixel))
  Picture { width: raster.shape.width, bits: 8, levels }
}

test "an earlier version's picture is still read as a TIFF" (saving: Saving) with scenarios {
  with_tool(() => {
    write_file("old.tif", picture_in(old_picture).saved(saving).bytes())
    expect run_command("extract old.tif") == CommandResult { stdout: "SF 1042, trench 4" }
  })
}

// Marks a picture in one strip, and returns it as a draft whose tags can be edited.
pub fn marked_draft(bits: Int, saving: Saving) -> Draft {
  draft = slope(bits).saved(saving)
  write_file("dig.tif", draft.bytes())
  expect run_command("embed dig.tif marked.tif --note x").exit_code == 0
  Draft { ..draft, body: contents("marked.tif")[8..draft.directory_start()] }
}

test "a cataloguer's edits to other tags keep the note, and are kept" with scenarios {
  bits = each(8, 16)
  with_tool(() => {
    write_file("edited", marked_draft(bits, Saving {}).without(270).setting(274, [6]).bytes())
    expect run_command("extract edited --restore back") == CommandResult { stdout: "x" }
    expect contents("back") == slope(bits).saved().without(270).setting(274, [6]).bytes()
  })
}

test "a new shape, depth or black gives no note and no file" with scenarios {
  altered = failed(1, "edited: it has been altered since it was marked")
  no_note = failed(1, "edited: it holds no note")
  too_short = failed(2, "edited: this TIFF is damaged: a strip is too short for its rows")
  (width, height, bits, photometric, expected) = each(
    (48, 20, 16, 1, altered),
    (40, 23, 16, 1, altered),
    (39, 24, 16, 1, altered),
    (40, 3, 16, 1, no_note),
    (40, 25, 16, 1, too_short),
    (40, 24, 8, 1, no_note),
    (80, 24, 8, 1, no_note),
    (40, 24, 16, 0, no_note),
  )
  saving = Saving { is_big_endian: each(false, true) }
  with_tool(() => {
    draft = marked_draft(16, saving).setting(256, [width]).setting(257, [height])
    write_file("edited", draft.setting(258, [bits]).setting(262, [photometric]).bytes())
    expect run_command("extract edited --restore back") == expected
    expect read_file_bytes("back") is none
  })
}

test "an 8-bit TIFF that's relabelled as 16 bits gives no note" with scenarios {
  with_tool(() => {
    write_file("edited", marked_draft(8, Saving {}).setting(256, [20]).setting(258, [16]).bytes())
    expect run_command("extract edited") == failed(1, "edited: it holds no note")
  })
}

test "an edit to a TIFF's last pixel gives no note and no file" with scenarios {
  bits = each(8, 16)
  with_tool(() => {
    var draft = marked_draft(bits, Saving {})
    draft.body[draft.body.size - 1] ^= 1
    write_file("edited", draft.bytes())
    expect run_command("extract edited --restore back")
      == failed(1, "edited: it has been altered since it was marked")
    expect read_file_bytes("back") is none
  })
}

test "--replace takes no value, and isn't for extract" with scenarios {
  (arguments, message) = each(
    ("embed marked.pgm out --note y --replace=true", "--replace doesn't take a value"),
    ("extract marked.pgm --restore out --replace", "unknown option --replace"),
  )
  with_marked_picture(() => {
    outcome = run_command(arguments)
    expect outcome.exit_code == 2 and outcome.stdout == "" and outcome.stderr.contains(message)
    expect read_file_bytes("out") is none
  })
}

test "a note or a file that's called --replace doesn't count as the option" with scenarios {
  with_marked_picture(() => {
    expect run_command("embed --replace --note=--replace marked.pgm -- --replace")
      == CommandResult { stdout: "removed a note of 1 byte\nembedded 9 bytes at threshold 1\n" }
    expect run_command("extract -- --replace") == CommandResult { stdout: "--replace" }
  })
}
