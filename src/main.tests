// These tests run the real main on a simulated machine.
import server/scenarios {
  CommandResult, check_all_or_nothing, check_concurrent, read_file_bytes, run_command, write_file,
}

// A gentle slope, with a comment before it and a stray byte after it. It has room for 36 bytes.
fn photograph() -> List<u8> {
  pixels = List.filled_by(40 * 24, at => u8(60 + at / 8))
  concat(["P5\n# trench 4\n40 24\n255\n", pixels, "\n"])
}

fn with_tool(scene: fn()) {
  scenarios.run(main, autostart: false, () => {
    write_file("dig.pgm", photograph())
    scene()
  })
}

fn failed(exit_code: u8, message: Str) -> CommandResult {
  CommandResult { exit_code, stderr: "picture-notes: {message}\n" }
}

test "the marked picture alone gives back the note and the very same file" with scenarios {
  with_tool(() => {
    expect run_command("embed dig.pgm marked.pgm --note 'SF 1042'")
      == CommandResult { stdout: "embedded 7 bytes at threshold 1\n" }
    expect read_file_bytes("dig.pgm") == photograph()
    write_file("dig.pgm", "gone")

    expect run_command("extract marked.pgm") == CommandResult { stdout: "SF 1042" }
    expect run_command("extract marked.pgm --restore back.pgm")
      == CommandResult { stdout: "SF 1042" }
    expect read_file_bytes("back.pgm") == photograph()
  })
}

test "a note comes back when marking turns the first pixels into a space and a line feed"
    with scenarios {
  head = "P5\n40 24\n255\n"
  corner = concat([head, [33, 11], List.filled(958, u8(90))])
  with_tool(() => {
    write_file("corner.pgm", corner)
    expect run_command("embed corner.pgm marked.pgm --note 'SF 9'")
      == CommandResult { stdout: "embedded 4 bytes at threshold 1\n" }
    marked = read_file_bytes("marked.pgm") else panic("it was just written")
    expect marked.starts_with("{head} \n")
    expect run_command("extract marked.pgm --restore back.pgm") == CommandResult { stdout: "SF 9" }
    expect read_file_bytes("back.pgm") == corner
  })
}

test "a note can come from a file, and can be empty" with scenarios {
  note = each("", "tesséra\r\n\0")
  with_tool(() => {
    write_file("note", note)
    expect run_command("embed dig.pgm marked.pgm --note-file note").exit_code == 0
    expect run_command("extract marked.pgm") == CommandResult { stdout: note }
  })
}

// The second is Latin-1, and the third is the character that std uses to escape that one's 0xe9.
test "a note on the command line comes back as the bytes that were typed" with scenarios {
  typed = each(copy "tesséra".bytes, concat(["tess", [0xe9], "ra"]), copy "\u{10fee9}".bytes)
  with_tool(() => {
    argument = system.decode_file_name(typed)
    expect run_command("embed dig.pgm marked.pgm --note '{argument}'").exit_code == 0

    var marked = read_file_bytes("marked.pgm") else panic("it was just written")
    raster = pgm.find_raster(marked)
    expect notes.extract(edit marked[raster.start..raster.end], raster.shape) == typed
  })
}

test "a note that won't fit is refused, and nothing is written" with scenarios {
  with_tool(() => {
    expect run_command("embed dig.pgm marked.pgm --note {"x".repeat(37)}")
      == failed(1, "the note won't fit: it has 37 bytes, and this picture has room for 36")
    write_file("dot.pgm", "P5 1 1 255\na")
    expect run_command("embed dot.pgm marked.pgm --note x")
      == failed(1, "the note won't fit: this picture has no room for any note")
    expect read_file_bytes("marked.pgm") is none

    expect run_command("embed dig.pgm marked.pgm --note {"x".repeat(36)}").exit_code == 0
  })
}

test "an unmarked or altered picture gives no note and no original" with scenarios {
  with_tool(() => {
    expect run_command("extract dig.pgm --restore back.pgm")
      == failed(1, "dig.pgm: it holds no note")

    _ = run_command("embed dig.pgm marked.pgm --note x")
    var altered = read_file_bytes("marked.pgm") else panic("it was just written")
    altered[altered.size - 2] += 1
    write_file("marked.pgm", altered)
    expect run_command("extract marked.pgm --restore back.pgm")
      == failed(1, "marked.pgm: it has been altered since it was marked")
    expect read_file_bytes("back.pgm") is none
  })
}

// Runs extract on a marked picture whose PGM header has been replaced.
fn extract_with_header(head: Str) -> CommandResult {
  marked = read_file_bytes("marked.pgm") else panic("it was just written")
  write_file("edited.pgm", concat([head, marked[pgm.find_raster(marked).start..]]))
  run_command("extract edited.pgm --restore back.pgm")
}

test "a note survives a new header that has the same shape" with scenarios {
  head = each("P5 40 24 255\n", "P5\n# 24 40\n040\t24 # high\r255# white\n")
  with_marked_picture(() => {
    expect extract_with_header(head) == CommandResult { stdout: "x" }
    original = photograph()
    expect read_file_bytes("back.pgm")
      == concat([head, original[pgm.find_raster(original).start..]])
  })
}

fn expect_refusal_of_header(head: Str) {
  refusal = failed(1, "edited.pgm: it has been altered since it was marked")
  expect extract_with_header(head) == refusal
  expect run_command("extract edited.pgm") == refusal
  expect read_file_bytes("back.pgm") is none
}

test "no other shape of the same pixels gives a note or an original" with scenarios {
  with_marked_picture(() => {
    for width in 1..=960 {
      if 960 % width == 0 and width != 40 {
        expect_refusal_of_header("P5 {width} {960 / width} 255\n")
      }
    }
  })
}

type Side = Int where 0 <= it <= 64

// Some of these have too few pixels to hold a note, and some have more than the file does.
test "any other width or height is refused as an edit" (width: Side, height: Side) with scenarios {
  if width == 40 and height == 24 { return }
  with_marked_picture(() => expect_refusal_of_header("P5 {width} {height} 255\n"))
}

test "so is a width or height at any of the reader's limits" with scenarios {
  side = each("0", "1", "127", "128", "961", "4294967296", "99999999999999999999")
  with_marked_picture(() => {
    for shape in ["{side} 1", "{side} 24", "40 {side}", "{side} {side}"] {
      expect_refusal_of_header("P5 {shape} 255\n")
    }
  })
}

test "a new header with fewer or more pixels gives no note and no original" with scenarios {
  head = each("P5 40 23 255\n", "P5 31 31 255\n")
  with_marked_picture(() => expect_refusal_of_header(head))
}

test "a marked picture that's cut short has been altered, but an unmarked one is bad input"
    with scenarios {
  with_marked_picture(() => {
    marked = read_file_bytes("marked.pgm") else panic("it was just written")
    write_file("cut.pgm", marked[..500])
    expect run_command("extract cut.pgm")
      == failed(1, "cut.pgm: it has been altered since it was marked")
    write_file("cut.pgm", photograph()[..500])
    expect run_command("extract cut.pgm")
      == failed(2, "cut.pgm: it has fewer pixels than its header says")
  })
}

test "a marked picture with another value for white is still unsupported" with scenarios {
  with_marked_picture(() => {
    expect extract_with_header("P5 40 24 254\n")
      == failed(2, "edited.pgm: only 8-bit pictures, with 255 as white, are supported")
  })
}

// It's 33 by 31.
const old_picture: [u8] = embed "../test/samples/thresholds/01-marked.pgm"

test "an earlier version's picture is read as it always was, whatever its shape" with scenarios {
  (shape, expected) = each(
    ("33 31", CommandResult { stdout: "SF 1042, trench 4" }),
    ("31 33", CommandResult { stdout: "SF 1042, trench 4" }),
    ("33 30", failed(1, "edited.pgm: it has been altered since it was marked")),
    ("33 3", failed(1, "edited.pgm: it holds no note")),
    ("33 32", failed(2, "edited.pgm: it has fewer pixels than its header says")),
    ("33 0", failed(2, "edited.pgm: its PGM header is damaged")),
  )
  with_tool(() => {
    write_file("marked.pgm", old_picture)
    expect extract_with_header("P5 {shape} 255\n") == expected
  })
}

test "no file is overwritten" with scenarios {
  with_tool(() => {
    _ = run_command("embed dig.pgm marked.pgm --note x")
    marked = read_file_bytes("marked.pgm")
    expect run_command("embed dig.pgm dig.pgm --note y") == failed(3, "dig.pgm: it already exists")
    expect run_command("extract marked.pgm --restore marked.pgm")
      == failed(3, "marked.pgm: it already exists")
    expect read_file_bytes("dig.pgm") == photograph()
    expect read_file_bytes("marked.pgm") == marked
  })
}

test "bad input and bad options exit with 2" with scenarios {
  with_tool(() => {
    write_file("a.txt", "hello")
    expect run_command("extract a.txt") == failed(2, "a.txt: it isn't a binary PGM picture (P5)")
    expect run_command("extract x") == failed(2, "x: no such file or folder")
    expect run_command("embed dig.pgm out --note-file x") == failed(2, "x: no such file or folder")
    for options in ["", "--note x --note-file a.txt"] {
      outcome = run_command("embed dig.pgm out {options}")
      expect outcome.exit_code == 2
      expect outcome.stderr.contains("give either --note or --note-file")
    }
  })
}

test "an option that's given twice is refused by name, and nothing is written" with scenarios {
  (option, arguments) = each(
    ("--note", "embed dig.pgm a.pgm --note 'SF 1042' --note 'SF 1043'"),
    ("--note", "embed --note=x dig.pgm a.pgm --note x"),
    ("--note-file", "embed dig.pgm a.pgm --note-file first --note-file second"),
    ("--restore", "extract marked.pgm --restore a.pgm --restore b.pgm"),
    ("--restore", "extract --restore=a.pgm marked.pgm --restore a.pgm"),
  )
  with_marked_picture(() => {
    write_file("first", "SF 1042")
    write_file("second", "SF 1043")
    outcome = run_command(arguments)
    expect outcome.exit_code == 2 and outcome.stdout == ""
    expect outcome.stderr.contains("{option} was given twice")
    expect read_file_bytes("a.pgm") is none and read_file_bytes("b.pgm") is none
  })
}

table Writer  | arguments: Str {
  first_note  | "embed dig.pgm out.pgm --note first"
  second_note | "embed dig.pgm out.pgm --note second"
  restore     | "extract marked.pgm --restore out.pgm"
}

fn with_marked_picture(scene: fn()) {
  with_tool(() => {
    expect run_command("embed dig.pgm marked.pgm --note x").exit_code == 0
    scene()
  })
}

test "whatever fails, the new file is whole or absent" with scenarios {
  writer = each(Writer.first_note, Writer.restore)
  with_marked_picture(() => check_all_or_nothing(writer.arguments))
}

test "two commands that write one name act as if one ran after the other" with scenarios {
  other = each(Writer.second_note, Writer.restore)
  with_marked_picture(() => check_concurrent(Writer.first_note.arguments, other.arguments))
}
