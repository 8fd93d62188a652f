// A note goes into a picture if it fits, and both come back exactly.
import system
import server/scenarios { CommandResult, read_file_bytes, run_command, write_file }
import ../drafts { Saving }
import ../main { contents, failed, old_picture, photograph, picture_in, with_tool }
import ../notes
import ../pgm

test "the marked picture alone gives back the note and the very same file" with scenarios {
  with_tool(() => {
    expect run_command("embed dig.pgm marked.pgm --note 'SF 1042'")
      == CommandResult { stdout: "embedded 7 bytes at threshold 1\n" }
    expect read_file_bytes("dig.pgm") == photograph()
    write_file("dig.pgm", "gone")

    expect run_command("extract marked.pgm") == CommandResult { stdout: "SF 1042" }
    expect run_command("extract marked.pgm --restore back.pgm")
      == CommandResult { stdout: "SF 1042" }
    expect read_file_bytes("back.pgm") == photograph()
  })
}

test "a note comes back when marking turns the first pixels into a space and a line feed"
    with scenarios {
  head = "P5\n40 24\n255\n"
  corner = concat([head, [33, 11], List.filled(958, u8(90))])
  with_tool(() => {
    write_file("corner.pgm", corner)
    expect run_command("embed corner.pgm marked.pgm --note 'SF 9'")
      == CommandResult { stdout: "embedded 4 bytes at threshold 1\n" }
    marked = contents("marked.pgm")
    expect marked.starts_with("{head} \n")
    expect run_command("extract marked.pgm --restore back.pgm") == CommandResult { stdout: "SF 9" }
    expect read_file_bytes("back.pgm") == corner
  })
}

test "a note can come from a file, and can be empty" with scenarios {
  note = each("", "tesséra\r\n\0")
  with_tool(() => {
    write_file("note", note)
    expect run_command("embed dig.pgm marked.pgm --note-file note").exit_code == 0
    expect run_command("extract marked.pgm") == CommandResult { stdout: note }
  })
}

// The second is Latin-1, and the third is the character that std uses to escape that one's 0xe9.
test "a note on the command line comes back as the bytes that were typed" with scenarios {
  typed = each(copy "tesséra".bytes, concat(["tess", [0xe9], "ra"]), copy "\u{10fee9}".bytes)
  with_tool(() => {
    argument = system.decode_file_name(typed)
    expect run_command("embed dig.pgm marked.pgm --note '{argument}'").exit_code == 0

    var marked = contents("marked.pgm")
    raster = pgm.find_raster(marked)
    expect notes.extract(edit marked[raster.start..raster.end], raster.shape) == typed
  })
}

test "a note that won't fit is refused, and nothing is written" with scenarios {
  with_tool(() => {
    expect run_command("embed dig.pgm marked.pgm --note {"x".repeat(37)}")
      == failed(1, "the note won't fit: it has 37 bytes, and this picture has room for 36")
    write_file("dot.pgm", "P5 1 1 255\na")
    expect run_command("embed dot.pgm marked.pgm --note x")
      == failed(1, "the note won't fit: this picture has no room for any note")
    expect read_file_bytes("marked.pgm") is none

    expect run_command("embed dig.pgm marked.pgm --note {"x".repeat(36)}").exit_code == 0
  })
}

test "an earlier version's picture is still read as a TIFF" (saving: Saving) with scenarios {
  with_tool(() => {
    write_file("old.tif", picture_in(old_picture).saved(saving).bytes())
    expect run_command("extract old.tif") == CommandResult { stdout: "SF 1042, trench 4" }
  })
}
