// Correcting a note with `embed --replace`.
import server/scenarios { CommandResult, read_file_bytes, run_command, write_file }
import ../drafts { Picture, Saving }
import ../main {
  contents, failed, marked_draft, old_picture, photograph, picture_in, with_marked_picture,
  with_samples, with_tool,
}
import ../pgm
import ../samples { Scene, levels, noise }

const notes_to_replace = embed "../../test/samples/notes-to-replace/"

const edits_after_marking = embed "../../test/samples/edits-after-marking/"

const empty_refusal = "the new note is empty, which --replace doesn't allow"

fn replace_in(name: Str) -> CommandResult { run_command("embed {name} fixed --replace --note y") }

test "a replaced note leaves no trace" with scenarios {
  with_samples(notes_to_replace, () => {
    expect run_command("embed long-note.pgm right.pgm --replace --note 'SF 1042'")
      == CommandResult { stdout: "removed a note of 36 bytes\nembedded 7 bytes at threshold 2\n" }
    expect run_command("extract right.pgm --restore back.pgm")
      == CommandResult { stdout: "SF 1042" }
    expect run_command("embed back.pgm again.pgm --note 'SF 1042' --replace")
      == CommandResult { stdout: "found no note to remove\nembedded 7 bytes at threshold 2\n" }
    expect contents("again.pgm") == contents("right.pgm")
  })
}

test "a replaced note's size is reported, and the new one comes out with the original"
    with scenarios {
  (size, words) = each((0, "0 bytes"), (1, "1 byte"), (1200, "1,200 bytes"))
  flat = concat(["P5 200 100 255\n", List.filled(200 * 100, u8(90))])
  with_tool(() => {
    write_file("flat.pgm", flat)
    expect run_command("embed flat.pgm wrong --note '{"x".repeat(size)}'").exit_code == 0
    expect replace_in("wrong")
      == CommandResult { stdout: "removed a note of {words}\nembedded 1 byte at threshold 1\n" }
    expect run_command("extract fixed --restore back") == CommandResult { stdout: "y" }
    expect contents("back") == flat
  })
}

// Returns the scene as a PGM, or as a TIFF of either depth, or none if it hasn't a whole row.
fn file_of(scene: Scene, saving: Saving) -> List<u8>? {
  kind = each("PGM", "8-bit TIFF", "16-bit TIFF")
  bits = if kind == "16-bit TIFF" { 16 } else { 8 }
  all = if bits == 8 { levels(scene.pixels()) } else { levels(scene.deep_pixels()) }
  height = all.size / 33
  if height == 0 { return none }
  if kind == "PGM" { return concat(["P5 33 {height} 255\n", scene.pixels()]) }
  Picture { width: 33, bits, levels: all[..33 * height] }.saved(saving).bytes()
}

type NoteSize = Int where 0 <= it <= 64
type EarlierSizes = List<NoteSize> where it.size <= 2

// The earlier notes go in first. Any of the notes may not fit.
test "replacing gives what marking the picture before its latest note would" (
  scene: Scene,
  saving: Saving,
  earlier: EarlierSizes,
  size: NoteSize,
) with scenarios {
  original = file_of(scene, saving) else return
  with_tool(() => {
    var before = copy original, removed = "found no note to remove\n"
    write_file("picture", original)
    for at, earlier_size in earlier {
      write_file("note", noise(u16(at), earlier_size))
      if run_command("embed picture marked{at} --note-file note").exit_code == 1 { continue }
      before = contents("picture")
      removed = "removed a note of {earlier_size.with_noun("byte", "bytes")}\n"
      write_file("picture", contents("marked{at}"))
    }

    write_file("before", before)
    write_file("note", noise(scene.seed, size))
    if size == 0 {
      expect run_command("embed picture fixed --note-file note --replace")
        == failed(2, empty_refusal)
      expect read_file_bytes("fixed") is none
      return
    }

    var expected = run_command("embed before expected --note-file note")
    if expected.exit_code == 0 { expected.stdout = removed + expected.stdout }
    expect run_command("embed picture fixed --note-file note --replace") == expected
    expect read_file_bytes("fixed") == read_file_bytes("expected")
  })
}

test "a new note has the room that the picture had before its old one" with scenarios {
  with_samples(notes_to_replace, () => {
    expect run_command(
      "embed little-room.tif fixed.tif --replace --note-file one-byte-too-long.txt"
    ) == failed(1, "the note won't fit: it has 21 bytes, and this picture has room for 20")
    expect run_command("embed little-room.tif fixed.tif --replace --note 'SF 78, pin, trench 2'")
      == CommandResult { stdout: "removed a note of 15 bytes\nembedded 20 bytes at threshold 32\n" }
  })
}

test "a picture with two notes loses just the latest" with scenarios {
  with_samples(notes_to_replace, () => {
    expect run_command("embed two-notes.pgm out.pgm --replace --note 'SF 19'")
      == CommandResult { stdout: "removed a note of 5 bytes\nembedded 5 bytes at threshold 2\n" }
    expect run_command("extract out.pgm --restore once.pgm") == CommandResult { stdout: "SF 19" }
    expect run_command("extract two-notes.pgm --restore expected.pgm").exit_code == 0
    expect contents("once.pgm") == contents("expected.pgm")
    expect run_command("extract once.pgm").exit_code == 0

    expect run_command("embed two-notes.pgm other.pgm --replace --replace --note 'SF 19'")
      == failed(2, "--replace was given twice (see --help)")
  })
}

test "an earlier version's note is replaced by one in today's format" (saving: Saving)
    with scenarios {
  with_tool(() => {
    write_file("old", each(copy old_picture, picture_in(old_picture).saved(saving).bytes()))
    expect run_command("extract old --restore back").exit_code == 0
    usual = run_command("embed back expected --note y").stdout
    expect replace_in("old") == CommandResult { stdout: "removed a note of 17 bytes\n{usual}" }
    expect contents("fixed") == contents("expected")
  })
}

test "an earlier version's note is reported as removed" with scenarios {
  with_samples(notes_to_replace, () => {
    expect run_command("embed earlier-format.pgm new.pgm --replace --note 'SF 7'")
      == CommandResult { stdout: "removed a note of 1 byte\nembedded 4 bytes at threshold 1\n" }
  })
}

test "an altered picture's note can't be replaced, but it can be marked over" with scenarios {
  with_marked_picture(() => {
    marked = contents("marked.pgm")
    var retouched = copy marked, draft = marked_draft(16, Saving {})
    retouched[retouched.size - 2] += 1
    draft.body[draft.body.size - 1] ^= 1
    turned = concat(["P5 24 40 255\n", marked[pgm.find_raster(marked).start..]])
    write_file("edited", each(retouched, turned, draft.bytes()))
    expect replace_in("edited") == failed(1, "edited: it has been altered since it was marked")
    expect read_file_bytes("fixed") is none
    expect run_command("embed edited fixed --note y").exit_code == 0
  })
}

test "replacing refuses a picture that's cut short as extracting does" with scenarios {
  with_marked_picture(() => {
    write_file("cut", contents("marked.pgm")[..500])
    expect replace_in("cut") == failed(1, "cut: it has been altered since it was marked")
    write_file("cut", photograph()[..500])
    expect replace_in("cut") == failed(2, "cut: it has fewer pixels than its header says")
    expect read_file_bytes("fixed") is none
  })
}

test "replacing refuses a marked picture whose height is now 0 as altered" with scenarios {
  with_marked_picture(() => {
    marked = contents("marked.pgm")
    write_file("flat", concat(["P5\n40 0\n255\n", marked[pgm.find_raster(marked).start..]]))
    expect replace_in("flat") == failed(1, "flat: it has been altered since it was marked")
    expect read_file_bytes("fixed") is none
  })
}

test "replacing says that it found no note, if turning or brightening has hidden it"
    with scenarios {
  name = each("turned.pgm", "brighter.pgm")
  with_samples(edits_after_marking, () => {
    expect run_command("embed {name} right.pgm --replace --note 'SF 1042'")
      == CommandResult { stdout: "found no note to remove\nembedded 7 bytes at threshold 2\n" }
  })
}

test "an empty note can't replace a find number" with scenarios {
  with_samples(edits_after_marking, () => {
    expect run_command("embed unedited.pgm right.pgm --replace --note ''")
      == failed(2, empty_refusal)
    expect run_command("embed unedited.pgm right.pgm --replace --note 'SF 1042'")
      == CommandResult { stdout: "removed a note of 7 bytes\nembedded 7 bytes at threshold 1\n" }
  })
}

test "an empty note's file is only refused with --replace" with scenarios {
  with_samples(edits_after_marking, () => {
    write_file("nothing.txt", "")
    expect run_command("embed unmarked.pgm out.pgm --replace --note-file nothing.txt")
      == failed(2, empty_refusal)
    expect run_command("embed unmarked.pgm out.pgm --note-file nothing.txt")
      == CommandResult { stdout: "embedded 0 bytes at threshold 1\n" }
  })
}

test "an empty replacement is refused as such, whatever the picture holds" with scenarios {
  with_marked_picture(() => {
    marked = contents("marked.pgm")
    write_file("a", each(marked[..500], old_picture, "P5 1 1 255\na".bytes, "II+\0".bytes))
    expect run_command("embed a out --replace --note=") == failed(2, empty_refusal)
    expect read_file_bytes("out") is none
  })
}

test "replacing overwrites nothing, and then reports no removal" with scenarios {
  with_marked_picture(() => {
    marked = contents("marked.pgm")
    expect run_command("embed marked.pgm marked.pgm --replace --note y")
      == failed(3, "marked.pgm: it already exists")
    expect contents("marked.pgm") == marked
  })
}

test "a correction that isn't saved says nothing of the old note" with scenarios {
  with_samples(edits_after_marking, () => {
    write_file("long.txt", "SF 1042, trench 4, context 1107, rim ")
    expect run_command("embed brighter.pgm right.pgm --replace --note-file long.txt")
      == failed(1, "the note won't fit: it has 37 bytes, and this picture has room for 36")
    expect run_command("embed retouched.pgm right.pgm --replace --note 'SF 1042'")
      == failed(1, "retouched.pgm: it has been altered since it was marked")
    expect read_file_bytes("right.pgm") is none
    expect run_command("embed turned.pgm unmarked.pgm --replace --note 'SF 1042'")
      == failed(3, "unmarked.pgm: it already exists")
  })
}
