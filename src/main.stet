// The command. It's the only module that touches files, and it only ever creates new ones.
import cli
import io
import system
import ./notes
import ./pictures { mark, remove_note, unmark }
import ./thumbnails

// No file is replaced or removed.
claim never uses files except [files.read, io.save_new]

// No save waits long for another, so a run can keep within 15 seconds.
claim before io.save_new(_, _, wait) { wait <= 10s }

// Apart from the help, all output comes from the two commands, whose claims say what it is.
claim never uses io.save_new except [embed, extract]
claim never uses io.write_stdout except [embed, extract]
claim never uses Stdout except [cli.read, cli.report, io.write_stdout]

// Tucks a note into a grayscale photograph, and later removes it to restore the original pixels.
data Options { command: Command }

type Command =
  | embed(picture: cli.File, marked: cli.File, Embed)  // write a marked copy of a PGM or TIFF
  | extract(marked: cli.File, Extract)                 // print a marked picture's note

data Embed {
  note: Text?,           // the note itself
  note_file: cli.File?,  // a file that holds the note
  replace: Bool,         // first take out the picture's latest note, if it has one
} where (note is none) != (note_file is none), "give either --note or --note-file"

data Extract {
  restore: cli.File?,  // also write the original picture to this new file
}

Options is cli.Cli { command as "COMMAND" }
Embed is cli.Cli { note as "--note TEXT", note_file as "--note-file FILE" }
Extract is cli.Cli { restore as "--restore FILE" }

// The ways that a run can fail. Each one holds the message for the user.
type Failure = refused(Text) | bad_input(Text) | write_failed(Text)

fn embed(picture: cli.File, marked: cli.File, options: Embed) {
  // Only --replace takes a note out, and it's from the picture that was read.
  claim before remove_note(bytes) {
    options.replace and last read_photograph(picture) returned file and bytes == file
  }

  // The note that was given goes into what that left, or else into the picture as it was read.
  claim before mark(bytes, given) {
    last read_note returned note
      and given == note
      and if options.replace {
        any remove_note(left) returned _ { bytes == left }
      } else {
        last read_photograph(picture) returned file and bytes == file
      }
  }

  // Each step is taken once, and a correction doesn't stop between them.
  claim remove_note.calls.size <= 1 and mark.calls.size <= 1
  claim after remove_note returned _ { mark called }

  // A correction never leaves a picture with an empty note.
  claim before mark(_, note) {
    if options.replace { note.size > 0 }
  }

  // Only the marked file is saved, under the name that was given.
  claim before io.save_new(path, saved) {
    path == marked.path() and any mark(bytes, _) returned _ { saved == bytes }
  }

  // Nothing is reported until it's saved, and a run that succeeds has saved it.
  claim before io.write_stdout(_) { io.save_new returned _ }
  claim if succeeds { io.save_new returned _ }

  // A correction's first words say whether an old note came out.
  claim if succeeds and options.replace {
    io.printed() is some(report)
      and last remove_note returned removed
      and if removed is none {
        report.starts_with("found no note to remove\n")
      } else {
        report.starts_with("removed a note of ")
      }
  }

  note = read_note(options)
  if options.replace and note.is_empty() {
    fail Failure.bad_input("the new note is empty, which --replace doesn't allow")
  }

  var file = read_photograph(picture)
  removed = if options.replace { remove_note(edit file) } else { none }
  threshold = mark(edit file, note) catch notes.WontFit { room } {
    fail Failure.refused("the note won't fit: {describe_room(note.size, room)}")
  }

  save(marked, file)
  if removed is some(size) {
    print("removed a note of {size.with_noun("byte", "bytes")}\n")
  } else if options.replace {
    print("found no note to remove\n")
  }

  print("embedded {note.size.with_noun("byte", "bytes")} at threshold {threshold}\n")
}

fn extract(marked: cli.File, options: Extract) {
  // The picture that was read is restored once, by the same step that replacing takes.
  claim before unmark(bytes) { last read_picture(marked) returned file and bytes == file }
  claim after read_picture returned _ { unmark called }
  claim unmark.calls.size <= 1

  // Only the restored file is saved, where it was asked for, and only its note is printed.
  claim before io.save_new(path, saved) {
    options.restore is some(name)
      and path == name.path()
      and any unmark(restored) returned _ { saved == restored }
  }

  claim before io.write_stdout(printed) { last unmark returned note and printed == note }

  // A run that succeeds has printed the note once, and saved the original if it was asked to.
  claim if succeeds { last unmark returned note and io.printed() == note }
  claim if succeeds and options.restore is not none { io.save_new returned _ }

  var file = read_picture(marked, pictures.refuse_by_start)
  note = unmark(edit file)
  if options.restore is some(original) { save(original, file) }
  print(note)
}

fn describe_room(note_size: Size, room: Size?) -> Text {
  most = room else return "this picture has no room for any note"
  "it has {note_size.with_noun("byte", "bytes")}, and this picture has room for {most.with_commas()}"
}

fn read_note(options: Embed) -> List<u8> {
  // The note is the very bytes that were typed, or all that its file holds.
  claim every typed: List<u8> {
    if options.note is some(text) and text == system.decode_file_name(typed) {
      succeeds and result == typed
    }
  }

  claim if succeeds and options.note_file is some(name) {
    last read(name) returned file and result == file
  }

  // In an argument, bytes that aren't UTF-8 arrive escaped.
  if options.note is some(text) { return system.raw_name_bytes(text) }
  read(options.note_file else panic("the options have one kind of note"))
}

// Reads a picture that's to be marked, so it mustn't be a thumbnail.
fn read_photograph(name: cli.File) -> List<u8> {
  claim if succeeds {
    last read_picture(name) returned file and result == file and not thumbnails.is_thumbnail(file)
  }

  // A thumbnail is looked for first, so that it's named whatever else is wrong with it.
  file = read_picture(name, start => {
    thumbnails.refuse_by_start(start)
    pictures.refuse_by_start(start)
  })

  // Its tags may have been too far into the file for that.
  thumbnails.refuse(file)
  file
}

// How far a picture is read before all of it is. A header that runs past this is checked later.
const max_start_size = 64 * 1024

// Shows the first bytes to `look` as they arrive, so that it can refuse a file that may not fit in
// memory. Each call gets all that has come so far.
fn read_picture<E>(name: cli.File, look: fn([u8]) fails E) -> List<u8> {
  // What's returned is all of the named file, from its first byte.
  claim before io.open(path) { path == name.path() }
  claim before io.File.read_all(file, _) { file.name == name.path().display() }
  claim before io.Reader.read_all(input, _) {
    input.name == name.path().display() and input.position() == 0 and input.end == system.no_limit
  }

  claim if succeeds {
    (last io.File.read_all returned file and result == file)
      or (last io.Reader.read_all returned piped and result == piped)
  }

  {
    file = io.open(name.path())
    var input = file.reader(), seen = 0
    while seen < max_start_size and input.fill(seen + 1) > seen {
      look(input.buffered())
      seen = input.buffered().size
    }

    // A pipe can't be read again. A file is, so that a change during the read is noticed.
    if input.size() is none { input.read_all() } else { file.read_all() }
  } catch io.Error(e) {
    fail Failure.bad_input(e.unquoted())
  }
}

fn read(name: cli.File) -> List<u8> {
  claim if succeeds {
    last io.read(path, _) returned file and path == name.path() and result == file
  }

  io.read(name.path()) catch e { fail Failure.bad_input(e.unquoted()) }
}

// How long to wait for another run's save of the same name. On a disk with no locks, one that was
// interrupted looks as if it's still going on. This doesn't limit a run's own save.
const max_wait = 5s

fn save(name: cli.File, file: [u8]) {
  io.save_new(name.path(), file, wait: max_wait) catch e {
    if e.reason is not :busy { fail Failure.write_failed(e.unquoted()) }
    advice =
      "If no other run is saving it, remove the hidden .saving~ file beside it, and try again"
    fail Failure.write_failed("{name}: it's busy. {advice}")
  }
}

fn print(bytes: [u8]) {
  io.write_stdout(bytes) catch e { fail Failure.write_failed("output was lost: {e.unquoted()}") }
}

// Runs the command. Whatever is found wrong with its picture becomes a Failure here. The last arm
// takes all that `pictures.find_pixels` and `thumbnails.refuse` can fail with.
fn run(command: Command) fails Failure {
  name = command.picture()
  {
    match command {
      :embed(picture, marked, options) => embed(picture, marked, options)
      :extract(marked, options) => extract(marked, options)
    }
  } catch problem {
    fail match problem {
      Failure(failure) => failure
      notes.Unreadable(:no_note) => :refused("{name}: it holds no note")
      notes.Unreadable(:damaged) => :refused("{name}: it has been altered since it was marked")
      else => :bad_input("{name}: {problem}")
    }
  }
}

fn Command.picture(self) -> read cli.File {
  match self {
    :embed(picture, _, _) | :extract(picture, _) => picture
  }
}

// Prints the message on standard error, with any control characters escaped, and returns the code.
fn report_error(exit_code: u8, message: Str) -> u8 {
  io.report(exit_code, "picture-notes: {system.unquoted_line(message)}")
}

fn read_options() -> Options {
  options = cli.read<Options>("picture-notes", reject_repeats: true)

  // That lets a flag be repeated. Before any `--`, this word can't be a value or a file's name.
  words = Env.args()
  end = words.find_where(word => word == "--") else words.size
  if words[..end].count(word => word == "--replace") > 1 {
    fail cli.invalid("picture-notes", "--replace was given twice")
  }

  options
}

fn main() -> u8 {
  // A run that's refused hasn't begun to save or print.
  claim if result is 1 | 2 { io.save_new never called and io.write_stdout never called }

  options = read_options() catch e { return cli.report(e) }
  run(options.command) catch failure {
    return match failure {
      :refused(message) => report_error(1, message)
      :bad_input(message) => report_error(2, message)
      :write_failed(message) => report_error(3, message)
    }
  }

  0
}
