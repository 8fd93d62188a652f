// No file is overwritten or left half written, whatever fails and whoever else is saving it.
import server/scenarios {
  check_all_or_nothing, check_concurrent, main_host, read_file_bytes, run_command, set_disk_fault,
  start_command,
}
import ../main { contents, failed, photograph, with_marked_picture, with_tool }

test "no file is overwritten" with scenarios {
  with_tool(() => {
    _ = run_command("embed dig.pgm marked.pgm --note x")
    marked = read_file_bytes("marked.pgm")
    expect run_command("embed dig.pgm dig.pgm --note y") == failed(3, "dig.pgm: it already exists")
    expect run_command("extract marked.pgm --restore marked.pgm")
      == failed(3, "marked.pgm: it already exists")
    expect read_file_bytes("dig.pgm") == photograph()
    expect read_file_bytes("marked.pgm") == marked
  })
}

table Writer  | arguments: Str {
  first_note  | "embed dig.pgm out.pgm --note first"
  second_note | "embed dig.pgm out.pgm --note second"
  replacement | "embed marked.pgm out.pgm --replace --note third"
  restore     | "extract marked.pgm --restore out.pgm"
}

test "whatever fails, the new file is whole or absent" with scenarios {
  writer = each(Writer.first_note, Writer.replacement, Writer.restore)
  with_marked_picture(() => check_all_or_nothing(writer.arguments))
}

test "two commands that write one name act as if one ran after the other" with scenarios {
  other = each(Writer.second_note, Writer.replacement, Writer.restore)
  with_marked_picture(() => check_concurrent(Writer.first_note.arguments, other.arguments))
}

fn hidden_files() -> List<Text> {
  main_host().edit_disk(disk => disk.files.keys().filter(name => name.ends_with(".saving~")))
}

// Starts a run whose syncs take a minute each, and returns when it's in the middle of its save.
fn start_slow_save(writer: Writer) -> scenarios.HostProcess {
  set_disk_fault(:slow(60s))
  slow = start_command(writer.arguments)
  scenarios.wait_for(1s, () => hidden_files().size == 1)
  slow
}

test "a run gives up on another's slow save within 15 seconds, and that save still ends well"
    with scenarios {
  (first, second) = (each(Writer.all), each(Writer.all))
  with_marked_picture(() => {
    expect run_command(first.arguments.replace("out.pgm", "expected.pgm")).exit_code == 0
    slow = start_slow_save(first)
    waiting = start_command(second.arguments)
    expect waiting.wait_for_exit(15s) == 3
    expect waiting.stdout() == ""
    expect waiting.stderr()
      == "picture-notes: out.pgm: it's busy. If no other run is saving it, "
        + "remove the hidden .saving~ file beside it, and try again\n"

    expect slow.wait_for_exit(5m) == 0
    expect contents("out.pgm") == contents("expected.pgm")
  })
}

test "on an ordinary disk, the next run removes what a killed one left" with scenarios {
  writer = each(Writer.all)
  with_marked_picture(() => {
    killed = start_slow_save(writer)
    killed.signal(:kill)
    set_disk_fault(:ok)
    expect hidden_files().size == 1
    expect start_command(writer.arguments).wait_for_exit(15s) == 0
    expect hidden_files() == []
  })
}
