// Reading the command line, and the files that it names.
import server/scenarios { CommandResult, read_file_bytes, run_command, write_file }
import ../main { failed, with_marked_picture, with_tool }

test "bad input and bad options exit with 2" with scenarios {
  with_tool(() => {
    write_file("a.txt", "hello")
    expect run_command("extract a.txt")
      == failed(2, "a.txt: it isn't a binary PGM picture (P5) or a TIFF")
    expect run_command("extract x") == failed(2, "x: no such file or folder")
    expect run_command("embed dig.pgm out --note-file x") == failed(2, "x: no such file or folder")
    for options in ["", "--note x --note-file a.txt"] {
      outcome = run_command("embed dig.pgm out {options}")
      expect outcome.exit_code == 2
      expect outcome.stderr.contains("give either --note or --note-file")
    }
  })
}

test "an option that's given twice is refused by name, and nothing is written" with scenarios {
  (option, arguments) = each(
    ("--note", "embed dig.pgm a.pgm --note 'SF 1042' --note 'SF 1043'"),
    ("--note", "embed --note=x dig.pgm a.pgm --note x"),
    ("--note-file", "embed dig.pgm a.pgm --note-file first --note-file second"),
    ("--replace", "embed marked.pgm a.pgm --replace --note x --replace"),
    ("--restore", "extract marked.pgm --restore a.pgm --restore b.pgm"),
    ("--restore", "extract --restore=a.pgm marked.pgm --restore a.pgm"),
  )
  with_marked_picture(() => {
    write_file("first", "SF 1042")
    write_file("second", "SF 1043")
    outcome = run_command(arguments)
    expect outcome.exit_code == 2 and outcome.stdout == ""
    expect outcome.stderr.contains("{option} was given twice")
    expect read_file_bytes("a.pgm") is none and read_file_bytes("b.pgm") is none
  })
}

test "--replace takes no value, and isn't for extract" with scenarios {
  (arguments, message) = each(
    ("embed marked.pgm out --note y --replace=true", "--replace doesn't take a value"),
    ("extract marked.pgm --restore out --replace", "unknown option --replace"),
  )
  with_marked_picture(() => {
    outcome = run_command(arguments)
    expect outcome.exit_code == 2 and outcome.stdout == "" and outcome.stderr.contains(message)
    expect read_file_bytes("out") is none
  })
}

test "a note or a file that's called --replace doesn't count as the option" with scenarios {
  with_marked_picture(() => {
    expect run_command("embed --replace --note=--replace marked.pgm -- --replace")
      == CommandResult { stdout: "removed a note of 1 byte\nembedded 9 bytes at threshold 1\n" }
    expect run_command("extract -- --replace") == CommandResult { stdout: "--replace" }
  })
}
