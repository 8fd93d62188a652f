// A TIFF whose first picture is labelled as a reduced copy can be restored, but not marked.
import server/scenarios { CommandResult, read_file_bytes, run_command, write_file }
import ../drafts { Draft, Field, Picture, Saving }
import ../main { contents, failed, marked_draft, slope, with_tool }

const thumbnail_refusal = "this TIFF isn't supported: its first picture is a thumbnail"

test "a TIFF whose thumbnail comes first is refused" with scenarios {
  thumbnail = Picture { width: 32, bits: 8, levels: List.filled(32 * 32, 90) }.saved()
  labelled = each(thumbnail.setting(254, [1]), thumbnail.setting(255, [2]))
  option = each("", "--replace")
  with_tool(() => {
    write_file("a.tif", concat([labelled.bytes(), "the photograph"]))
    expect run_command("embed a.tif out --note 'SF 9' {option}")
      == failed(2, "a.tif: {thumbnail_refusal}")
    expect read_file_bytes("out") is none
  })
}

// TIFF's types of whole number.
table Whole | kind: Int | size: Int {
  byte      | 1         | 1
  short     | 3         | 2
  long      | 4         | 4
  sbyte     | 6         | 1
  sshort    | 8         | 2
  slong     | 9         | 4
  long8     | 16        | 8
  slong8    | 17        | 8
}

// The tags are NewSubfileType, SubfileType and the one before them, which means nothing.
data Label { tag: Int where 253 <= it <= 255, value: Int where 0 <= it <= 7, whole: Whole }

type Labels = List<Label> where it.size <= 3

fn with_labels(draft: Draft, labels: [Label]) -> List<u8> {
  fields = labels.map(label => {
    Field { tag: label.tag, values: [label.value], kind: label.whole.kind, size: label.whole.size }
  })

  Draft { ..draft, fields: fields + draft.fields }.bytes()
}

test "labels only decide whether a picture may be marked, and a reduced copy never is" (
  labels: Labels,
  saving: Saving,
) with scenarios {
  bits = each(8, 16)
  is_reduced = labels.any(label => (label.tag, label.value) is (254, 1 | 3 | 5 | 7) | (255, 2))
  with_tool(() => {
    original = with_labels(slope(bits).saved(saving), labels)
    marked = with_labels(marked_draft(bits, saving), labels)
    write_file("original", original)
    write_file("marked", marked)
    expect run_command("extract marked --restore back") == CommandResult { stdout: "x" }
    expect contents("back") == original

    for at, (name, option) in [
      ("original", ""),
      ("original", "--replace"),
      ("marked", "--replace"),
    ] {
      outcome = run_command("embed {name} out{at} --note x {option}")
      if is_reduced {
        expect outcome == failed(2, "{name}: {thumbnail_refusal}")
        expect read_file_bytes("out{at}") is none
      } else {
        expect outcome.exit_code == 0 and contents("out{at}") == marked
      }
    }
  })
}

test "a thumbnail is named, whatever else is wrong with it" with scenarios {
  with_tool(() => {
    marked = marked_draft(8, Saving {}).setting(254, [1])
    (draft, others) = each(
      (marked.setting(256, [39]), ""),
      (marked.setting(259, [7]).setting(322, [16]), "; it's compressed; it's tiled"),
      (marked.without(256), ""),
      (marked.setting(259, []), ""),
    )
    write_file("a.tif", draft.bytes())
    for option in ["", "--replace"] {
      expect run_command("embed a.tif out --note y {option}")
        == failed(2, "a.tif: {thumbnail_refusal}{others}")
    }
  })
}
