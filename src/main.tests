// What the tests in end_to_end/ share. They run the real main on a simulated machine, and each file
// there has one subject.
import server/scenarios { CommandResult, read_file_bytes, run_command, write_file }
import ./drafts { Draft, Picture, Saving }
import ./pgm

// A gentle slope, with a comment before it and a stray byte after it. It has room for 36 bytes.
pub fn photograph() -> List<u8> {
  pixels = List.filled_by(40 * 24, at => u8(60 + at / 8))
  concat(["P5\n# trench 4\n40 24\n255\n", pixels, "\n"])
}

// The slope of `photograph`, which in 16 bits crosses 256.
pub fn slope(bits: Int) -> Picture {
  darkest = if bits == 8 { 60 } else { 200 }
  Picture { width: 40, bits, levels: List.filled_by(40 * 24, at => darkest + at / 8) }
}

// An earlier version marked this one. It's 33 by 31.
pub const old_picture: [u8] = embed "../test/samples/thresholds/01-marked.pgm"

pub fn picture_in(file: [u8]) -> Picture {
  raster = pgm.find_raster(file)
  levels = file[raster.start..raster.end].map(pixel => Int(pixel))
  Picture { width: raster.shape.width, bits: 8, levels }
}

pub fn with_tool(scene: fn()) {
  scenarios.run(main, autostart: false, () => {
    write_file("dig.pgm", photograph())
    scene()
  })
}

pub fn with_marked_picture(scene: fn()) {
  with_tool(() => {
    expect run_command("embed dig.pgm marked.pgm --note x").exit_code == 0
    scene()
  })
}

// Adds the files of a folder in test/samples.
pub fn with_samples(folder: [(Str, [u8])], scene: fn()) {
  with_tool(() => {
    for (name, file) in folder {
      expect read_file_bytes(name) is none
      write_file(name, file)
    }

    scene()
  })
}

// Marks a picture in one strip, and returns it as a draft whose tags can be edited.
pub fn marked_draft(bits: Int, saving: Saving) -> Draft {
  draft = slope(bits).saved(saving)
  write_file("dig.tif", draft.bytes())
  expect run_command("embed dig.tif marked.tif --note x").exit_code == 0
  Draft { ..draft, body: contents("marked.tif")[8..draft.directory_start()] }
}

pub fn contents(name: Str) -> List<u8> { read_file_bytes(name) else panic("it was just written") }

pub fn failed(exit_code: u8, message: Str) -> CommandResult {
  CommandResult { exit_code, stderr: "picture-notes: {message}\n" }
}
