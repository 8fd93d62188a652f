import ./drafts { Picture, Saving }
import ./samples { Scene, levels }
import ./shapes { Shape }

type Width = Int where 1 <= it <= 70

// Marks the pixels by themselves and in a file, and then restores them from a file that was saved
// in another way. The files that it compares with come from the tests' own writer.
fn check_files<P: Sample>(all: [P], width: Width, note: [u8], first: Saving, second: Saving) {
  shape = Shape { width, height: all.size / width }
  if shape.height == 0 { return }
  var pixels = copy all[..width * shape.height]
  original = Picture { width, bits: 8 * P.size, levels: levels(pixels) }
  var file = original.saved(first).bytes()
  layout = tiff.find_layout(file)
  threshold = notes.embed(edit pixels, shape, note) catch refusal {
    expect embed(edit file, layout, note) fails refusal
    return
  }

  marked = Picture { ..original, levels: levels(pixels) }
  expect embed(edit file, layout, note) == threshold
  expect file == marked.saved(first).bytes()

  var resaved = marked.saved(second).bytes()
  expect extract(edit resaved, tiff.find_layout(resaved)) == note
  expect resaved == original.saved(second).bytes()
}

test "only the pixels change, as they would anywhere, and the note survives any other saving" (
  scene: Scene,
  width: Width,
  note: [u8; 7],
  first: Saving,
  second: Saving,
) {
  check_files(scene.pixels(), width, note, first, second)
  check_files(scene.deep_pixels(), width, note, first, second)
}

test "any changed byte of a directory is refused, or leaves a file that comes back" (
  saving: Saving,
  position: u8,
  value: u8,
) {
  draft = Picture { width: 20, bits: 16, levels: List.filled(460, 700) }.saved(saving)
  var file = draft.bytes()
  start = draft.directory_start()
  file[start + position % (file.size - start)] = value
  original = copy file
  layout = tiff.find_layout(file) catch _ { return }
  _ = embed(edit file, layout, "x") catch _ { return }
  expect tiff.find_layout(file) == layout
  expect extract(edit file, layout) == "x".bytes
  expect file == original
}
