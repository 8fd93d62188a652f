// A TIFF's first picture may be a thumbnail, which mustn't take the photograph's note. Refusing one
// isn't part of `tiff.find_layout`, since one that an earlier version marked has to be restored.
must not panic

import ./directories { Entry, Order }
import ./tiff { Feature, Tag, Unsupported }

// Whether the file is a TIFF whose first picture is labelled as a reduced copy of another.
pub fn is_thumbnail(file: [u8]) -> Bool {
  tiff.is_classic(file)
    and directories.read(file) is some(directory)
    and directory.entries.any(entry => labels_reduced_copy(entry, directory.order))
}

fn labels_reduced_copy(entry: Entry, order: Order) -> Bool {
  value = entry.first_number(order) else return false
  (entry.tag == Tag.new_subfile_type.code and value % 2 == 1)
    or (entry.tag == Tag.subfile_type.code and value == 2)
}

// Refuses a thumbnail, and names whatever else is unsupported about it. Damage goes unmentioned.
pub fn refuse(file: [u8]) fails Unsupported {
  claim fails == is_thumbnail(file)

  if is_thumbnail(file) and directories.read(file) is some(directory) {
    others = tiff.unsupported_features(directory) catch _ { [] }
    fail Unsupported { features: [Feature.thumbnail] + others }
  }
}

// Does the same by a file's first bytes, once they hold all the tags that the message depends on.
pub fn refuse_by_start(start: [u8]) fails Unsupported {
  // Nothing else is refused here, wherever its start ends.
  claim every file: List<u8> {
    if file.starts_with(start) and not is_thumbnail(file) { succeeds }
  } by {
    if file.starts_with(start) and directories.is_settled_by(start) {
      directories.settled_start_decides(file, start.size)
    }
  }

  if directories.is_settled_by(start) { refuse(start) }
}
