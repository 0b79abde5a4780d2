// A mark stands for a journal's first entries. It's kept outside the folder, so that it can show
// that the folder has lost or replaced some of them.

import crc
import json
import ./entries { Entry }

// `size` is the number of entries. The checksum is of the entries and not of their files, so it's
// the same in either file format.
pub type Mark { pub readonly size: Size, checksum: u64 }

pub Mark is Equal

// Marks outlive the code that made them, so this text and its checksum have to stay as they are.
pub Mark is Shown {
  fn text(self) -> Text { "recalls-{@size}-{@checksum.hex(16)}" }
}

pub data NotAMark {}

NotAMark is Shown {
  fn text(self) -> Text { "the text isn't a journal's mark" }
}

// The mark of no entries, which every journal begins with.
internal const empty_mark = Mark { size: 0, checksum: 0 }

// Reads exactly what `text()` gave. This fails rather than returning none, which a caller could
// take for having no mark.
pub fn Mark.parse(text: Str) -> Mark fails NotAMark {
  claim if succeeds { result.text() == text }

  mark = fields_in(text) else fail NotAMark {}
  if mark.text() != text or (mark.size == 0 and mark != empty_mark) { fail NotAMark {} }
  mark
}

fn fields_in(text: Str) -> Mark? {
  (size, checksum) = (try text.strip_prefix("recalls-")).cut('-')
  Mark {
    size: try Size.of(try size.to_int()),
    checksum: try (try checksum).bytes.parse_digits_u64(16),
  }
}

internal fn Mark.followed_by(self, entry: Entry) -> Mark {
  proved require @size < Size.largest()

  Mark { size: @size + 1, checksum: crc.crc64(@checksum, json.encode(entry)) }
}
