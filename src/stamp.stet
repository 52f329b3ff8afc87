// A data file begins with a stamp that says which change wrote it. Earlier versions' files have
// none.
import ./layout { ChangeId }

const magic = "bestmat1"
pub const stamp_size = 32

// `number` tells the file from a copy under another name. `start` was the store's next number when
// the change began.
pub data Stamp { number: Int, start: Int, change: ChangeId }

pub fn Stamp.encode(self) -> List<u8> {
  concat([magic, u64(@number).le_bytes(), u64(@start).le_bytes(), u64(@change).le_bytes()])
}

pub fn Stamp.read(file: [u8]) -> Stamp? {
  fields = try file.strip_prefix(magic)
  Stamp {
    number: try Int.of(try fields.le64(0)),
    start: try Int.of(try fields.le64(8)),
    change: try Int.of(try fields.le64(16)),
  }
}

pub fn without_stamp(file: [u8]) -> [u8] {
  if Stamp.read(file) is none { file } else { file[stamp_size..] }
}
