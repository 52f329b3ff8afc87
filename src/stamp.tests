import ./layout { FileKind }

test "a stamp reads back, and leaves the rest of its file" (
  number: Size,
  start: Size,
  change: Size,
  rest: List<u8>,
) {
  stamp = Stamp { number, start, change }
  file = stamp.encode() + rest
  expect Stamp.read(file) == stamp and without_stamp(file) == rest
}

test "an earlier version's file has no stamp" (rest: List<u8>) {
  file = concat([each(FileKind.all).header, rest])
  expect Stamp.read(file) is none and without_stamp(file) == file
}
