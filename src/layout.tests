test "every data file begins with a known header" (
  rates: RateFile,
  entries: EntryFile,
  ids: IdFile,
  summaries: SummaryFile,
  lines: LineFile,
  settled: SettledFile,
) {
  files = [
    bytes.encode(rates),
    bytes.encode(entries),
    bytes.encode(ids),
    bytes.encode(summaries),
    bytes.encode(lines),
    bytes.encode(settled),
  ]
  expect files.filter_map(file => kind_of(file[..header_size]))
    == [:rates, :entries, :index, :index, :lines, :settled]
}

test "every file that's needed has its checksum listed" (manifest: Manifest) {
  expect Set.of(manifest.checksums().map(((number, _)) => number)) == manifest.file_numbers()
}
