test "every data file begins with a known header" (
  rates: RateFile,
  entries: EntryFile,
  ids: IdFile,
  summaries: SummaryFile,
) {
  files = [bytes.encode(rates), bytes.encode(entries), bytes.encode(ids), bytes.encode(summaries)]
  for file in files { expect data_headers.has(file[..header_size]) }
}
