import system { FakeDisk }
import ./audit { verify }
import ./changes
import ./model { January, ModelRate, ModelSale, Tenths }
import ./money { Percentage, Total }
import ./queries { each_line, find_statement }
import ./removal { AlreadyPaid }
import ./sales { Sale }
import ./statements { Kind, Line }
import ./store { create, open_to_read }

with Fs, Disk, FileInfo, FileControl = FakeDisk.new()

// A line as the model expects it, or as the store gives it. Money is in millionths.
data Row {
  sale: Sale,
  batch_number: Int,
  kind: Kind,
  rate_id: Text?,
  percent: Percentage?,
  royalty: Total,
  paid: Total,
  payable: Total,
}

data ModelStatement { through: Int, rows: List<Row> = [], held: Held = Held {} }
data Sold { batch_number: Int, position: Int, sale: ModelSale }

// The model's whole store. It keeps no totals, and looks through every statement for each sale.
data Books {
  rates: List<ModelRate> = [],
  batch_count: Int = 0,
  sold: List<Sold> = [],
  closed: List<ModelStatement> = [],
}

fn Books.next_statement(self, through: Int) -> ModelStatement {
  var next = ModelStatement { through }
  earlier = @closed.flat_map(statement => statement.rows)
  in_order =
    @sold.sorted_by(one => (one.batch_number, Int(one.sale.fields[1]), Int(one.sale.fields[0])))
  for one in in_order.filter(one => one.sale.day <= through) {
    finding = model.finding(one.sale, model.numbered(@rates))
    is_priced = finding.outcome == :priced
    if finding.outcome == :unmatched { next.held.unmatched += 1 }
    if finding.outcome == :ambiguous { next.held.ambiguous += 1 }

    sale = model.to_sale(one.position, one.sale)
    own = earlier.filter(row => row.sale.id == sale.id and row.batch_number == one.batch_number)
    paid = own.sum(row => Int(row.payable))
    royalty = finding.royalty else 0
    has_line = if own.is_empty() { is_priced } else { royalty != paid }
    if not has_line { continue }

    is_late = @closed.any(statement => one.sale.day <= statement.through)
    kind: Kind = if not own.is_empty() { :adjusted } else if is_late { :late } else { :new }
    next.rows.push(Row {
      sale,
      batch_number: one.batch_number,
      kind,
      rate_id: if is_priced { finding.rate_ids[0] } else { none },
      percent: finding.percent,
      royalty,
      paid,
      payable: royalty - paid,
    })
  }

  next
}

fn row_of(batch_number: Int, line: Line) -> Row {
  Row {
    sale: line.sale,
    batch_number,
    kind: line.kind,
    rate_id: line.offer?.rate_id,
    percent: line.offer?.percent,
    royalty: line.royalty.units,
    paid: line.paid,
    payable: line.payable(),
  }
}

fn expect_statement(store: Store, number: Int, expected: ModelStatement) {
  statement = find_statement(store, number)
  var rows = List<Row>()
  each_line(store, statement, (batch_number, line) => rows.push(row_of(batch_number, line)))
  expect ModelStatement { through: statement.through + 1, rows, held: statement.held } == expected

  figures = statement.figures
  expect Kind.all.map(kind => rows.count(row => row.kind == kind))
    == [figures.new, figures.late, figures.adjusted]
  expect figures.payable == rows.sum(row => Int(row.payable))
}

fn Books.sell(edit self, batch: [ModelSale]) {
  // The ids of removed sales are used again.
  var free = List.filled_by(@sold.size + batch.size, at => Int(at))
  free.retain(position => not @sold.any(one => one.position == position))
  added = List.filled_by(batch.size, at => model.to_sale(free[at], batch[at]))
  changes.add_batch(added)
  @batch_count += 1
  for at, sale in batch {
    @sold.push(Sold { batch_number: @batch_count, position: free[at], sale })
  }
}

// What all the statements have given an id, whichever batch it was in.
fn Books.given(self, id: Str) -> Int {
  @closed
    .flat_map(closed => closed.rows)
    .filter(row => row.sale.id == id)
    .sum(row => Int(row.payable))
}

// Returns whether the batch could be removed.
fn Books.remove(edit self, number: Int) -> Bool {
  ids = @sold.filter(one => one.batch_number == number).map(one => "s{one.position}")
  paid = ids.filter(id => @given(id) != 0)
  if not paid.is_empty() {
    expect changes.remove_batch(number) fails AlreadyPaid(e) and paid.has(e.sale_id)
    return false
  }

  _ = changes.remove_batch(number)
  @sold.retain(one => one.batch_number != number)
  true
}

fn Books.replace_rates(edit self, given: [ModelRate]) {
  ids = model.to_rates(@rates).map(rate => rate.id)
  _ = changes.remove_rates(ids)
  _ = changes.set_rates(model.to_rates(given))
  @rates = given
}

// `through` is a day of January 1970.
fn Books.close(edit self, through: Int) {
  next = @next_statement(through)
  expect previewed(through) == next.rows
  changes.close(through - 1)
  @closed.push(next)
}

fn previewed(through: Int) -> List<Row> {
  store = open_to_read("books")
  var rows = List<Row>()
  Closing(store, through - 1).each_line(store, (number, line) => rows.push(row_of(number, line)))
  rows
}

type FewSales = List<ModelSale> where it.size <= 5
type FewRates = List<ModelRate> where it.size <= 2
type Gap = Int where 1 <= it <= 2

// Each round may remove a batch, add one and replace the rates, and then closes. Most sales would
// be unmatched without the general rates, which tie if there are two.
data Round { removed: u8?, batch: FewSales?, rates: (FewRates, Tenths?, Tenths?)?, gap: Gap }
type Rounds = List<Round> where 2 <= it.size <= 6

fn general(tenths: Tenths) -> ModelRate {
  ModelRate { fields: [:blank; 4], from: none, to: none, tenths }
}

test "after any history, every statement is the model's and has never changed" (rounds: Rounds) {
  create("books")
  var books = Books {}
  for round in rounds {
    if round.removed is some(pick) and books.batch_count > 0 {
      _ = books.remove(Int(pick) % books.batch_count + 1)
    }

    if round.batch is some(batch) { books.sell(batch) }
    if round.rates is some((narrow, first, second)) {
      books.replace_rates(narrow + [first, second].filter_map(tenths => tenths.map(general)))
    }

    through = (books.closed.last()?.through else 0) + round.gap
    books.close(through)
    expect changes.close(through - 1) fails BadDate.already_closed(_, _)

    store = open_to_read("books")
    expect verify(store) == books.sold.size
    expect_paid_through(store, books, through)
    expect store.manifest.statements.size == books.closed.size
    for at, expected in books.closed { expect_statement(store, at + 1, expected) }
  }
}

// Goes by id alone, so a removed sale's payments would count against the one that replaced it.
fn expect_paid_through(store: Store, books: Books, through: Int) {
  var owed = Map<Text, Int>()
  queries.each_entry(store, queries.Filter {}, (_, entry) => {
    if entry.sale.facts.day < through { owed[entry.sale.id] = entry.royalty()?.units else 0 }
  })

  for id in owed.keys() + books.closed.flat_map(closed => closed.rows.map(row => row.sale.id)) {
    expect books.given(id) == (owed.get(id) else 0)
  }
}

fn sale_on(day: January) -> ModelSale { ModelSale { fields: [:x; 4], day, amount: 5 } }

test "a sale that's paid, taken back and paid again is adjusted each time" {
  create("books")
  var books = Books {}
  books.sell([sale_on(1)])
  edits: List<List<Tenths>> = [[1], [1, 2], [], [2], [2], [0]]
  for at, offered in edits {
    books.replace_rates(offered.map(general))
    books.close(at + 1)
    expect_statement(open_to_read("books"), at + 1, books.closed[at])
  }

  expect books.closed.flat_map(closed => closed.rows.map(row => "{row.kind.name} {row.payable}"))
    == ["new 500000", "adjusted -500000", "adjusted 1000000", "adjusted -1000000"]
}

fn Books.expect_close(edit self, through: Int) -> List<Text> {
  @close(through)
  store = open_to_read("books")
  expect verify(store) == @sold.size
  for at, expected in @closed { expect_statement(store, at + 1, expected) }
  @closed[@closed.size - 1].rows.map(row => "{row.sale.id} {row.kind.name} {row.payable}")
}

test "a later batch's payments are still found once an earlier batch is removed" {
  create("books")
  var books = Books {}
  books.replace_rates([general(1)])
  books.sell([sale_on(4), sale_on(4), sale_on(4)])
  books.sell([sale_on(1)])
  expect books.expect_close(1) == ["s3 new 500000"]

  expect books.remove(1) and books.remove(1) and not books.remove(2)
  books.sell([sale_on(1)])
  books.replace_rates([general(2)])
  expect books.expect_close(4) == ["s3 adjusted 500000", "s0 late 1000000"]
}

test "a batch whose payments were taken back can be removed, and its ids paid afresh" {
  create("books")
  var books = Books {}
  books.replace_rates([general(1)])
  books.sell([sale_on(1)])
  books.close(1)
  books.replace_rates([])
  expect not books.remove(1)
  books.close(2)
  expect books.remove(1)

  books.replace_rates([general(each(0, 2))])
  books.sell([sale_on(1)])
  expect books.expect_close(3) == ["s0 late {500_000 * books.rates[0].tenths}"]
}

test "a batch isn't removed if its sales' payments only cancel each other, or are refunds" {
  create("books")
  var books = Books {}
  books.replace_rates([general(1)])
  refund = ModelSale { ..sale_on(1), amount: -5 }
  books.sell([sale_on(4), sale_on(4), refund, sale_on(each(1, 4))])
  books.close(1)
  expect not books.remove(1)
}

test "a close reads neither the sales nor the earlier lines of a settled segment" {
  create("books")
  var books = Books {}
  books.replace_rates([general(1)])
  books.sell([sale_on(1), sale_on(1), sale_on(1), sale_on(3)])
  books.close(1)

  manifest = copy open_to_read("books").manifest
  for number in [
    manifest.batches[0].segments[0].file.number,
    manifest.statements[0].parts[0].file.number,
  ] {
    Fs.files["books/{number.zero_pad(8)}.dat"].clear()
  }

  books.close(2)
  books.close(3)
  expect_statement(open_to_read("books"), 3, books.closed[2])
}
