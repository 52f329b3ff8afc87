import system { FakeDisk }
import ./audit { verify }
import ./engine { add_batch, remove_rates, set_rates }
import ./model { January, ModelRate, ModelSale, Tenths }
import ./queries { each_line, find_statement }
import ./sales { Sale }
import ./statements { Kind, Line }
import ./store { change, create, open_to_read }
import ./money { Total }

with Fs, Disk, FileInfo, FileControl = FakeDisk.new()

// A line as the model expects it, or as the store gives it. Money is in millionths.
data Row {
  sale: Sale,
  batch_number: Int,
  kind: Kind,
  rate: Text,
  royalty: Total,
  paid: Total,
  payable: Total,
}

data ModelStatement { through: Int, rows: List<Row> = [], held: Held = Held {} }
data Sold { batch_number: Int, position: Int, sale: ModelSale }

// The model's whole store. It keeps no totals, and looks through every statement for each sale.
data Books {
  rates: List<ModelRate> = [],
  batch_count: Int = 0,
  sold: List<Sold> = [],
  closed: List<ModelStatement> = [],
}

fn Books.next_statement(self, through: Int) -> ModelStatement {
  var next = ModelStatement { through }
  earlier = @closed.flat_map(statement => statement.rows)
  in_order =
    @sold.sorted_by(one => (one.batch_number, Int(one.sale.fields[1]), Int(one.sale.fields[0])))
  for one in in_order.filter(one => one.sale.day <= through) {
    best = @rates.filter(rate => model.wins(rate, @rates, one.sale))
    is_priced = Set.of(best.map(rate => rate.tenths)).size == 1
    if best.is_empty() {
      next.held.unmatched += 1
    } else if not is_priced {
      next.held.ambiguous += 1
    }

    sale = model.to_sale(one.position, one.sale)
    own = earlier.filter(row => row.sale.id == sale.id)
    paid = own.sum(row => Int(row.payable))
    royalty = if is_priced { one.sale.amount * best[0].tenths * 100_000 } else { 0 }
    has_line = if own.is_empty() { is_priced } else { royalty != paid }
    if not has_line { continue }

    is_late = @closed.any(statement => one.sale.day <= statement.through)
    kind: Kind = if not own.is_empty() { :adjusted } else if is_late { :late } else { :new }
    rate: Text = if is_priced and @rates.find(best[0]) is some(at) {
      "{model.rate_id(at)} {10 * best[0].tenths}"
    } else {
      ""
    }

    next.rows.push(Row {
      sale,
      batch_number: one.batch_number,
      kind,
      rate,
      royalty,
      paid,
      payable: royalty - paid,
    })
  }

  next
}

fn row_of(batch_number: Int, line: Line) -> Row {
  Row {
    sale: line.sale,
    batch_number,
    kind: line.kind,
    rate: line.offer.map(offer => "{offer.rate_id} {money.percent_text(offer.percent)}") else "",
    royalty: line.royalty.units,
    paid: line.paid,
    payable: line.payable(),
  }
}

fn expect_statement(store: Store, number: Int, expected: ModelStatement) {
  statement = find_statement(store, number)
  var rows = List<Row>()
  each_line(store, statement, (batch_number, line) => rows.push(row_of(batch_number, line)))
  expect ModelStatement { through: statement.through + 1, rows, held: statement.held } == expected

  figures = statement.figures
  expect Kind.all.map(kind => rows.count(row => row.kind == kind))
    == [figures.new, figures.late, figures.adjusted]
  expect figures.payable == rows.sum(row => Int(row.payable))
}

fn Books.sell(edit self, batch: [ModelSale]) {
  added = List.filled_by(batch.size, at => model.to_sale(@sold.size + at, batch[at]))
  _ = change("books", (edit store) => add_batch(edit store, "test", added, segment_size: 2))
  @batch_count += 1
  for sale in batch {
    @sold.push(Sold { batch_number: @batch_count, position: @sold.size, sale })
  }
}

fn Books.replace_rates(edit self, given: [ModelRate]) {
  ids = model.to_rates(@rates).map(rate => rate.id)
  _ = change("books", (edit store) => remove_rates(edit store, ids))
  _ = change("books", (edit store) => set_rates(edit store, model.to_rates(given)))
  @rates = given
}

// `through` is a day of January 1970, and today is the 31st.
fn Books.close(edit self, through: Int) {
  next = @next_statement(through)
  expect previewed(through) == next.rows
  close_store(through)
  @closed.push(next)
}

fn close_store(through: Int) {
  _ = change("books", (edit store) => close(edit store, through - 1, today: 30))
}

fn previewed(through: Int) -> List<Row> {
  store = open_to_read("books")
  var rows = List<Row>()
  Closing(store, through - 1).each_line(store, (number, line) => rows.push(row_of(number, line)))
  rows
}

type FewSales = List<ModelSale> where it.size <= 5
type FewRates = List<ModelRate> where it.size <= 2
type Gap = Int where 1 <= it <= 2

// Each round may add a batch and replace the rates, and then closes. Most sales would be unmatched
// without the general rates, which tie if there are two.
data Round { batch: FewSales?, rates: (FewRates, Tenths?, Tenths?)?, gap: Gap }
type Rounds = List<Round> where 2 <= it.size <= 6

fn general(tenths: Tenths) -> ModelRate {
  ModelRate { fields: [:blank; 4], from: none, to: none, tenths }
}

test "after any history, every statement is the model's and has never changed" (rounds: Rounds) {
  create("books")
  var books = Books {}
  for round in rounds {
    if round.batch is some(batch) { books.sell(batch) }
    if round.rates is some((narrow, first, second)) {
      books.replace_rates(narrow + [first, second].filter_map(tenths => tenths.map(general)))
    }

    through = (books.closed.last()?.through else 0) + round.gap
    books.close(through)
    expect close_store(through) fails BadDate.already_closed(_, _)

    store = open_to_read("books")
    expect verify(store) == books.sold.size
    expect store.manifest.statements.size == books.closed.size
    for at, expected in books.closed { expect_statement(store, at + 1, expected) }
  }
}

fn sale_on(day: January) -> ModelSale { ModelSale { fields: [:x; 4], day, amount: 5 } }

test "a sale that's paid, taken back and paid again is adjusted each time" {
  create("books")
  var books = Books {}
  books.sell([sale_on(1)])
  edits: List<List<Tenths>> = [[1], [1, 2], [], [2], [2], [0]]
  for at, offered in edits {
    books.replace_rates(offered.map(general))
    books.close(at + 1)
    expect_statement(open_to_read("books"), at + 1, books.closed[at])
  }

  expect books.closed.flat_map(closed => closed.rows.map(row => "{row.kind.name} {row.payable}"))
    == ["new 500000", "adjusted -500000", "adjusted 1000000", "adjusted -1000000"]
}

test "a close reads neither the sales nor the earlier lines of a settled segment" {
  create("books")
  var books = Books {}
  books.replace_rates([general(1)])
  books.sell([sale_on(1), sale_on(1), sale_on(1), sale_on(3)])
  books.close(1)

  manifest = copy open_to_read("books").manifest
  for number in [manifest.segments()[0].file.number, manifest.statements[0].parts[0].file.number] {
    Fs.files["books/{number.zero_pad(8)}.dat"].clear()
  }

  books.close(2)
  books.close(3)
  expect_statement(open_to_read("books"), 3, books.closed[2])
}
