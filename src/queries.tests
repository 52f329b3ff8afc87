import system { FakeDisk }
import ./changes
import ./model { Finding, ModelRate, ModelSale }
import ./store { create, open_to_read }

with Fs, Disk, FileInfo, FileControl = FakeDisk.new()

// A sale as the model sees it.
data Row { batch_number: Int, id: Text, sold: ModelSale, finding: Finding }

type Batches = List<List<ModelSale>> where it.size <= 3

// A rate, and perhaps what a rival with the same scope pays. Ties would be rare without those.
type Drawn = (ModelRate, model.Tenths?)

// Fills a store whose segments are tiny, and returns its sales in the order they were given.
fn fill(drawn: [Drawn], batches: Batches) -> List<Row> {
  var in_force = List<ModelRate>(), rows = List<Row>()
  for (rate, rival) in drawn {
    in_force.push(rate)
    if rival is some(tenths) { in_force.push(ModelRate { ..rate, tenths }) }
  }

  create("books")
  _ = changes.set_rates(model.to_rates(in_force))
  for at, batch in batches {
    added = List.filled_by(batch.size, i => model.to_sale(rows.size + i, batch[i]))
    changes.add_batch(added)
    for i, sold in batch {
      finding = model.finding(sold, model.numbered(in_force))
      rows.push(Row { batch_number: at + 1, id: added[i].id, sold, finding })
    }
  }

  rows
}

test "every filter lists just its sales, by batch, album and track, and then as they were given" (
  drawn: List<Drawn>,
  batches: Batches,
) {
  rows = fill(drawn, batches)
    .sorted_by(row => (row.batch_number, Int(row.sold.fields[1]), Int(row.sold.fields[0])))
  store = open_to_read("books")
  outcomes: List<Outcome?> = [none, :priced, :unmatched, :ambiguous]
  numbers: List<Int?> = [none, 1, 2, 3]
  for outcome in outcomes {
    for batch_number in numbers {
      var listed = List<(Int, Text)>()
      each_entry(
        store,
        Filter { outcome, batch_number },
        (number, entry) => listed.push((number, entry.sale.id)),
      )
      expect listed
        == rows
          .filter(
            row => (outcome else row.finding.outcome) == row.finding.outcome
              and (batch_number else row.batch_number) == row.batch_number
          )
          .map(row => (row.batch_number, row.id))
    }
  }
}

test "every sale is found by its id" (drawn: List<Drawn>, batches: Batches) {
  rows = fill(drawn, batches)
  store = open_to_read("books")
  for at, row in rows {
    (batch_number, entry) = find_sale(store, row.id)
    expect batch_number == row.batch_number and entry.sale == model.to_sale(at, row.sold)
    expect entry.decision.outcome() == row.finding.outcome
  }

  expect find_sale(store, "s{rows.size}") fails UnknownSale { .. }
}

test "every conflict is listed once, with all that it holds up" (
  drawn: List<Drawn>,
  batches: Batches,
) {
  ties = fill(drawn, batches)
    .filter(row => row.finding.outcome == :ambiguous)
    .group_by(row => row.finding.rate_ids)
  listed = conflicts(open_to_read("books"))
  expect listed.size == ties.size
  expect listed.map(conflict => -conflict.sale_count).is_sorted()
  for rate_ids, rows in ties {
    expect listed.any(conflict => {
      conflict.tie.offers.map(offer => offer.rate_id) == rate_ids
        and conflict.sale_count == rows.size
        and conflict.amount == rows.sum(row => row.sold.amount) * 1_000_000
        and rows.any(row => row.id == conflict.example_id)
    })
  }
}
