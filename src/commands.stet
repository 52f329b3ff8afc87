// The commands. Each opens the store, asks for a change or an answer, and prints the result.
import cli
import io
import time
import unicode
import ./audit
import ./breakdown { Breakdown, Field }
import ./closing
import ./decision { Outcome }
import ./engine
import ./input
import ./plan { Plan }
import ./queries { Filter }
import ./rates { Rate }
import ./removal
import ./sales { Sale }
import ./statements { Line }
import ./store { Site, Store }
import ./views { Sheet }

pub type Command =
  | init                                // make an empty store
  | set_rates(file: cli.FileOrDash)     // add or replace rates from CSV
  | remove_rates(ids: Ids)              // remove rates
  | add_sales(file: cli.FileOrDash)     // price a CSV of sales, and commit it as a batch
  | remove_batch(number: Int)           // take all of a batch's sales out of the store
  | status                              // print the totals, and those of each batch
  | report(ReportOptions)               // print each sale, with its price and explanation, as CSV
  | explain(sale: Text)                 // show how one sale was decided
  | conflicts                           // list the tied rates that leave sales ambiguous
  | rates                               // print the rates as CSV
  | plan                                // print the groups of rates, in the order they're probed
  | close(date: time.Date)              // save the next statement, for the sales through a date
  | preview(date: time.Date, Grouping)  // print the statement that close would save
  | statement(number: Int, Grouping)    // print a statement's lines as CSV
  | statements                          // print each statement's figures as CSV
  | verify                              // check every file, and decide every sale again

pub data ReportOptions {
  only: Outcome?,  // just the sales with this outcome
  batch: Int?,     // just the sales of this batch
}

pub data Grouping {
  by: Field?,  // print totals by this field instead
}

pub type Ids = List<Text> where it.size > 0

pub ReportOptions is cli.Cli { only as "--only" }
pub Grouping is cli.Cli { by as "--by" }

pub fn run(folder: Path, command: Command) {
  // Only the command that names a batch removes it.
  claim before removal.remove_batch(_, number) { command == :remove_batch(number) }

  // A change finds its site first, since its input may be slow to read.
  match command {
    :init => store.create(folder)
    :set_rates(file) => set_rates(Site(folder), input.read_rates(read_input(file.path())))
    :remove_rates(ids) => remove_rates(Site(folder), ids.map(id => Text(unicode.trim(id))))
    :add_sales(file) =>
      add_sales(Site(folder), file.text(), input.read_sales(read_input(file.path())))
    :remove_batch(number) => remove_batch(Site(folder), number)
    :status => print(views.status(store.open_to_read(folder).manifest))
    :report(options) => print_report(store.open_to_read(folder), options)
    :explain(sale_id) => print(explain(store.open_to_read(folder), unicode.trim(sale_id)))
    :conflicts => print(views.conflict_table(queries.conflicts(store.open_to_read(folder))))
    :rates => print(views.rates_csv(rates_in_store(folder)))
    :plan => print(views.probe_order(Plan(rates_in_store(folder))))
    :close(date) => close(Site(folder), date)
    :preview(date, grouping) => print_preview(store.open_to_read(folder), date, grouping)
    :statement(number, grouping) => print_statement(store.open_to_read(folder), number, grouping)
    :statements => print(views.statements_csv(store.open_to_read(folder).manifest.statements))
    :verify => print(views.verified(audit.verify(store.open_to_read(folder))))
  }
}

// Whether the manifest that the engine left in `opened` is the last that was saved.
spec fn is_saved(opened: Store) -> Bool {
  last store.save_manifest(_, saved) returned _ and saved == opened.manifest
}

fn set_rates(take site: Site, given: [Rate]) {
  proved require given.all_distinct(rate => rate.id)
  claim if succeeds {
    any engine.set_rates(opened, passed) returned _ { passed == given and is_saved(opened) }
  }

  edited = store.change(site, (edit opened) => engine.set_rates(edit opened, given))
  confirm(views.rates_edited(edited))
}

fn remove_rates(take site: Site, ids: [Text]) {
  claim if succeeds {
    any engine.remove_rates(opened, passed) returned _ { passed == ids and is_saved(opened) }
  }

  edited = store.change(site, (edit opened) => engine.remove_rates(edit opened, ids))
  confirm(views.rates_edited(edited))
}

fn add_sales(take site: Site, source: Str, given: [Sale]) {
  proved require given.all_distinct(sale => sale.id)
  claim if succeeds {
    any engine.add_batch(opened, _, passed) returned _ { passed == given and is_saved(opened) }
  }

  added = store.change(site, (edit opened) => engine.add_batch(edit opened, source, given))
  confirm(views.batch_added(added))
}

fn remove_batch(take site: Site, number: Int) {
  claim if succeeds {
    any removal.remove_batch(opened, passed) returned _ { passed == number and is_saved(opened) }
  }

  removed = store.change(site, (edit opened) => removal.remove_batch(edit opened, number))
  confirm(views.batch_removed(removed))
}

fn close(take site: Site, date: time.Date) {
  claim if succeeds {
    any closing.close(opened, passed, _) returned _ {
      passed == date.day_number() and is_saved(opened)
    }
  }

  statement = store.change(site, (edit opened) => {
    closing.close(edit opened, date.day_number(), today: time.date(Clock.now()).day_number())
  })

  confirm(views.statement_closed(statement))
}

fn print_report(opened: Store, options: ReportOptions) {
  filter = Filter { outcome: options.only, batch_number: options.batch }
  filter.check(opened)
  io.with_stdout(add => {
    var sheet = Sheet.for_entries()
    add(sheet.take_text())
    queries.each_entry(opened, filter, (batch_number, entry) => {
      sheet.add_entry(batch_number, entry)
      add(sheet.take_text())
    })
  })
}

fn print_preview(opened: Store, date: time.Date, grouping: Grouping) {
  next = closing.Closing(opened, date.day_number())
  print_lines(grouping, visit => next.each_line(opened, visit))
}

fn print_statement(opened: Store, number: Int, grouping: Grouping) {
  statement = queries.find_statement(opened, number)
  print_lines(grouping, visit => queries.each_line(opened, statement, visit))
}

fn print_lines<E>(grouping: Grouping, each_line: fn(fn(Int, Line) fails io.Error) fails E) {
  if grouping.by is some(field) {
    var totals = Breakdown { field }
    each_line((_, line) => totals.add(line))
    print(views.breakdown_csv(totals))
    return
  }

  io.with_stdout(add => {
    var sheet = Sheet.for_lines()
    add(sheet.take_text())
    each_line((batch_number, line) => {
      sheet.add_line(batch_number, line)
      add(sheet.take_text())
    })
  })
}

fn explain(opened: Store, sale_id: Str) -> Text {
  (batch_number, entry) = queries.find_sale(opened, sale_id)
  views.explanation(batch_number, entry, Plan(engine.stored_rates(opened)))
}

// The store's lock is released before they're printed.
fn rates_in_store(folder: Path) -> List<Rate> { engine.stored_rates(store.open_to_read(folder)) }

pub data NotUtf8 {}

// Input is read before the store is locked, since it may be piped from another of our commands.
fn read_input(path: Path?) -> Text {
  io.reader_or_stdin(path).read_all().into_text() else fail NotUtf8 {}
}

fn print(text: Str) { io.with_stdout(add => add(text)) }

pub data Unconfirmed { cause: io.Error }

// Prints the summary of a change that's already committed.
fn confirm(summary: Str) {
  io.write_stdout(summary) catch cause { fail Unconfirmed { cause } }
}
