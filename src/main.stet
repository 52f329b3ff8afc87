// bestmatch STORE COMMAND
import cli
import io
import system
import time
import unicode
import ./audit
import ./breakdown { Breakdown, Field }
import ./closing
import ./decision { Outcome }
import ./engine
import ./input
import ./plan { Plan }
import ./proofs/reconciled { is_reconciled }
import ./proofs/sound { Contents, files_hold, is_removed }
import ./queries { Filter }
import ./rates { Rate }
import ./removal
import ./sales { Sale }
import ./statements { Line }
import ./store { Site, Store }
import ./store_error { StoreError }
import ./views { Sheet }

// Stores sales and royalty rates, and prices each sale by the rate that takes precedence.
data Arguments {
  store: cli.File,  // the store's folder
  command: Command,
}

type Command =
  | init                                // make an empty store
  | set_rates(file: cli.FileOrDash)     // add or replace rates from CSV
  | remove_rates(ids: Ids)              // remove rates
  | add_sales(file: cli.FileOrDash)     // price a CSV of sales, and commit it as a batch
  | remove_batch(number: Int)           // take all of a batch's sales out of the store
  | status                              // print the totals, and those of each batch
  | report(ReportOptions)               // print each sale, with its price and explanation, as CSV
  | explain(sale: Text)                 // show how one sale was decided
  | conflicts                           // list the tied rates that leave sales ambiguous
  | rates                               // print the rates as CSV
  | plan                                // print the groups of rates, in the order they're probed
  | close(date: time.Date)              // save the next statement, for the sales through a date
  | preview(date: time.Date, Grouping)  // print the statement that close would save
  | statement(number: Int, Grouping)    // print a statement's lines as CSV
  | statements                          // print each statement's figures as CSV
  | verify                              // check every file, and decide every sale again

data ReportOptions {
  only: Outcome?,  // just the sales with this outcome
  batch: Int?,     // just the sales of this batch
}

data Grouping {
  by: Field?,  // print totals by this field instead
}

type Ids = List<Text> where it.size > 0

Arguments is cli.Cli { store as "STORE", command as "COMMAND" }
ReportOptions is cli.Cli { only as "--only" }
Grouping is cli.Cli { by as "--by" }

// No command, including one that's added later, turns a sound store into an unsound one.
claim before store.save_manifest(_, saved) {
  every disk: Contents {
    if files_hold(disk) and every store.read_manifest(_) returned found { disk.is_sound(found) } {
      disk.is_sound(saved)
    }
  }
}

// Nor does one lose or alter a stored sale, other than by removing its batch.
claim before store.save_manifest(_, saved) {
  every disk: Contents {
    if files_hold(disk) and last store.read_manifest returned found and disk.is_sound(found) {
      if last removal.remove_batch(_, number) returned _ {
        is_removed(number, found, saved)
      } else {
        disk.all_sales(found.batches).is_prefix_of(disk.all_sales(saved.batches))
      }
    }
  }
}

// Nor does one lose or alter a closed statement.
claim before store.save_manifest(_, saved) {
  if last store.read_manifest returned found { found.statements.is_prefix_of(saved.statements) }
}

// Nor does one leave the statements out of step with the sales.
claim before store.save_manifest(_, saved) {
  every disk: Contents {
    if files_hold(disk) and every store.read_manifest(_) returned found {
      disk.is_sound(found) and is_reconciled(disk, found)
    } {
      is_reconciled(disk, saved)
    }
  }
}

// Nor does one get around those by saving over a manifest that it hasn't read.
claim before store.save_manifest(_, _) {
  store.read_manifest returned _
    or (last io.Folder.list_names returned names and not names.has("manifest"))
}

// No command overwrites or removes a file that the saved manifest needs.
claim before store.save_manifest(_, saved) {
  if was_numbered() { saved.is_numbered() }
}

claim before Store.write(opened, _) {
  every store.read_manifest(_) returned found {
    if found.is_numbered() { not found.needs(opened.manifest.next_file_number) }
  }
}

claim before Store.remove_file(_, number) {
  if store.save_manifest called {
    last store.save_manifest(_, saved) returned _ and not saved.needs(number)
  } else {
    last store.read_manifest returned found
      and if found.is_numbered() { not found.needs(number) } else { true }
  }
}

claim before Store.withdraw_file(_, number) {
  last store.save_manifest(_, saved) returned _
    and if saved.is_numbered() { not saved.needs(number) } else { true }
}

spec fn was_numbered() -> Bool {
  every store.read_manifest(_) returned found { found.is_numbered() }
}

// Every change takes a new number and goes through a draft, so that an old manifest can be noticed.
claim before store.save_manifest(_, saved, draft) {
  if last store.read_manifest returned found and saved != found {
    saved.next_file_number > found.next_file_number and draft is not none
  }
}

// Every command waits 60 seconds for its turn, and no longer.
claim before io.Folder.lock(_, wait) { wait == 60s and io.Folder.lock never called }

// Nothing is written or removed in any other way.
claim never uses files except [
  files.read,
  store.save_manifest,
  Store.write,
  Store.remove_file,
  Store.withdraw_file,
  Store.add_mark,
  Store.remove_mark,
  io.make_folders,
  io.Folder.lock,
  io.Folder.open_to_edit,
  io.Folder.sync,
]

// Exit codes. A wrong command line gives 2.
const refused: u8 = 1
const file_failed: u8 = 3
const saved_unconfirmed: u8 = 4

fn run(folder: Path, command: Command) {
  // Only the command that names a batch removes it.
  claim before removal.remove_batch(_, number) { command == :remove_batch(number) }

  // A change finds its site first, since its input may be slow to read.
  match command {
    :init => store.create(folder)
    :set_rates(file) => set_rates(Site(folder), input.read_rates(read_input(file.path())))
    :remove_rates(ids) => remove_rates(Site(folder), ids.map(id => Text(unicode.trim(id))))
    :add_sales(file) =>
      add_sales(Site(folder), file.text(), input.read_sales(read_input(file.path())))
    :remove_batch(number) => remove_batch(Site(folder), number)
    :status => print(views.status(store.open_to_read(folder).manifest))
    :report(options) => print_report(store.open_to_read(folder), options)
    :explain(sale_id) => print(explain(store.open_to_read(folder), unicode.trim(sale_id)))
    :conflicts => print(views.conflict_table(queries.conflicts(store.open_to_read(folder))))
    :rates => print(views.rates_csv(read_rates(folder)))
    :plan => print(views.probe_order(Plan(read_rates(folder))))
    :close(date) => close(Site(folder), date)
    :preview(date, grouping) => print_preview(store.open_to_read(folder), date, grouping)
    :statement(number, grouping) => print_statement(store.open_to_read(folder), number, grouping)
    :statements => print(views.statements_csv(store.open_to_read(folder).manifest.statements))
    :verify => print(views.verified(audit.verify(store.open_to_read(folder))))
  }
}

// Whether the manifest that the engine left in `opened` is the last that was saved.
spec fn is_saved(opened: Store) -> Bool {
  last store.save_manifest(_, saved) returned _ and saved == opened.manifest
}

fn set_rates(take site: Site, given: [Rate]) {
  proved require given.all_distinct(rate => rate.id)
  claim if succeeds {
    any engine.set_rates(opened, passed) returned _ { passed == given and is_saved(opened) }
  }

  edited = store.change(site, (edit opened) => engine.set_rates(edit opened, given))
  confirm(views.rates_edited(edited))
}

fn remove_rates(take site: Site, ids: [Text]) {
  claim if succeeds {
    any engine.remove_rates(opened, passed) returned _ { passed == ids and is_saved(opened) }
  }

  edited = store.change(site, (edit opened) => engine.remove_rates(edit opened, ids))
  confirm(views.rates_edited(edited))
}

fn add_sales(take site: Site, source: Str, given: [Sale]) {
  proved require given.all_distinct(sale => sale.id)
  claim if succeeds {
    any engine.add_batch(opened, _, passed) returned _ { passed == given and is_saved(opened) }
  }

  added = store.change(site, (edit opened) => engine.add_batch(edit opened, source, given))
  confirm(views.batch_added(added))
}

fn remove_batch(take site: Site, number: Int) {
  claim if succeeds {
    any removal.remove_batch(opened, passed) returned _ { passed == number and is_saved(opened) }
  }

  removed = store.change(site, (edit opened) => removal.remove_batch(edit opened, number))
  confirm(views.batch_removed(removed))
}

fn close(take site: Site, date: time.Date) {
  claim if succeeds {
    any closing.close(opened, passed, _) returned _ {
      passed == date.day_number() and is_saved(opened)
    }
  }

  statement = store.change(site, (edit opened) => {
    closing.close(edit opened, date.day_number(), today: time.date(Clock.now()).day_number())
  })

  confirm(views.statement_closed(statement))
}

fn print_report(opened: Store, options: ReportOptions) {
  filter = Filter { outcome: options.only, batch_number: options.batch }
  filter.check(opened)
  io.with_stdout(add => {
    var sheet = Sheet.for_entries()
    add(sheet.take_text())
    queries.each_entry(opened, filter, (batch_number, entry) => {
      sheet.add_entry(batch_number, entry)
      add(sheet.take_text())
    })
  })
}

fn print_preview(opened: Store, date: time.Date, grouping: Grouping) {
  next = closing.Closing(opened, date.day_number())
  print_lines(grouping, visit => next.each_line(opened, visit))
}

fn print_statement(opened: Store, number: Int, grouping: Grouping) {
  statement = queries.find_statement(opened, number)
  print_lines(grouping, visit => queries.each_line(opened, statement, visit))
}

fn print_lines<E>(grouping: Grouping, each_line: fn(fn(Int, Line) fails io.Error) fails E) {
  if grouping.by is some(field) {
    var totals = Breakdown { field }
    each_line((_, line) => totals.add(line))
    print(views.breakdown_csv(totals))
    return
  }

  io.with_stdout(add => {
    var sheet = Sheet.for_lines()
    add(sheet.take_text())
    each_line((batch_number, line) => {
      sheet.add_line(batch_number, line)
      add(sheet.take_text())
    })
  })
}

fn explain(opened: Store, sale_id: Str) -> Text {
  (batch_number, entry) = queries.find_sale(opened, sale_id)
  views.explanation(batch_number, entry, Plan(engine.stored_rates(opened)))
}

fn read_rates(folder: Path) -> List<Rate> { engine.stored_rates(store.open_to_read(folder)) }

data NotUtf8 {}

// Input is read before the store is locked, since it may be piped from another of our commands.
fn read_input(path: Path?) -> Text {
  io.reader_or_stdin(path).read_all().into_text() else fail NotUtf8 {}
}

fn print(text: Str) { io.with_stdout(add => add(text)) }

data Unconfirmed { cause: io.Error }

// Prints the summary of a change that's already committed.
fn confirm(summary: Str) {
  io.write_stdout(summary) catch cause { fail Unconfirmed { cause } }
}

fn stop(exit_code: u8, message: Str) -> u8 {
  io.report(exit_code, "bestmatch: {system.unquoted_line(message)}")
}

fn main() -> u8 {
  arguments = cli.read<Arguments>("bestmatch") catch e { return cli.report(e) }
  run(arguments.store.path(), arguments.command) catch failure {
    return match failure {
      NotUtf8(_) => stop(refused, views.not_utf8)
      input.BadInput(e) => stop(refused, views.bad_input(e))
      rates.UnknownRate(e) => stop(refused, views.unknown_rate(e))
      engine.AlreadyStored(e) => stop(refused, views.already_stored(e))
      removal.AlreadyPaid(e) => stop(refused, views.already_paid(e))
      closing.BadDate(e) => stop(refused, views.bad_date(e))
      queries.UnknownBatch(e) => stop(refused, views.unknown_batch(e))
      queries.UnknownSale(e) => stop(refused, views.unknown_sale(e))
      queries.UnknownStatement(e) => stop(refused, views.unknown_statement(e))
      audit.Inconsistent(e) => stop(file_failed, views.wrong_batch(e))
      audit.WrongStatement(e) => stop(file_failed, views.wrong_statement(e))
      StoreError(e) => stop(file_failed, views.store_problem(e))
      Unconfirmed(e) => stop(saved_unconfirmed, views.unconfirmed(e.cause))
      io.Error(e) => stop(file_failed, "{e}")
    }
  }

  0
}
