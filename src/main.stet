// Reads the command line `bestmatch STORE COMMAND`, runs the command, and chooses the exit code.
// The claims of the whole program follow main, since Stet accepts them only in this file.
import cli
import io
import system
import ./audit
import ./closing
import ./commands { Command, NotUtf8, Unconfirmed }
import ./engine
import ./input
import ./proofs/reconciled { is_reconciled }
import ./proofs/sound { Contents, files_hold, is_removed }
import ./queries
import ./rates
import ./removal
import ./store { Store }
import ./store_error { StoreError }
import ./views

// Stores sales and royalty rates, and prices each sale by the rate that takes precedence.
data Arguments {
  store: cli.File,  // the store's folder
  command: Command,
}

Arguments is cli.Cli { store as "STORE", command as "COMMAND" }

// Exit codes. A wrong command line gives 2.
const refused: u8 = 1
const file_failed: u8 = 3
const saved_unconfirmed: u8 = 4

fn stop(exit_code: u8, message: Str) -> u8 {
  io.report(exit_code, "bestmatch: {system.unquoted_line(message)}")
}

fn main() -> u8 {
  arguments = cli.read<Arguments>("bestmatch") catch e { return cli.report(e) }
  commands.run(arguments.store.path(), arguments.command) catch failure {
    return match failure {
      NotUtf8(_) => stop(refused, views.not_utf8)
      input.BadInput(e) => stop(refused, views.bad_input(e))
      rates.UnknownRate(e) => stop(refused, views.unknown_rate(e))
      engine.AlreadyStored(e) => stop(refused, views.already_stored(e))
      removal.AlreadyPaid(e) => stop(refused, views.already_paid(e))
      closing.BadDate(e) => stop(refused, views.bad_date(e))
      queries.UnknownBatch(e) => stop(refused, views.unknown_batch(e))
      queries.UnknownSale(e) => stop(refused, views.unknown_sale(e))
      queries.UnknownStatement(e) => stop(refused, views.unknown_statement(e))
      audit.Inconsistent(e) => stop(file_failed, views.wrong_batch(e))
      audit.WrongStatement(e) => stop(file_failed, views.wrong_statement(e))
      StoreError(e) => stop(file_failed, views.store_problem(e))
      Unconfirmed(e) => stop(saved_unconfirmed, views.unconfirmed(e.cause))
      io.Error(e) => stop(file_failed, "{e}")
    }
  }

  0
}

// No command, including one that's added later, turns a sound store into an unsound one.
claim before store.save_manifest(_, saved) {
  every disk: Contents {
    if files_hold(disk) and every store.read_manifest(_) returned found { disk.is_sound(found) } {
      disk.is_sound(saved)
    }
  }
}

// Nor does one lose or alter a stored sale, other than by removing its batch.
claim before store.save_manifest(_, saved) {
  every disk: Contents {
    if files_hold(disk) and last store.read_manifest returned found and disk.is_sound(found) {
      if last removal.remove_batch(_, number) returned _ {
        is_removed(number, found, saved)
      } else {
        disk.all_sales(found.batches).is_prefix_of(disk.all_sales(saved.batches))
      }
    }
  }
}

// Nor does one lose or alter a closed statement.
claim before store.save_manifest(_, saved) {
  if last store.read_manifest returned found { found.statements.is_prefix_of(saved.statements) }
}

// Nor does one leave the statements out of step with the sales.
claim before store.save_manifest(_, saved) {
  every disk: Contents {
    if files_hold(disk) and every store.read_manifest(_) returned found {
      disk.is_sound(found) and is_reconciled(disk, found)
    } {
      is_reconciled(disk, saved)
    }
  }
}

// Nor does one get around those by saving over a manifest that it hasn't read.
claim before store.save_manifest(_, _) {
  store.read_manifest returned _
    or (last io.Folder.list_names returned names and not names.has("manifest"))
}

// No command overwrites or removes a file that the saved manifest needs.
claim before store.save_manifest(_, saved) {
  if was_numbered() { saved.is_numbered() }
}

claim before Store.write(opened, _) {
  every store.read_manifest(_) returned found {
    if found.is_numbered() { not found.needs(opened.manifest.next_file_number) }
  }
}

claim before Store.remove_file(_, number) {
  if store.save_manifest called {
    last store.save_manifest(_, saved) returned _ and not saved.needs(number)
  } else {
    last store.read_manifest returned found
      and if found.is_numbered() { not found.needs(number) } else { true }
  }
}

claim before Store.withdraw_file(_, number) {
  last store.save_manifest(_, saved) returned _
    and if saved.is_numbered() { not saved.needs(number) } else { true }
}

spec fn was_numbered() -> Bool {
  every store.read_manifest(_) returned found { found.is_numbered() }
}

// Every change takes a new number and goes through a draft, so that an old manifest can be noticed.
claim before store.save_manifest(_, saved, draft) {
  if last store.read_manifest returned found and saved != found {
    saved.next_file_number > found.next_file_number and draft is not none
  }
}

// Every command waits 60 seconds for its turn, and no longer.
claim before io.Folder.lock(_, wait) { wait == 60s and io.Folder.lock never called }

// Nothing is written or removed in any other way.
claim never uses files except [
  files.read,
  store.save_manifest,
  Store.write,
  Store.remove_file,
  Store.withdraw_file,
  Store.add_mark,
  Store.remove_mark,
  io.make_folders,
  io.Folder.lock,
  io.Folder.open_to_edit,
  io.Folder.sync,
]
