import clock { FakeRandom }
import file_details
import system { FakeDisk }
import ./folders { Files, copy_into, files_in }
import ./layout { Batch, EntryFile, IdFile, RateFile, SummaryFile }
import ./rates { Rate }
import ./scope { Scope }
import ./summary { Summary }
import ./vocabulary { Vocabulary }

with Fs, Disk, FileInfo, FileControl = FakeDisk.new()

// Generated numbers would often repeat, which 63 random bits don't.
with Random = FakeRandom.new()

fn one_rate(id: Str) -> RateFile { RateFile([Rate { id, scope: Scope {}, percent: 10 }]) }

fn save_rate(id: Str) {
  change(Site("books"), (edit store) => { store.manifest.rates = store.write(one_rate(id)) })
}

fn saved_rates() -> RateFile? {
  store = open_to_read("books")
  store.read(try store.manifest.rates)
}

fn receipt_name() -> Text {
  Mark.receipt.file_name(receipt_of(open_to_read("books").manifest))
}

test "a commit removes the files that it replaces, and nobody else's" {
  create("books")
  io.save("books/2026.dat", "mine")
  save_rate("a")
  save_rate("b")
  expect saved_rates() == one_rate("b")
  expect io.list_names("books") == ["00000002.dat", receipt_name(), "2026.dat", "manifest"]
}

type FileCount = Int where 0 <= it <= 3

// A change that writes some files, and then commits the last of them or fails.
data Attempt { file_count: FileCount, is_refused: Bool }

type Attempts = List<Attempt> where it.size <= 5
type NearNumber = Int where 1 <= it <= 16

data Refused {}

fn make(attempt: Attempt) {
  change(Site("books"), (edit store) => {
    for _ in 0..attempt.file_count { store.manifest.rates = store.write(one_rate("a")) }
    if attempt.is_refused { fail Refused {} }
  }) catch Refused(_) {}
}

test "after any history, the folder has just the needed files and everyone else's" (
  attempts: Attempts,
  distances: List<u32>,
  in_the_way: List<NearNumber>,
) {
  next_number = attempts.sum(attempt => attempt.file_count) + 1
  others = distances.flat_map(far => [-Int(far), next_number + 1 + Int(far)].map(data_name))
    + in_the_way.map(number => data_name(number))
  create("books")
  for name in others { io.save("books/{name}", "mine") }

  for attempt in attempts { make(attempt) }
  make(Attempt { file_count: 0, is_refused: false })

  manifest = copy open_to_read("books").manifest
  needed = manifest.file_numbers().map(data_name) + [Mark.receipt.file_name(receipt_of(manifest))]
  expect Set.of(io.list_names("books")) == Set.of(["manifest"] + needed + others)
  for name in others { expect io.read_text("books/{name}") == "mine" }
}

type Stranger = empty_file | private_file | folder | pipe | link

test "whatever else has a data file's name, it's kept and isn't damage" {
  create("books")
  path: Path = "books/{data_name(each(1, 2, 20260531))}"
  match each(Stranger.all) {
    :empty_file => io.save(path, "")
    :private_file => {
      io.save(path, "mine")
      file_details.chmod(path, 0)
    }
    :folder => io.make_folders(path)
    :pipe => file_details.make_pipe(path, 0o600)
    :link => file_details.make_symlink("../elsewhere", path)
  }

  for id in ["a", "b", "c"] { save_rate(id) }
  expect saved_rates() == one_rate("c") and io.exists(path)
  expect io.list_names("books").size == 4  // It's beside the rates, the manifest and the receipt.
}

test "a copy of a data file that's named for its date isn't damage" {
  create("books")
  save_rate("a")
  io.copy_file("books/00000001.dat", "books/20260531.dat")
  save_rate("b")
  expect saved_rates() == one_rate("b") and io.exists("books/20260531.dat")
}

test "a change that fails commits nothing" {
  create("books")
  expect change(Site("books"), (edit store) => {
    store.manifest.rates = store.write(one_rate("a"))
    _ = io.read("absent")
  }) fails io.Error { reason: :missing, .. }

  expect saved_rates() is none
}

test "creating a store again loses nothing, even if its manifest is gone" {
  create("books")
  save_rate("a")
  create("books")
  expect saved_rates() == one_rate("a")

  io.remove("books/manifest")
  expect create("books") fails StoreError.folder_in_use
  expect save_rate("b") fails StoreError.no_store
}

test "a changed byte or a cut is noticed anywhere in any file" {
  create("books")
  save_rate("a")
  name = each("manifest", "00000001.dat")
  whole = io.read("books/{name}")
  for at in 0..whole.size {
    for damaged in [copy whole[..at], concat([whole[..at], [whole[at] ^ 1], whole[at + 1..]])] {
      io.save("books/{name}", damaged)
      expect saved_rates() fails StoreError.damaged(_)
    }
  }
}

// A rate file with no rule about its order.
data LooseRateFile { rates: List<Rate> }
LooseRateFile is Bytes

test "a rate file is only read if its ids are in order, with none twice" {
  create("books")
  second_id = each("a", "b", "c")
  loose = LooseRateFile { rates: one_rate("b").rates + one_rate(second_id).rates }
  change(Site("books"), (edit store) => {
    file = store.write(loose)
    store.manifest.rates = FileOf { number: file.number, checksum: file.checksum }
  })

  if second_id == "c" {
    expect saved_rates()?.rates == loose.rates
  } else {
    expect saved_rates() fails StoreError.unreadable("00000001.dat")
  }
}

test "an old manifest that's put back doesn't get the newer files deleted" {
  create("books")
  save_rate("a")
  outdated = io.read("books/manifest")
  save_rate("b")
  receipt = receipt_name()
  io.save("books/manifest", outdated)
  expect save_rate("c") fails StoreError.outdated(named) and named == receipt
  expect io.exists("books/00000002.dat")
}

test "a store that has lost a file isn't changed" {
  create("books")
  save_rate("a")
  io.remove("books/00000001.dat")
  expect save_rate("b") fails StoreError.missing("00000001.dat")
}

test "a change keeps the manifest's permissions" {
  create("books")
  file_details.chmod("books/manifest", 0o600)
  save_rate("a")
  expect file_details.metadata("books/manifest", follow: false)?.mode == 0o600
}

test "the files of a failed change don't keep the disk full" {
  create("books")
  expect change(Site("books"), (edit store) => {
    _ = store.write(one_rate("long".repeat(10_000)))
    Fs.free_bytes = 0
  }) fails io.Error { reason: :full, .. }

  save_rate("a")
  expect saved_rates() == one_rate("a")
}

type Kind = add_batch | edit_rates
type OperationCount = Int where 0 <= it <= 60

// What stops a change, and after how many disk operations.
type Mishap = no_mishap | refusal | disk_error(OperationCount) | power_cut(OperationCount, seed: u8)

data Step { kind: Kind, mishap: Mishap = :no_mishap }
type Steps = List<Step> where it.size <= 5

// Returns whether the change was reported as saved.
fn play(step: Step, segment_count: Int = 0, folder: Path = "books") -> Bool {
  if step.mishap is :disk_error(count) { Fs.failing_changes = [count] }
  if step.mishap is :power_cut(count, _) { Disk.power_loss_after = count }

  var is_reported = true
  change(Site(folder), (edit store) => {
    for _ in 0..segment_count { _ = store.write(EntryFile { entries: [] }) }
    match step.kind {
      :edit_rates => store.manifest.rates = store.write(one_rate("a"))
      :add_batch => {
        (ids, summaries) = (store.write(IdFile {}), store.write(SummaryFile {}))
        store.manifest.batches.push(Batch { number: 1, source: "", segments: [], ids, summaries })
      }
    }

    if step.mishap is :refusal { fail Refused {} }
  }) catch _ {
    is_reported = false
  }

  Fs.failing_changes = []
  if step.mishap is :power_cut(_, seed) { Disk.restart(seed) }
  is_reported
}

// Every way of opening the folder has to fail alike, and alter nothing. Returns the reason.
fn refusal_of(folder: Path) -> StoreError {
  before = files_in(folder)
  _ = open_to_read(folder) catch StoreError(reason) {
    expect change(Site(folder), (edit _store) => {}) fails StoreError(e) and e == reason
    expect create(folder) fails StoreError(e) and e == reason
    expect files_in(folder) == before
    return reason
  }

  panic("the store opened")
}

fn expect_works(folder: Path, manifest: Manifest) {
  create(folder)
  change(Site(folder), (edit _store) => {})
  expect open_to_read(folder).manifest == manifest
}

data Backup { files: Files, manifest: Manifest, is_before_reported_change: Bool = false }

// Takes a backup before each step, and at the end restores each in three ways.
fn check_restores(steps: [Step]) {
  create("books")
  var backups = List<Backup>()
  for step in steps {
    backups.push(Backup { files: files_in("books"), manifest: open_to_read("books").manifest })
    is_reported = play(step)
    expect is_reported or step.mishap != :no_mishap
    if is_reported {
      for edit backup in backups { backup.is_before_reported_change = true }
    }
  }

  (files, newest) = (files_in("books"), copy open_to_read("books").manifest)
  for at, backup in backups {
    copy_into("partial{at}", files)
    io.save("partial{at}/manifest", backup.files["manifest"])
    if backup.manifest != newest {
      expect refusal_of("partial{at}") is :outdated(_)
      io.save("partial{at}/manifest", files["manifest"])
    }

    expect_works("partial{at}", newest)

    if backup.is_before_reported_change {
      copy_into("overlaid{at}", files)
      copy_into("overlaid{at}", backup.files)
      expect refusal_of("overlaid{at}") is :outdated(_)
    }

    copy_into("empty{at}", backup.files)
    expect_works("empty{at}", backup.manifest)
  }
}

test "after any history, a manifest is refused just if a later change was saved" (steps: Steps) {
  check_restores(steps)
}

test "wherever a change stops, a manifest is refused just if a later change was saved" {
  count = each(0..=60)
  mishap: Mishap = each(:disk_error(count), :power_cut(count, 0), :power_cut(count, 1))
  retries = List.filled(each(0, 1), Step { kind: :add_batch })
  check_restores([Step { kind: :edit_rates }, Step { kind: each(Kind.all), mishap }] + retries)
}

test "those mishaps reach every disk operation of a change" {
  create("books")
  expect play(Step { kind: :edit_rates })
  before = Fs.changes_tried
  expect play(Step { kind: each(Kind.all) }, segment_count: 2)
  expect OperationCount.of(Fs.changes_tried - before) is not none
}

// A change of any size, during which someone else's file may be in the folder.
data Workday { step: Step, segment_count: FileCount, visitor: NearNumber? = none }

type Workdays = List<Workday> where it.size <= 5

// The store is copied to one folder every night, and nothing is ever removed from there.
fn check_nightly_backups(days: [Workday]) {
  create("books")
  for at, day in days {
    path: Path = "books/{data_name(day.visitor else 0)}"
    is_visited = not io.exists(path)
    if is_visited { io.save(path, "mine") }
    expect play(day.step, day.segment_count) or day.step.mishap != :no_mishap
    if is_visited { io.remove(path) }

    copy_into("nightly", files_in("books"))
    io.sync_tree("nightly")
    copy_into("restored{at}", files_in("nightly"))
    manifest = copy open_to_read("books").manifest
    expect_works("restored{at}", manifest)
    expect Listing.of(io.Folder.open_to_read("restored{at}")).data_numbers
      == manifest.file_numbers()
  }
}

test "after any history, a store and its nightly backup both work" (days: Workdays) {
  check_nightly_backups(days)
}

test "wherever a large change stops, a store and its nightly backup both work" {
  count = each(0..=60)
  mishap: Mishap = each(:disk_error(count), :power_cut(count, 0))
  visitor: NearNumber? = each(none, 2)
  stopped = Workday { step: Step { kind: :add_batch, mishap }, segment_count: 2, visitor }
  small = Workday { step: Step { kind: :edit_rates }, segment_count: 0 }
  check_nightly_backups([stopped] + List.filled(4, small))
}

type Kinds = List<Kind> where it.size <= 12

fn write_unstamped<T: Bytes<Anywhere>>(
  folder: Path,
  edit manifest: Manifest,
  value: T,
) -> FileOf<T> {
  (number, encoded) = (manifest.next_file_number, bytes.encode(value))
  io.save("{folder}/{data_name(number)}", encoded)
  manifest.next_file_number += 1
  FileOf { number, checksum: checksum(encoded) }
}

// Leaves the folder as a change by an earlier version did.
fn play_earlier(folder: Path, kind: Kind, has_marks: Bool = true) {
  had = copy open_to_read(folder).manifest
  var manifest = copy had
  match kind {
    :edit_rates => manifest.rates = write_unstamped(folder, edit manifest, one_rate("a"))
    :add_batch => {
      ids = write_unstamped(folder, edit manifest, IdFile {})
      summaries = write_unstamped(folder, edit manifest, SummaryFile {})
      manifest.batches.push(Batch { number: 1, source: "", segments: [], ids, summaries })
    }
  }

  save_manifest(io.Folder.open_to_edit(folder), manifest)
  if has_marks {
    io.save("{folder}/{Mark.receipt.file_name(receipt_of(manifest))}", "")
  }

  io.remove("{folder}/{Mark.receipt.file_name(receipt_of(had))}")
  for number in had.file_numbers().difference(manifest.file_numbers()) {
    io.remove("{folder}/{data_name(number)}")
  }
}

test "an earlier version's store opens, but not with an old manifest" (
  kinds: Kinds,
  has_marks: Bool,
) {
  create("books")
  io.save("books/20260531.dat", "mine")
  var old_manifests = List<List<u8>>()
  for kind in kinds {
    old_manifests.push(io.read("books/manifest"))
    play_earlier("books", kind, has_marks)
  }

  (saved, newest) = (io.read("books/manifest"), copy open_to_read("books").manifest)
  for outdated in old_manifests {
    io.save("books/manifest", outdated)
    expect refusal_of("books") is :outdated(_)
  }

  io.save("books/manifest", saved)
  expect_works("books", newest)
}

test "the files of a batch that an earlier version never saved don't become damage" (
  has_indexes: Bool,
  earlier: Kinds,
  later: Kinds,
  gap: NearNumber,
) {
  create("books")
  var unsaved = Manifest {}
  for _ in 0..20 {
    _ = write_unstamped("books", edit unsaved, EntryFile { entries: [] })
  }

  if has_indexes {
    summary = Summary { vocabulary: Vocabulary {}, first_day: 0, last_day: 0 }
    _ = write_unstamped("books", edit unsaved, IdFile { by_segment: List.filled(20, ["s"]) })
    _ = write_unstamped("books", edit unsaved, SummaryFile { by_segment: List.filled(20, summary) })
  }

  io.save("books/00000001.bestmatch-draft", "")
  io.remove("books/{data_name(gap)}")
  io.save("books/00000001.bestmatch-receipt", "")
  for kind in earlier { play_earlier("books", kind) }
  for kind in later { expect play(Step { kind }) }
  expect open_to_read("books").manifest.batches.size
    == (earlier + later).count(kind => kind == :add_batch)
}

test "an old manifest is refused even if the later receipt is gone, and an old draft is back" {
  create("books")
  expect not play(Step { kind: :add_batch, mishap: :refusal })
  var backup = files_in("books")
  backup.retain((name, _) => not name.ends_with(".dat"))
  expect play(Step { kind: :add_batch })
  io.remove("books/{receipt_name()}")
  copy_into("books", backup)
  expect refusal_of("books") is :outdated(_)
}

type FewKinds = List<Kind> where it.size <= 3
type FewSteps = List<Step> where it.size <= 2

// An earlier version's changes, and then this one's.
data Branch { earlier: FewKinds = [], steps: FewSteps = [] }

fn grow(folder: Path, branch: Branch) {
  for kind in branch.earlier { play_earlier(folder, kind) }
  for step in branch.steps { _ = play(step, folder: folder) }
}

// Copies a store, changes the two separately, and gives one the other's manifest.
fn check_other_manifest(common: Branch, own: Branch, other: Branch) {
  create("books")
  grow("books", common)
  copy_into("other", files_in("books"))
  io.sync_tree("other")
  grow("books", own)
  grow("other", other)

  (saved, manifest) = (io.read("books/manifest"), copy open_to_read("books").manifest)
  if open_to_read("other").manifest == manifest { return }
  io.copy_file("other/manifest", "books/manifest")
  expect refusal_of("books") is :outdated(_) | :foreign(_)
  io.save("books/manifest", saved)
  expect_works("books", manifest)
}

test "after any histories, another store's manifest is refused" (
  common: FewKinds,
  own: Branch,
  other: Branch,
) {
  check_other_manifest(Branch { earlier: common }, own, other)
}

test "after any histories, a changed copy's manifest is refused" (
  common: Branch,
  own: FewSteps,
  other: FewSteps,
) {
  check_other_manifest(common, Branch { steps: own }, Branch { steps: other })
}

test "wherever a change stops, the manifest of a copy that made the same change is refused" {
  count = each(0..=60)
  stopped = Step { kind: :add_batch, mishap: each(:disk_error(count), :power_cut(count, 0)) }
  whole = Branch { steps: [Step { kind: :add_batch }] }
  check_other_manifest(whole, Branch { steps: [stopped] }, whole)
}

test "an earlier version's manifest is refused if it fits the files, but would drop a batch" {
  own = Branch { earlier: [:add_batch, :edit_rates] }
  check_other_manifest(Branch {}, own, Branch { earlier: [:edit_rates, :edit_rates, :edit_rates] })
}

test "before an earlier version's store is changed, even its oldest file has to fit" {
  create("books")
  play_earlier("books", :edit_rates)
  for _ in 0..trust.sampled_file_count { play_earlier("books", :add_batch) }
  io.save("books/00000001.dat", bytes.encode(one_rate("other")))
  before = files_in("books")
  expect save_rate("b") fails StoreError.foreign("00000001.dat")
  expect files_in("books") == before
}

test "an earlier version's store that wasn't tidied opens, wherever tidying it stops" {
  create("books")
  play_earlier("books", :edit_rates)
  var untidied = files_in("books")
  untidied.swap_remove("manifest")
  play_earlier("books", :edit_rates)
  copy_into("books", untidied)
  io.sync_tree("books")
  _ = play(Step { kind: :add_batch, mishap: :power_cut(each(0..=60), u8(each(0..8))) })
  manifest = copy open_to_read("books").manifest
  expect_works("books", manifest)
}

test "a changed copy's manifest is refused even if its files come with it" {
  create("books")
  expect play(Step { kind: :edit_rates })
  copy_into("other", files_in("books"))
  expect play(Step { kind: :add_batch })
  for _ in 0..each(1, 2, 3) { expect play(Step { kind: :edit_rates }, folder: "other") }
  copy_into("books", files_in("other"))
  expect refusal_of("books") is :outdated(_) | :foreign(_)
}

test "a change stays in its folder when a link to it is pointed elsewhere" {
  create("books")
  create("other")
  file_details.make_symlink("books", "current")
  before = files_in("other")
  change(Site("current"), (edit store) => {
    _ = store.write(one_rate("a"))
    io.remove("current")
    file_details.make_symlink("other", "current")
    store.manifest.rates = store.write(one_rate("b"))
  })

  expect files_in("other") == before
  expect saved_rates() == one_rate("b")
}

test "a change isn't saved if a backup is restored into its folder meanwhile" {
  (is_stale, is_emptied) = each((true, true), (true, false), (false, true))
  create("books")
  expect play(Step { kind: :add_batch })
  backup = files_in("books")
  if is_stale { expect play(Step { kind: :add_batch }) }

  var restored = if is_emptied { Files() } else { files_in("books") }
  for name, contents in backup { restored[name] = contents }
  expect change(Site("books"), (edit store) => {
    _ = store.write(one_rate("a"))
    if is_emptied {
      for name in io.list_names("books") { io.remove("books/{name}") }
    }

    copy_into("books", backup)
    store.manifest.rates = store.write(one_rate("b"))
  }) fails StoreError(_)

  expect files_in("books") == restored
}
