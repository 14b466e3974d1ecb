// The folder that holds a review and its clean copies. Nothing else in the program writes a file.
import codec
import file_trees
import io
import json { Json }
import sha256
import system
import ./catalog { Catalog, Naming, Sheet }
import ./clean_copy { File }
import ./review { Inheritance, Pick, Review, Step }
import ./sample

const review_name = "review.json"

// This has to spell the name out. One that's filled in counts as data, so a review.json that's a
// link could no longer be saved.
fn review_path(folder: Path) -> Path { "{folder}/review.json" }

// Steps name records by position, so they only mean something for the very same catalog.
data Saved {
  catalog_sha256: Text,
  steps: List<Step>,
  naming: Naming = Naming {},
  inherited: Inheritance = Inheritance {},
}

Saved is Json { is_saved = true }

pub type Refusal = in_use | not_new | other_catalog | damaged(Text)

pub fn Refusal.message(self) -> Text {
  match self {
    :in_use => "another copy of this program is using it"
    :not_new => "it already has a review"
    :other_catalog => "its review is of another catalog, or of this one before it was changed"
    :damaged(reason) => "its {review_name} is damaged: {reason}"
  }
}

// Why a review can't be read without its catalog.
pub type Unusable = missing | needs_resuming | refused(Refusal)

fn fingerprint(contents: [u8]) -> Text { codec.hex(sha256.sha256(contents)) }

// The lock is held for as long as this exists, so that two reviews can't overwrite each other. It
// stays with a folder that's renamed, so writes go through `locked` and not by the name.
pub type Workspace {
  pub readonly folder: Path,
  locked: io.Folder,
  _lock: io.Lock,
  catalog_sha256: Text,
  // What review.json held when it was last looked at, and what has been written to it since. A save
  // that fails may have left either.
  last_seen: List<u8>?,
  last_written: List<u8>? = none,
}

fn read_review_bytes(folder: Path) -> List<u8>? {
  io.read(review_path(folder)) catch io.Error { reason: :missing, .. } { return none }
}

pub fn open(take folder: Path, catalog_bytes: [u8]) -> Workspace {
  locked = io.Folder.open_or_create(folder)
  lock = locked.lock(0s) catch io.Error { reason: :busy, .. } { fail Refusal.in_use }
  last_seen = read_review_bytes(folder)
  Workspace { folder, locked, _lock: lock, catalog_sha256: fingerprint(catalog_bytes), last_seen }
}

// Something else has taken the place of the review that was opened.
pub type Displaced { path: Text }

pub Displaced is Shown {
  fn text(self) -> Text { "{@path} has been replaced since this review was opened" }
}

// Fails unless the folder still has its name, and holds no review but this one. Returns what its
// review.json holds.
pub fn Workspace.check_place(self) -> List<u8>? {
  claim never uses files except [files.read]

  named = io.stat(@folder) else fail io.error(@folder, :missing)
  if not (@locked.stat() is some(own) and own.is_same_file(named)) {
    fail Displaced { path: @folder.display() }
  }

  found = read_review_bytes(@folder)
  if found is not none and found != @last_seen and found != @last_written {
    fail Displaced { path: "{@folder.display()}/{review_name}" }
  }

  found
}

// Opens a folder that has no review. That's tested under the lock, so none can appear afterward.
pub fn open_new(take folder: Path, catalog_bytes: [u8]) -> Workspace {
  claim if succeeds { decode_review returned none }

  space = open(folder, catalog_bytes)
  if decode_review(space.folder) is not none { fail Refusal.not_new }
  space
}

pub fn has_review(folder: Path) -> Bool {
  names = io.list_names(folder) catch io.Error { reason: :missing, .. } { return false }
  names.has(review_name)
}

// The sample that's in the folder, or else the one that `save_sample` will put there.
pub fn sample_for(folder: Path) -> List<u8> {
  io.read("{folder}/sample.csv") catch io.Error { reason: :missing, .. } {
    sample.text().into_bytes()
  }
}

// Puts the sample where the clerk can look at it, unless it's there already.
pub fn Workspace.save_sample(self) {
  @locked.save_new("sample.csv", sample.text()) catch io.Error { reason: :exists, .. } {}
}

fn is_in_catalog(pick: Pick, parts: Sheet) -> Bool {
  pick.record < parts.records.size and pick.column < parts.names.size
}

fn fits_catalog(step: Step, parts: Sheet) -> Bool {
  match step {
    :pick(pick) => is_in_catalog(pick, parts)
    :decide(decision) => decision.pair.second < parts.records.size
      and decision.withdrawn.all(pair => pair.second < parts.records.size)
      and decision.picks.all(pick => is_in_catalog(pick, parts))
  }
}

fn Saved.has_sound_inheritance(self, parts: Sheet) -> Bool {
  @inherited.step_count <= @steps.size
    and @inherited.survivors.all(record => record < parts.records.size)
    and @inherited.rechecks.all(one => {
      one.pair.second < parts.records.size
        and one.changes.all(change => one.pair.has(change.record))
    })
}

// What the file says, whether or not that fits any catalog.
fn decode_review(folder: Path) -> Saved? {
  contents = try read_review_bytes(folder)
  json.decode_saved<Saved>(contents) catch e { fail Refusal.damaged("{e}") }
}

fn Saved.restore(self, parts: Sheet) -> Review {
  if not @steps.all(step => fits_catalog(step, parts))
      or @naming.columns().any(at => at >= parts.names.size) {
    fail Refusal.damaged("it names a record or a column that isn't in the catalog")
  }

  if not @has_sound_inheritance(parts) {
    fail Refusal.damaged("what was carried over doesn't fit the rest")
  }

  Review(parts.records.size, @steps, @inherited) catch _ {
    fail Refusal.damaged("its answers contradict each other")
  }
}

// Returns the review and its columns as they were left, or a new review if there's none.
pub fn Workspace.resume_or_begin(self, parts: Sheet) -> (Review, Naming) {
  saved = decode_review(@folder) else return (Review.empty(parts.records.size), Naming {})
  if saved.catalog_sha256 != @catalog_sha256 { fail Refusal.other_catalog }
  (saved.restore(parts), saved.naming)
}

// A name that the folder doesn't have yet, such as clean-3 after clean-2.
fn next_name(folder: Path, prefix: Str) -> Text {
  numbers = io.list_names(folder).filter_map(name => name.strip_prefix(prefix)?.to_u64())
  "{prefix}{i128(numbers.max() else 0) + 1}"
}

// A snapshot is an exact copy of the catalog. It's kept apart from review.json, which is written
// again after every answer. One that's damaged is passed over, and never replaced.
const snapshot_prefix = "snapshot-"

fn find_snapshot(folder: Path, catalog_sha256: Str) -> List<u8>? {
  for name in io.list_names(folder) {
    if name.strip_prefix(snapshot_prefix)?.to_u64() is none { continue }
    contents = io.read("{folder}/{name}") catch io.Error { reason: :is_folder, .. } { continue }
    if fingerprint(contents) == catalog_sha256 { return contents }
  }

  none
}

// The snapshot to save, unless the folder has a sound one.
pub fn Workspace.missing_snapshot(self, catalog_text: Str) -> File? {
  if find_snapshot(@folder, @catalog_sha256) is not none { return none }
  File { name: next_name(@folder, snapshot_prefix), contents: catalog_text }
}

// Reads a review with its snapshot, whatever has become of the catalog itself.
pub fn load_earlier(folder: Path) -> (Catalog, Review, Naming) {
  claim never uses files except [files.read]

  {
    saved = decode_review(folder) else fail Unusable.missing
    snapshot = find_snapshot(folder, saved.catalog_sha256) else fail Unusable.needs_resuming
    sheet = catalog.read_sheet(snapshot)
    decisions = saved.restore(sheet)
    (Catalog(sheet, saved.naming), decisions, saved.naming)
  } catch e {
    match e {
      Refusal(refusal) => fail Unusable.refused(refusal)
      // Resuming asks for the columns that an older review doesn't remember.
      catalog.Problem(_) => fail Unusable.needs_resuming
      Unusable(reason) => fail reason
      io.Error(error) => if error.reason is :not_folder {
        fail Unusable.missing
      } else {
        fail error
      }
    }
  }
}

// Whether something else has this file's name in the folder.
pub fn Workspace.is_taken(self, file: File) -> Bool {
  contents = io.read("{@folder}/{file.name}") catch io.Error { reason: :missing, .. } {
    return false
  }

  contents != file.contents.bytes
}

// Saves a file that goes with the review, unless an earlier try has. It never replaces one.
pub fn Workspace.save_once(self, file: File) {
  claim before io.Folder.save_new(_, _, _, _, _) { Workspace.check_place returned _ }

  _ = @check_place()
  @locked.save_new(file.name, file.contents) catch e {
    if e.reason is not :exists or @is_taken(file) { fail e }
  }
}

pub fn Workspace.save_review(edit self, decisions: Review, naming: Naming) {
  claim never uses files except [files.read, io.Folder.save, io.save]
  claim if succeeds { io.Folder.save returned _ or io.save returned _ }
  claim io.Folder.save.calls.size <= 1 and io.save.calls.size <= 1
  claim before io.Folder.save(_, _, _, _, _) { Workspace.check_place returned _ }
  claim before io.save(_, _, _) { Workspace.check_place returned _ and io.Folder.save failed }

  contents = json.encode(Saved {
    catalog_sha256: @catalog_sha256,
    steps: decisions.steps,
    naming,
    inherited: decisions.inherited,
  }).into_bytes()

  @last_seen = @check_place()
  @last_written = contents
  @locked.save(review_name, contents) catch io.Error { reason: :link, .. } {
    // The clerk's own link can only be followed by its name.
    io.save(review_path(@folder), contents)
  }
}

// Saves the files in a new folder and returns its path. The folder appears whole or not at all, so
// a catalog never lies beside another save's map, and nothing is overwritten.
pub fn Workspace.save_clean_copy(self, files: [File]) -> Text {
  claim before file_trees.save_tree_in_with(_, _, _, _) { Workspace.check_place returned _ }

  _ = @check_place()
  name = next_name(@folder, "clean-")
  options = system.TreeOptions { max_total_bytes: Size.largest(), mode: 0o666 }
  file_trees.save_tree_in_with(@locked, name, options, (edit tree) => {
    for file in files { tree.add_file(file.name, fill: add => add(file.contents)) }
  })

  destination: Path = "{@folder}/{name}"
  destination.display()
}
