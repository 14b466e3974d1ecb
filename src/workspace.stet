// The folder that holds a review and its clean copies. Nothing else in the program writes a file.
import codec
import file_trees
import io
import json { Json }
import sha256
import system
import ./catalog { Naming, Sheet }
import ./clean_copy { File }
import ./review { Pick, Review, Step }
import ./sample

// Steps name records by position, so they only mean something for the very same catalog.
data Saved { catalog_sha256: Text, steps: List<Step>, naming: Naming = Naming {} }

Saved is Json { is_saved = true }

pub type Refusal = in_use | other_catalog | damaged(Text)

pub fn Refusal.message(self) -> Text {
  match self {
    :in_use => "another copy of this program is using it"
    :other_catalog => "its review is of another catalog, or of this one before it was changed"
    :damaged(reason) => "its review.json is damaged: {reason}"
  }
}

// The lock is held for as long as this exists, so that two reviews can't overwrite each other.
pub type Workspace { pub readonly folder: Path, catalog_sha256: Text, _lock: io.Lock }

pub fn open(take folder: Path, catalog_bytes: [u8]) -> Workspace {
  io.make_folders(folder)
  lock = io.lock("{folder}/", 0s) catch io.Error { reason: :busy, .. } { fail Refusal.in_use }
  Workspace { folder, catalog_sha256: codec.hex(sha256.sha256(catalog_bytes)), _lock: lock }
}

pub fn has_review(folder: Path) -> Bool {
  names = io.list_names(folder) catch io.Error { reason: :missing, .. } { return false }
  names.has("review.json")
}

// The sample that's in the folder, or else the one that `save_sample` will put there.
pub fn sample_for(folder: Path) -> List<u8> {
  io.read("{folder}/sample.csv") catch io.Error { reason: :missing, .. } {
    sample.text().into_bytes()
  }
}

// Puts the sample where the clerk can look at it, unless it's there already.
pub fn Workspace.save_sample(self) {
  io.save_new("{@folder}/sample.csv", sample.text()) catch io.Error { reason: :exists, .. } {}
}

fn is_in_catalog(pick: Pick, parts: Sheet) -> Bool {
  pick.record < parts.records.size and pick.column < parts.names.size
}

fn fits_catalog(step: Step, parts: Sheet) -> Bool {
  match step {
    :pick(pick) => is_in_catalog(pick, parts)
    :decide(decision) => decision.pair.second < parts.records.size
      and decision.withdrawn.all(pair => pair.second < parts.records.size)
      and decision.picks.all(pick => is_in_catalog(pick, parts))
  }
}

// Returns the review and its columns as they were left, or a new review if there's none.
pub fn Workspace.load_review(self, parts: Sheet) -> (Review, Naming) {
  contents = io.read("{@folder}/review.json") catch io.Error { reason: :missing, .. } {
    return (Review.empty(parts.records.size), Naming {})
  }

  saved = json.decode_saved<Saved>(contents) catch e { fail Refusal.damaged("{e}") }
  if saved.catalog_sha256 != @catalog_sha256 { fail Refusal.other_catalog }
  if not saved.steps.all(step => fits_catalog(step, parts))
      or saved.naming.columns().any(at => at >= parts.names.size) {
    fail Refusal.damaged("it names a record or a column that isn't in the catalog")
  }

  decisions = Review(parts.records.size, saved.steps) catch _ {
    fail Refusal.damaged("its answers contradict each other")
  }

  (decisions, saved.naming)
}

pub fn Workspace.save_review(self, decisions: Review, naming: Naming) {
  claim never uses files except [io.save]
  claim io.save.calls.size == 1

  io.save("{@folder}/review.json", json.encode(Saved {
    catalog_sha256: @catalog_sha256,
    steps: decisions.steps,
    naming,
  }))
}

// Saves the files in a new folder and returns its path. The folder appears whole or not at all, so
// a catalog never lies beside another save's map, and nothing is overwritten.
pub fn Workspace.save_clean_copy(self, files: [File]) -> Text {
  numbers = io.list_names(@folder).filter_map(name => name.strip_prefix("clean-")?.to_u64())
  destination: Path = "{@folder}/clean-{i128(numbers.max() else 0) + 1}"
  options = system.TreeOptions { max_total_bytes: Size.largest(), mode: 0o666 }
  file_trees.save_tree_with(destination, options, (edit tree) => {
    for file in files { tree.add_file(file.name, fill: add => add(file.contents)) }
  })

  destination.display()
}
