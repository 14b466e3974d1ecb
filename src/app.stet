// The desk, and where the clerk is on the screen.
import ./desk { Desk }
import ./merge { Cluster }
import ./ranking { Candidate }
import ./review { Pick }

// `pair_field` and `cluster_field` show just the selected field, however long its values are.
pub type Screen = pair | pair_field | queue | clusters | cluster | cluster_field

pub data App {
  desk: Desk,
  // The catalog's file name.
  title: Text,
  screen: Screen = :pair,
  // The pairs on the queue screen, and the selected one.
  listed: List<Candidate> = [],
  row: Size = 0,
  // The clusters on the cluster screens, and the selected one.
  clusters: List<Cluster> = [],
  cluster: Size = 0,
  // The selected field of a pair or a cluster.
  field: Size = 0,
  // The selected verdict of a conflict, once the clerk has moved to one.
  choice: Size? = none,
  // The view leaves the disk to main, which acts on the first of these and reports in the second.
  wants_clean_copy: Bool = false,
  save_failure: Text? = none,
}

pub fn App.go_to_pair(edit self) { @screen = :pair }

// From a cluster, this lists just the pairs inside it, which is how a record is split off.
pub fn App.go_to_queue(edit self) {
  @listed = if @screen is :cluster | :cluster_field {
    members = Set.of(@clusters[@cluster].members)
    @desk.queue.filter(
      candidate => members.has(candidate.pair.first) and members.has(candidate.pair.second)
    )
  } else {
    @desk.queue
  }

  @row = @listed.find_where(candidate => candidate.pair == @desk.focus?.pair) else 0
  @screen = :queue
}

fn App.list_clusters(edit self) {
  @clusters = merge.clusters(@desk.parts, @desk.decisions)
  @clusters.retain(one => one.members.size > 1)
  @clusters.sort_by_int(one => -one.members.size)
}

// Starts on a cluster that the pair in hand touches, if there is one.
pub fn App.go_to_clusters(edit self) {
  @list_clusters()
  @cluster = @clusters.find_where(
    one => @desk.focus is some(focus) and one.members.any(record => focus.pair.has(record))
  ) else 0
  @screen = :clusters
}

pub fn App.pick_in_cluster(edit self, pick: Pick) {
  // allow(slow-guard): it looks at one part number, once for each key.
  @desk.pick_in_cluster(pick)
  @list_clusters()
}

// A cluster stays on the screen only if what's undone is a pick, since an answer may dissolve it.
pub fn App.undo(edit self) {
  is_pick = @desk.decisions.steps.last() is some(:pick(_))
  @desk.undo()
  if is_pick and @screen is :cluster | :cluster_field { @list_clusters() } else { @go_to_pair() }
}
