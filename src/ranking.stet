// Finds the pairs that are worth a look, without comparing every record with every other.
//
// Each record is filed under keys such as its words and its sizes. It's then scored against the
// records that share the most with it, where a rare key counts for more than a common one.
//
// Many records may have one description, and crowd out the others. So the first with a description
// stands for the rest, and each record is also scored against its exact duplicates.
import parallel
import ./duplicates
import ./likeness { Score }
import ./pair { Pair }
import ./profile { Profile }
import ./sameness { Measuring }

pub data Candidate { pair: Pair, score: Score }

// How many records each one is scored against.
const neighbor_count = 25

// How many entries of the index are read for each record. This keeps the work in step with the
// catalog's size, by leaving out the commonest keys of a large one.
const entries_per_record = 8000

const records_per_batch = 512

fn number_keys_of(record: Profile) -> List<Text> {
  var keys = List<Text>()
  if record.identity.part_number.plain != "" {
    keys.push("part {record.identity.part_number.plain}")
  }

  if record.identity.maker_number.plain != "" {
    keys.push("maker {record.identity.maker_number.plain}")
  }

  keys
}

fn keys_of(record: Profile) -> Set<Text> {
  var keys = Set<Text>()
  for word in record.words {
    // A word with a typo still has one of its ends, and an abbreviation its first letter.
    keys.extend([
      "word {word.text}",
      "initial {word.text.first_bytes(1)}",
      "start {word.text.first_bytes(3)}",
      "end {word.text.last_bytes(3)}",
    ])
  }

  for size in record.sizes {
    keys.add("number {size.measure.number}")
    if size.measure.kind is not :number { keys.add("{size.measure.kind} {size.measure.amount}") }
  }

  // In a large catalog every word and size is common, but their combinations are still rare.
  if not record.sizes.is_empty() {
    all_sizes = Measuring.by_number.in_any_order(record.sizes)
    keys.add("sizes {all_sizes}")
    for word in record.words { keys.add("sized {word.text} {all_sizes}") }
  }

  if not keys.is_empty() { keys.add("all {sameness.rough_key(record)}") }
  keys.extend(number_keys_of(record))
  keys
}

// `holders` lists the records that have a key, in order, and `firsts` those of them that are the
// first with their description.
data Key { is_number: Bool, holders: List<Size> = [], firsts: List<Size> = [], weight: Int = 0 }

// `keys_by_record` has each record's keys, the rarest first. `first_of` has the first record with
// its description.
data Index {
  keys: List<Key>,
  keys_by_record: List<List<Size>>,
  first_of: List<Size>,
  duplicates_of: List<List<Size>>,
}

fn Index.new(profiles: [Profile]) -> Index {
  var ids = Map<Text, Size>(), keys = List<Key>(), keys_by_record = List<List<Size>>()
  var by_description = Map<Text, Size>(), first_of = List<Size>()
  for record, one in profiles {
    first_of.push(by_description.get_or_insert(sameness.description_key(one), record))
    numbers = number_keys_of(one)
    var own = List<Size>()
    for name in keys_of(one) {
      id = ids.get_or_insert(name, keys.size)
      if id == keys.size { keys.push(Key { is_number: numbers.has(name) }) }
      keys[id].holders.push(record)
      if first_of[record] == record { keys[id].firsts.push(record) }
      own.push(id)
    }

    keys_by_record.push(own)
  }

  for edit key in keys {
    rarity = (1.0 + F64(profiles.size) / F64(key.holders.size)).ln()
    key.weight = (10.0 * rarity).to_int() else panic("a key has at least one holder")
  }

  for edit own in keys_by_record { own.sort_by_int(id => keys[id].holders.size) }
  Index { keys, keys_by_record, first_of, duplicates_of: duplicates.find(profiles) }
}

// The holders that are closest to a record in the file, for a key that has too many to read.
fn holders_near(holders: [Size], record: Size) -> [Size] {
  at = holders.partition_point(holder => holder < record)
  holders[max(at - entries_per_record / 2, 0)..].first_items(entries_per_record)
}

// `shared` is scratch space with a zero for each record, and is left that way.
fn Index.closest(self, record: Size, only_firsts: Bool, edit shared: [Int]) -> List<Size> {
  var touched = List<Size>(), entries_read = 0
  for id in @keys_by_record[record] {
    key = @keys[id]
    all = if only_firsts { key.firsts[..] } else { key.holders[..] }
    if all.size == 1 { continue }
    if entries_read > 0 and entries_read + all.size > entries_per_record { break }
    entries_read += all.size
    holders = if all.size > entries_per_record { holders_near(all, record) } else { all }

    for other in holders {
      if shared[other] == 0 { touched.push(other) }
      shared[other] += key.weight
    }
  }

  // Ties go to the nearest in the file.
  var best = List<(Int, Int, Size)>()
  for other in touched {
    rank = (-replace(edit shared[other], 0), (other - record).abs(), other)
    if other == record or (best.size == neighbor_count and rank > best[neighbor_count - 1]) {
      continue
    }

    best.insert(best.partition_point(better => better < rank), rank)
    best.truncate(neighbor_count)
  }

  best.map(rank => rank.2)
}

// The records to score this one against.
fn Index.neighbors(self, record: Size, edit shared: [Int]) -> List<Size> {
  var found = @closest(record, only_firsts: false, edit shared)

  if @first_of[record] != record {
    found.push_unique(@first_of[record])
  } else if found.size == neighbor_count {
    // A few descriptions could crowd out all the others, so this looks past their repeats.
    descriptions = Set.of(found.map(other => @first_of[other]))
    if descriptions.size <= neighbor_count / 2 {
      found.append(@closest(record, only_firsts: true, edit shared))
    }
  }

  for other in @duplicates_of[record] { found.push_unique(other) }

  // A shared number counts for more in a score than any words, unless it's too common to mean much.
  for id in @keys_by_record[record] {
    key = @keys[id]
    if key.is_number and key.holders.size <= neighbor_count + 1 {
      found.extend(key.holders.filter(other => other > record and not found.has(other)))
    }
  }

  found
}

// Whether a score is the one that the pair's own two records get.
pub spec fn is_own_score(profiles: [Profile], pair: Pair, given: Score) -> Bool {
  pair.second < profiles.size
    and given == likeness.compare(profiles[pair.first], profiles[pair.second]).score
}

// Whether each pair is queued once, with its own score, and none comes after a less likely one.
pub spec fn is_ranked(queue: [Candidate], profiles: [Profile]) -> Bool {
  are_own = every candidate in queue { is_own_score(profiles, candidate.pair, candidate.score) }
  are_in_order = every at, candidate in queue {
    every earlier in queue[..at] {
      earlier.score >= candidate.score and earlier.pair != candidate.pair
    }
  }

  are_own and are_in_order
}

pub fn score(profiles: [Profile], pair: Pair) -> Candidate {
  claim result.pair == pair and is_own_score(profiles, pair, result.score)

  Candidate { pair, score: likeness.compare(profiles[pair.first], profiles[pair.second]).score }
}

fn search_batch(
  index: Index,
  profiles: [Profile],
  first: Size,
  min_score: Score,
) -> List<Candidate> {
  claim every candidate in result {
    is_own_score(profiles, candidate.pair, candidate.score) and candidate.score >= min_score
  }

  var shared = List.filled(profiles.size, 0), found = List<Candidate>()
  for record in first..min(first + records_per_batch, profiles.size) {
    for other in index.neighbors(record, edit shared) {
      candidate = score(profiles, Pair.of(record, other))
      if candidate.score >= min_score { found.push(candidate) }
    }
  }

  found
}

// Returns the likeliest pairs first. The `known` ones are included whatever they score.
pub fn rank(profiles: [Profile], min_score: Score, known: [Pair] = []) -> List<Candidate> {
  claim is_ranked(result, profiles)
  claim every pair in known {
    any candidate in result { candidate.pair == pair }
  }

  claim every candidate in result { candidate.score >= min_score or known.has(candidate.pair) }

  index = Index(profiles)
  batches = parallel.filled_by(profiles.size.ceil_div(records_per_batch), batch => {
    search_batch(index, profiles, batch * records_per_batch, min_score)
  })

  var all = known.map(pair => score(profiles, pair))
  for batch in take batches { all.append(batch) }
  all.sort_by(candidate => (-candidate.score, candidate.pair.first, candidate.pair.second))
  prove every candidate in all { is_own_score(profiles, candidate.pair, candidate.score) }
  all.dedup()

  // Two entries for one pair would have the same score, so the sort would put them side by side.
  prove every at, candidate in all {
    every earlier in all[..at] {
      (-earlier.score, earlier.pair.first, earlier.pair.second)
        < (-candidate.score, candidate.pair.first, candidate.pair.second)
    }
  }

  prove every candidate in all { is_own_score(profiles, candidate.pair, candidate.score) }
  all
}
