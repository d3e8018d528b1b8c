// The folder that holds the shared set of frames, with one file for each.
import codec
import file_changes
import io
import sha256 { Sha256 }
import tasks
import web
import ./archive { Archive, Loss }
import ./exposures { Frame, Id }

const parallel_downloads = 4

type Source = downloaded | already_there
type Outcome = stored(Source) | lost(Loss)

pub type Store {
  archive: read Archive,
  folder: Path,
  spellings: Map<Text, Text>,  // Each name that's in the folder or on its way, by its lower case.
  pub readonly max_lost: Int,
  stored: Map<Id, Source> = Map(),
  lost: Map<Id, Loss> = Map(),
}
  claim every id, _ in @lost { not @stored.has(id) }
  // **The store never takes more frames for lost than the user allows.**
  claim @lost.size <= @max_lost

// A set's outcomes are only recorded once all its downloads have ended, and that's when a run stops
// for its losses. Until then, this lets the downloads see that it's going to, so that no more
// begin.
shared port Allowance = LossAllowance { spend, is_exceeded }

type LossAllowance { left: Int }

fn LossAllowance.spend(edit self) { @left -= 1 }

fn LossAllowance.is_exceeded(self) -> Bool { @left < 0 }

pub data StoreError { reason: io.Error }

// The disk would take these two names for one file.
pub data NameClash { name: Text, taken: Text }

// One answer can't tell a loss from an outage of the downloads, but this many suggest an outage.
pub data TooManyLost { max_lost: Int }

// How many frames are in the tree, how many of those had to be downloaded, and which were lost.
pub data Tally { in_tree: Int, downloaded: Int, lost: Map<Id, Loss> }

pub fn Store.open(take folder: Path, archive: Archive, max_lost: Int) -> Store {
  require max_lost >= 0
  claim if succeeds { result.max_lost == max_lost }

  io.make_folders(folder) catch reason { fail StoreError { reason } }

  // A run that was killed may have left part of a download in a hidden file.
  _ = file_changes.remove_temps(folder) catch reason { fail StoreError { reason } }
  names = io.list_names(folder) catch reason { fail StoreError { reason } }
  Store { archive, folder, spellings: Map.of(names, name => (name.lower_ascii(), name)), max_lost }
}

// Whether this run has downloaded the frame, or found it in the folder.
pub spec fn Store.holds(self, id: Id) -> Bool { @stored.has(id) }

pub spec fn Store.follows(self, earlier: Store) -> Bool {
  @max_lost == earlier.max_lost
    and (every id: Id {
      if earlier.stored.has(id) { @stored.get(id) == earlier.stored.get(id) }
    })
    and every id: Id {
      if earlier.lost.has(id) { @lost.get(id) == earlier.lost.get(id) }
    }
}

spec fn was_fetched(id: Id, outcome: Outcome) -> Bool {
  any Store.fetch(_, frame) returned fetched { frame.id == id and fetched == outcome }
}

// Makes sure that the folder has each of these distinct frames, unless it turns out to be lost.
pub fn Store.keep(edit self, frames: [Frozen<Frame>]) {
  proved require every i in 0..frames.size {
    every j in 0..i { frames[i].id != frames[j].id }
  }

  claim if succeeds {
    every frame in frames { @holds(frame.id) or @is_lost(frame.id) }
  }

  claim if succeeds { Archive.download never failed }

  // **A frame that an earlier set had isn't fetched again,** and what became of it stands.
  claim before Store.fetch(_, frame) {
    not (old @stored).has(frame.id) and not (old @lost).has(frame.id)
  }

  claim @follows(old self)
  claim if succeeds {
    (every id, source in @stored { (old @stored).has(id) or was_fetched(id, :stored(source)) })
      and every id, loss in @lost { (old @lost).has(id) or was_fetched(id, :lost(loss)) }
  }

  wanted = frames.filter(frame => not @has_tried(frame.id))
  for frame in wanted { @reserve_name(frame.value) }

  outcomes = with Allowance = LossAllowance { left: @max_lost - @lost.size } {
    tasks.map(wanted, max_tasks: parallel_downloads, frame => @fetch_if_allowed(frame.value))
  }

  prove every index in 0..wanted.size {
    if outcomes[index] is some(outcome) { was_fetched(wanted[index].id, outcome) }
  }

  for index, frame in wanted {
    // Each frame has an outcome, or is still to come.
    invariant every each in frames {
      @has_tried(each.id) or any later in index..wanted.size { wanted[later].id == each.id }
    }

    invariant every later in index..wanted.size { not @has_tried(wanted[later].id) }

    match outcomes[index] {
      some(:stored(source)) => @stored[frame.id] = source
      some(:lost(loss)) if @lost.size < @max_lost => @lost[frame.id] = loss
      some(:lost(_)) | none => fail TooManyLost { max_lost: @max_lost }
    }
  }
}

// A set may be far larger than the limit, so this returns none once that has been passed. Failing
// then would cancel the other downloads, even one that has arrived and is being saved.
fn Store.fetch_if_allowed(self, frame: Frame) -> Outcome? {
  if Allowance.is_exceeded() { return none }

  outcome = @fetch(frame) catch failure {
    // If the limit was passed first, that's the reason to give.
    if Allowance.is_exceeded() { fail TooManyLost { max_lost: @max_lost } }
    fail failure
  }

  if outcome is :lost(_) { Allowance.spend() }
  outcome
}

fn Store.has_tried(self, id: Id) -> Bool { @stored.has(id) or @lost.has(id) }

pub fn Store.is_lost(self, id: Id) -> Bool {
  claim result == (@has_tried(id) and not @holds(id))

  @lost.has(id)
}

// Frames that were fetched for a value that their set then abandoned may not be among the `used`.
pub fn Store.tally(self, used: Set<Id>) -> Tally {
  claim result.lost.size == @lost.size

  Tally {
    in_tree: used.size,
    downloaded: used.count(id => @stored.get(id) is some(:downloaded)),
    lost: @lost,
  }
}

fn name_of(frame: Frame) -> Text { "{frame.id}.fits" }

fn Store.file_of(self, frame: Frame) -> Path { "{@folder}/{name_of(frame)}" }

// Fails if saving this frame would replace a file with another name.
fn Store.reserve_name(edit self, frame: Frame) {
  name = name_of(frame)
  taken = copy @spellings.get_or_insert(name.lower_ascii(), name)
  if taken == name { return }

  is_one_file = @ignores_case() catch reason { fail StoreError { reason } }
  if is_one_file { fail NameClash { name, taken } }
}

// Finds out by making a hidden file, and looking for it in capitals.
fn Store.ignores_case(self) -> Bool {
  (name, _file) = file_changes.create_temp(@folder)
  is_found = io.exists("{@folder}/{name.upper_ascii()}")
  io.remove("{@folder}/{name}")
  is_found
}

fn Store.fetch(self, frame: Frame) -> Outcome {
  // **A frame only counts as stored if its file had the archive's checksum.**
  claim if succeeds and result is :stored(:already_there) {
    any checksum_of(file) returned found { file == @file_of(frame) and found == frame.sha256 }
  }

  claim if succeeds and result is :stored(:downloaded) {
    any web.Client.download(_, _, file, sha256) returned _ {
      file == @file_of(frame) and sha256 == frame.sha256
    }
  }

  claim if succeeds and result is :lost(_) {
    any Archive.download(_, asked, _) returned loss { asked.id == frame.id and loss is not none }
  }

  file = @file_of(frame)
  found = checksum_of(file) catch reason { fail StoreError { reason } }
  if found == frame.sha256 {
    // The run that saved it may have been killed before its name reached the disk.
    io.sync(@folder) catch reason { fail StoreError { reason } }
    return :stored(:already_there)
  }

  if @archive.download(frame, file) is some(loss) { :lost(loss) } else { :stored(:downloaded) }
}

// Returns none if there's no such file.
fn checksum_of(path: Path) -> Text? {
  file = io.open(path) catch io.Error { reason: :missing, .. } { return none }
  var hash = Sha256.new()
  file.read_with(chunk => hash.add(chunk))
  codec.hex(hash.digest())
}
