// The folder that holds the shared set of frames, with one file for each.
import codec
import file_changes
import io
import sha256 { Sha256 }
import tasks
import web
import ./archive { Archive, Loss }
import ./exposures { Frame, Id }

const parallel_downloads = 4

type Outcome = downloaded | already_there | lost(Loss)

pub type Store {
  archive: read Archive,
  folder: Path,
  spellings: Map<Text, Text>,  // Each name that's in the folder or on its way, by its lower case.
  pub readonly max_lost: Int,
  outcomes: Map<Id, Outcome> = Map(),
  lost_count: Int = 0,
}
  claim @lost_count == @outcomes.count((_, outcome) => outcome is :lost(_))
  // **The store never takes more frames for lost than the user allows.**
  claim @lost_count <= @max_lost

// Counts the run's losses while downloads are under way, and their outcomes aren't recorded yet.
shared port Losses = LossCounter { add, so_far }

type LossCounter { count: Int }

fn LossCounter.add(edit self) { @count += 1 }

fn LossCounter.so_far(self) -> Int { @count }

pub data StoreError { reason: io.Error }

// The disk would take these two names for one file.
pub data NameClash { name: Text, taken: Text }

// One answer can't tell a loss from an outage of the downloads, but this many suggest an outage.
pub data TooManyLost { max_lost: Int }

// How many stored frames are used, how many of those had to be downloaded, and which were lost.
pub data Tally { stored: Int, downloaded: Int, lost: List<(Id, Loss)> }

pub fn Store.open(take folder: Path, archive: Archive, max_lost: Int) -> Store {
  require max_lost >= 0
  claim if succeeds { result.max_lost == max_lost }

  io.make_folders(folder) catch reason { fail StoreError { reason } }

  // A run that was killed may have left part of a download in a hidden file.
  _ = file_changes.remove_temps(folder) catch reason { fail StoreError { reason } }
  names = io.list_names(folder) catch reason { fail StoreError { reason } }
  Store { archive, folder, spellings: Map.of(names, name => (name.lower_ascii(), name)), max_lost }
}

// Whether this run has downloaded the frame, or found it in the folder.
pub spec fn Store.holds(self, id: Id) -> Bool {
  @outcomes.get(id) is some(:downloaded | :already_there)
}

pub spec fn Store.follows(self, earlier: Store) -> Bool {
  @max_lost == earlier.max_lost
    and every id, outcome in earlier.outcomes { @outcomes.get(id) == outcome }
}

// Makes sure that the folder has each of these distinct frames, unless it turns out to be lost.
pub fn Store.keep(edit self, frames: [Frozen<Frame>]) {
  proved require every i in 0..frames.size {
    every j in 0..i { frames[i].id != frames[j].id }
  }

  claim if succeeds {
    every frame in frames { @holds(frame.id) or @is_lost(frame.id) }
  }

  claim if succeeds { Archive.download never failed }

  // **A frame that an earlier set had isn't fetched again,** and what became of it stands.
  claim before Store.fetch(_, frame) { not (old @outcomes).has(frame.id) }
  claim @follows(old self)
  claim if succeeds {
    every id, outcome in @outcomes {
      (old @outcomes).has(id)
        or any Store.fetch(_, frame) returned fetched { frame.id == id and fetched == outcome }
    }
  }

  wanted = frames.filter(frame => not @outcomes.has(frame.id))
  for frame in wanted { @reserve_name(frame.value) }

  outcomes = with Losses = LossCounter { count: @lost_count } {
    tasks.map(wanted, max_tasks: parallel_downloads, frame => @fetch_within_limit(frame.value))
  }

  prove every index in 0..wanted.size {
    if outcomes[index] is some(outcome) {
      any Store.fetch(_, frame) returned fetched {
        frame.id == wanted[index].id and fetched == outcome
      }
    }
  }

  for index, frame in wanted {
    // Each frame has an outcome, or is still to come.
    invariant every each in frames {
      @outcomes.has(each.id) or any later in index..wanted.size { wanted[later].id == each.id }
    }

    invariant every later in index..wanted.size { not @outcomes.has(wanted[later].id) }

    outcome = outcomes[index] else fail TooManyLost { max_lost: @max_lost }
    @record(frame.id, outcome)
  }
}

// A set may be far larger than the limit, so this returns none once that has been passed. Failing
// then would cancel the other downloads, even one that has arrived and is being saved.
fn Store.fetch_within_limit(self, frame: Frame) -> Outcome? {
  if Losses.so_far() > @max_lost { return none }

  outcome = @fetch(frame) catch failure {
    @check_limit(Losses.so_far())  // If the limit was passed first, that's what stopped the run.
    fail failure
  }

  if outcome is :lost(_) { Losses.add() }
  outcome
}

fn Store.check_limit(self, lost_count: Int) {
  if lost_count > @max_lost { fail TooManyLost { max_lost: @max_lost } }
}

fn Store.record(edit self, id: Id, outcome: Outcome) {
  proved require not @outcomes.has(id)

  if outcome is :lost(_) {
    @check_limit(@lost_count + 1)
    @lost_count += 1
  }

  @outcomes[id] = outcome
}

pub fn Store.is_lost(self, id: Id) -> Bool {
  claim result == (@outcomes.has(id) and not @holds(id))

  @outcomes.get(id) is some(:lost(_))
}

// Frames that were fetched for a value that their set then abandoned may not be among the `used`.
pub fn Store.tally(self, used: Set<Id>) -> Tally {
  claim result.lost.size == @lost_count

  var lost = List<(Id, Loss)>()
  for id, outcome in @outcomes {
    invariant lost.size + _rest.entry_list().count(each => each.value is :lost(_)) == @lost_count

    if outcome is :lost(loss) { lost.push((id, loss)) }
  }

  Tally {
    stored: used.size,
    downloaded: used.count(id => @outcomes.get(id) is some(:downloaded)),
    lost,
  }
}

fn name_of(frame: Frame) -> Text { "{frame.id}.fits" }

fn Store.file_of(self, frame: Frame) -> Path { "{@folder}/{name_of(frame)}" }

// Fails if saving this frame would replace a file with another name.
fn Store.reserve_name(edit self, frame: Frame) {
  name = name_of(frame)
  taken = copy @spellings.get_or_insert(name.lower_ascii(), name)
  if taken == name { return }

  is_one_file = @ignores_case() catch reason { fail StoreError { reason } }
  if is_one_file { fail NameClash { name, taken } }
}

// Finds out by making a hidden file, and looking for it in capitals.
fn Store.ignores_case(self) -> Bool {
  (name, _file) = file_changes.create_temp(@folder)
  is_found = io.exists("{@folder}/{name.upper_ascii()}")
  io.remove("{@folder}/{name}")
  is_found
}

fn Store.fetch(self, frame: Frame) -> Outcome {
  // **A frame only counts as stored if its file had the archive's checksum.**
  claim if succeeds and result is :already_there {
    any checksum_of(file) returned found { file == @file_of(frame) and found == frame.sha256 }
  }

  claim if succeeds and result is :downloaded {
    any web.Client.download(_, _, file, sha256) returned _ {
      file == @file_of(frame) and sha256 == frame.sha256
    }
  }

  claim if succeeds and result is :lost(_) {
    any Archive.download(_, asked, _) returned loss { asked.id == frame.id and loss is not none }
  }

  file = @file_of(frame)
  found = checksum_of(file) catch reason { fail StoreError { reason } }
  if found == frame.sha256 {
    // The run that saved it may have been killed before its name reached the disk.
    io.sync(@folder) catch reason { fail StoreError { reason } }
    return :already_there
  }

  if @archive.download(frame, file) is some(loss) { :lost(loss) } else { :downloaded }
}

// Returns none if there's no such file.
fn checksum_of(path: Path) -> Text? {
  file = io.open(path) catch io.Error { reason: :missing, .. } { return none }
  var hash = Sha256.new()
  file.read_with(chunk => hash.add(chunk))
  codec.hex(hash.digest())
}
