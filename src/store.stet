// The folder that holds the shared set of frames, with one file for each.
import codec
import file_changes
import io
import sha256 { Sha256 }
import tasks
import ./archive { Archive, Loss }
import ./exposures { Frame, Id }

const parallel_downloads = 4

type Outcome = downloaded | already_there | lost(Loss)

pub type Store { archive: read Archive, folder: Path, outcomes: Map<Id, Outcome> = Map() }

pub data StoreError { reason: io.Error }

// How many frames this run has stored, how many of those it had to download, and which it couldn't.
pub data Tally { stored: Int, downloaded: Int, lost: List<(Id, Loss)> }

pub fn Store.open(take folder: Path, archive: Archive) -> Store {
  io.make_folders(folder) catch reason { fail StoreError { reason } }

  // A run that was killed may have left part of a download in a hidden file.
  _ = file_changes.remove_temps(folder) catch reason { fail StoreError { reason } }
  Store { archive, folder }
}

// Makes sure that the folder has each of these distinct frames, unless it turns out to be lost.
pub fn Store.keep(edit self, frames: [Frozen<Frame>]) {
  wanted = frames.filter(frame => not @outcomes.has(frame.id))
  outcomes = tasks.map(wanted, max_tasks: parallel_downloads, frame => @fetch(frame.value))
  for index, frame in wanted { @outcomes[frame.id] = outcomes[index] }
}

pub fn Store.is_lost(self, id: Id) -> Bool { @outcomes.get(id) is some(:lost(_)) }

pub fn Store.tally(self) -> Tally {
  var lost = List<(Id, Loss)>()
  for id, outcome in @outcomes {
    if outcome is :lost(loss) { lost.push((id, loss)) }
  }

  Tally {
    stored: @outcomes.size - lost.size,
    downloaded: @outcomes.count((_, outcome) => outcome is :downloaded),
    lost,
  }
}

fn Store.fetch(self, frame: Frame) -> Outcome {
  file: Path = "{@folder}/{frame.id}.fits"
  found = checksum_of(file) catch reason { fail StoreError { reason } }
  if found == frame.sha256 {
    // The run that saved it may have been killed before its name reached the disk.
    io.sync(@folder) catch reason { fail StoreError { reason } }
    return :already_there
  }

  if @archive.download(frame, file) is some(loss) { :lost(loss) } else { :downloaded }
}

// Returns none if there's no such file.
fn checksum_of(path: Path) -> Text? {
  file = io.open(path) catch io.Error { reason: :missing, .. } { return none }
  var hash = Sha256.new()
  file.read_with(chunk => hash.add(chunk))
  codec.hex(hash.digest())
}
