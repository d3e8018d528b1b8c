// The archive server, which has every exposure's record and data.
import error
import json { Json }
import time { Date }
import web
import ./exposures { Frame, Id, Name, Value }
import ./servers

pub type Archive { api: web.Client }
pub data ArchiveError { reason: error.Error }

pub fn at(url: Url) -> Archive { Archive { api: servers.client(url) } }

// While the archive is down, a proxy may answer every address with a 404 or a maintenance page. So
// an answer that something is gone or damaged only counts if it comes both before and after this
// search, which finds nothing, but which only the archive itself can answer.
fn Archive.check_is_up(self) {
  claim if succeeds { servers.get_json<Page> returned _ }

  _ = servers.get_json<Page>(
    @api,
    "/frames?instrument=none&kind=none&from=1970-01-01&to=1970-01-01",
  )
}

// Returns none if the archive has no such exposure.
pub fn Archive.find(self, id: Id) -> Frame? {
  claim if succeeds and result is some(frame) { frame.id == id }
  claim before Archive.check_is_up(_) { Archive.find_once.calls.size == 1 }
  claim if succeeds and result is none {
    Archive.check_is_up returned _
      and Archive.find_once.calls.size == 2
      and every Archive.find_once returned found { found is none }
  }

  if @find_once(id) is some(frame) { return frame }
  @check_is_up() catch reason { fail ArchiveError { reason } }
  @find_once(id)
}

fn Archive.find_once(self, id: Id) -> Frame? {
  claim if succeeds and result is none {
    any servers.get_json failed reason { reason.cause is :missing }
  }

  frame = servers.get_json<Frame>(@api, "/frames/{id}") catch reason {
    if reason.cause is :missing { return none }
    fail ArchiveError { reason }
  }

  if frame.id != id {
    fail ArchiveError { reason: error.other("asked for {id}, it answered with {frame.id}") }
  }

  frame
}

pub data Query { instrument: Name, kind: Name, settings: List<(Text, Value)> }

pub spec fn Query.matches(self, frame: Frame) -> Bool {
  frame.instrument == @instrument
    and frame.kind == @kind
    and every setting in @settings { frame.settings.get(setting.0) == setting.1 }
}

// A search, and the archive's answer. Only this module can make one.
pub type Listing {
  pub readonly query: Query,
  pub readonly first: Date,
  pub readonly last: Date,
  pub readonly frames: List<Frame>,
}

// Whether `frame` is in every answer that ought to have it. If the archive keeps to its protocol,
// that's true of each frame that it has. It's also true of any frame that nobody has searched for.
pub spec fn is_never_withheld(listings: [Listing], frame: Frame) -> Bool {
  day = time.date(frame.start).day_number()
  every listing in listings {
    if listing.query.matches(frame)
        and listing.first.day_number() <= day <= listing.last.day_number() {
      listing.frames.has(frame)
    }
  }
}

data Page { frames: List<Frame>, next: Text? }
Page is Json

// Lists the frames that start from `first` to `last`, inclusive and in UTC. An archive may send
// others too, so the caller has to check what it gets.
pub fn Archive.search(self, query: Query, first: Date, last: Date) -> Listing {
  claim if succeeds {
    result.query == query and result.first == first and result.last == last
  }

  // **No failed call is passed over, and nothing on any page is dropped.**
  claim if succeeds { servers.get_json never failed }
  claim if succeeds {
    last servers.get_json<Page> returned page and page.next is none
  }

  claim if succeeds {
    every servers.get_json<Page> returned page {
      every frame in page.frames { result.frames.has(frame) }
    }
  }

  var search: Url = "/frames?instrument={query.instrument}&kind={query.kind}&from={first}&to={last}"
  for (name, value) in query.settings {
    // The archive would take a "=" for the end of the name, so only the caller checks those.
    if not name.contains("=") { search = "{search}&setting={name}%3D{value.text}" }
  }

  var frames = List<Frame>()
  servers.each_page(search, address => {
    page = servers.get_json<Page>(@api, address)
    frames.append(take page.frames)
    page.next
  }) catch reason {
    fail ArchiveError { reason }
  }

  Listing { query, first, last, frames }
}

pub data DownloadError { id: Id, reason: error.Error }

// Why the archive can't supply a frame that it lists. Asking again wouldn't help.
pub table Loss | description: Str {
  missing      | "the archive has no data for it"
  damaged      | "its data doesn't match its checksum"
}

// Saves the frame's data, but only if all of it arrives and has the record's checksum. Returns none
// if it was saved.
pub fn Archive.download(self, frame: Frame, file: Path) -> Loss? {
  claim before Archive.check_is_up(_) { Archive.download_once.calls.size == 1 }
  claim if succeeds and result is not none {
    Archive.check_is_up returned _
      and Archive.download_once.calls.size == 2
      and every Archive.download_once returned loss { loss is not none }
  }

  if @download_once(frame, file) is none { return none }
  @check_is_up() catch reason { fail DownloadError { id: frame.id, reason } }
  @download_once(frame, file)
}

fn Archive.download_once(self, frame: Frame, file: Path) -> Loss? {
  // **No other failure counts as a loss,** such as a busy server or a full disk.
  claim if succeeds and result is not none {
    any web.Client.download failed reason {
      reason.source is not :system
        and (reason.code == "404" or reason.code == "410" or reason.cause is :damaged)
    }
  }

  @api.download("/frames/{frame.id}/data", file, sha256: frame.sha256) catch reason {
    // Trouble with our own disk can have the same causes, and says nothing about the frame.
    if reason.source is :peer and (reason.code == "404" or reason.code == "410") { return :missing }
    if reason.source is not :system and reason.cause is :damaged { return :damaged }
    fail DownloadError { id: frame.id, reason }
  }

  none
}
