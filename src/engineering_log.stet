// The engineering log server, which knows when each instrument was cleaned or repaired.
import error
import json { Json }
import web
import ./changes { Change }
import ./exposures { Name }
import ./rulebook { Rulebook }
import ./servers

pub type EngineeringLog { api: web.Client, rules: Rulebook }
pub data LogError { reason: error.Error }

pub fn at(url: Url, take rules: Rulebook) -> EngineeringLog {
  EngineeringLog { api: servers.client(url), rules }
}

// An instrument, and a kind that its log names but its rules don't list.
pub type UnlistedKind = (Name, Text)

// All of one instrument's changes. Only this module can make one, so no other code can make up an
// empty log, or pass one instrument's off as another's.
pub type History {
  pub readonly instrument: Name,
  pub readonly changes: List<Change>,
  pub readonly unlisted_kinds: Set<UnlistedKind>,
}

// **A change that names a kind that the rules don't list spoils every kind.** Any other stands.
spec fn History.heeds(self, logged: Change, rules: Rulebook) -> Bool {
  if every kind in logged.spoils { rules.lists(@instrument, kind) } {
    @changes.has(logged)
  } else {
    @changes.has(Change { ..logged, spoils: [] })
  }
}

// `changes` has no default, so that an answer of some other shape can't pass for an empty log.
data Page { changes: List<Change>, next: Text? }
Page is Json

// Returns the instrument's whole history, since work that began long ago may still be going on.
pub fn EngineeringLog.history(self, instrument: Name) -> History {
  claim if succeeds { result.instrument == instrument }

  // **No failed call is passed over, and nothing on any page is dropped.**
  claim if succeeds { servers.get_json never failed }
  claim if succeeds {
    last servers.get_json<Page> returned page and page.next is none
  }

  claim if succeeds {
    every servers.get_json<Page> returned page {
      every change in page.changes { result.heeds(change, @rules) }
    }
  }

  var changes = List<Change>()
  servers.each_page("/changes?instrument={instrument}", address => {
    page = servers.get_json<Page>(@api, address)
    changes.extend(page.changes)
    page.next
  }) catch reason {
    fail LogError { reason }
  }

  prove every servers.get_json<Page> returned page {
    every change in page.changes { changes.has(change) }
  }

  History.of(instrument, changes, @rules)
}

// The log is typed by hand, so a kind with no entry may be a slip for any other.
fn History.of(instrument: Name, logged: [Change], rules: Rulebook) -> History {
  claim result.instrument == instrument
  claim every change in logged { result.heeds(change, rules) }

  var changes = List<Change>(), unlisted_kinds = Set<UnlistedKind>()
  for change in logged {
    unlisted = change.spoils.filter(kind => not rules.lists(instrument, kind))
    for kind in unlisted { unlisted_kinds.add((instrument, kind)) }
    changes.push(if unlisted.is_empty() { change } else { Change { ..change, spoils: [] } })
  }

  History { instrument, changes, unlisted_kinds }
}
