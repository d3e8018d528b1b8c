// The engineering log server, which knows when each instrument was cleaned or repaired.
import error
import json { Json }
import web
import ./changes { Change }
import ./exposures { Name }
import ./servers

pub type EngineeringLog { api: web.Client }
pub data LogError { reason: error.Error }

pub fn at(url: Url) -> EngineeringLog { EngineeringLog { api: servers.client(url) } }

// All of one instrument's changes. Only this module can make one, so no other code can make up an
// empty log, or pass one instrument's off as another's.
pub type History { pub readonly instrument: Name, pub readonly changes: List<Change> }

// `changes` has no default, so that an answer of some other shape can't pass for an empty log.
data Page { changes: List<Change>, next: Text? }
Page is Json

// Returns the instrument's whole history, since work that began long ago may still be going on.
pub fn EngineeringLog.history(self, instrument: Name) -> History {
  claim if succeeds { result.instrument == instrument }

  // **No failed call is passed over, and nothing on any page is dropped.**
  claim if succeeds { web.Client.get_json never failed }
  claim if succeeds {
    last web.Client.get_json<Page> returned page and page.next is none
  }

  claim if succeeds {
    every web.Client.get_json<Page> returned page {
      every change in page.changes { result.changes.has(change) }
    }
  }

  var changes = List<Change>()
  servers.each_page("/changes?instrument={instrument}", address => {
    page = @api.get_json<Page>(address)
    changes.extend(page.changes)
    page.next
  }) catch reason {
    fail LogError { reason }
  }

  History { instrument, changes }
}
