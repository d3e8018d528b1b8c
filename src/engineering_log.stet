// The engineering log server, which knows when each instrument was cleaned or repaired.
import error
import json { Json }
import web
import ./changes { Change }
import ./servers

pub type EngineeringLog { api: web.Client }
pub data LogError { reason: error.Error }

pub fn at(url: Url) -> EngineeringLog { EngineeringLog { api: servers.client(url) } }

// `changes` has no default, so that an answer of some other shape can't pass for an empty log.
data Page { changes: List<Change>, next: Text? }
Page is Json

// Returns the instrument's whole history, since work that began long ago may still be going on.
pub fn EngineeringLog.history(self, instrument: Str) -> List<Change> {
  var history = List<Change>()
  servers.each_page("/changes?instrument={instrument}", address => {
    page = @api.get_json<Page>(address)
    history.extend(page.changes)
    page.next
  }) catch reason {
    fail LogError { reason }
  }

  history
}
