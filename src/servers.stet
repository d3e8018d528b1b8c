// What the calls to the archive and to the engineering log have in common.
import error
import web

// Every call only reads, so one that fails can simply be made again.
pub fn client(url: Url) -> web.Client {
  retry = web.Retry { max_attempts: 5, statuses: [429, 500, 502, 503, 504] }
  web.Client { site: web.site(url), timeout: 60s, retry }
}

// Calls `read_page` with the address of each page of a list. It returns the next page's token, or
// none after the last page. `first` must already have a query.
pub fn each_page(first: Url, read_page: fn(Url) -> Text? fails error.Error) {
  var seen = Set<Text>(), next = read_page(first)
  while next is some(token) {
    if not seen.add(token) { fail error.other("its pages go round in a circle") }
    next = read_page("{first}&page={token}")
  }
}
