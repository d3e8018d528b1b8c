// Waits for a server's rate limit to pass, if the server doesn't say how long that will take.
import tasks
import web { Http }

const patience = 2m

// This sits below the client's own retries, so waiting uses none of their tries, and a download
// that's being resumed keeps what it has.
pub data Waiting {}

pub Waiting is Http {
  fn send(self, url: Url, via: web.Route, request: web.Request) -> Http.send {
    // **It never makes up an answer,** other than that the server is busy.
    claim (any Http.send returned sent { identical(sent, result) })
      or (result is :ok(:response(refusal)) and refusal.status == 429)
      or result is :canceled

    var answer = Http.send(url, via, request)
    if not is_limited(answer) { return answer }

    began = Clock.monotonic()
    var wait = 50ms
    loop {
      if tasks.sleep(wait) is not :woke { return :canceled }
      is_last = Clock.monotonic() - began >= patience
      answer = Http.send(url, via, request)
      if not is_limited(answer) { return answer }
      if is_last { return :ok(:response(final_refusal())) }
      wait += wait / 2
    }
  }

  forward send_listed, send_public, count_try, new_call, read, write, finish, close
  forward socket_headers, accept_socket, run_socket, receive, send_message, unsent_bytes
  forward wait_until_sent, close_socket, wait_to_retry
}

// The client heeds a Retry-After by itself.
fn is_limited(answer: Http.send) -> Bool {
  answer is :ok(:response(response)) and response.status == 429 and response.retry_after_s() == 0
}

// The client would try a plain 429 all over again, but gives up when it's asked to wait for a day.
fn final_refusal() -> web.Response {
  web.Response { status: 429, headers: web.Headers.of([("retry-after", "86400")]) }
}
