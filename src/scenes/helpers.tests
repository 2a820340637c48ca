// Starting the server and talking to it. Every test in this folder runs the real main on a
// simulated network, disk and clock.
import server/scenarios { kill, start, write_bytes }
import ../main

pub fn with_server(scenario: fn()) {
  scenarios.run(main.main, settings: ["--listen", "127.0.0.1:8090"], scenario)
}

// Sends a request on the named connection, which stays open. Returns the reply, which is empty if
// there wasn't one.
pub fn send(connection: Str, request: Str) -> Text {
  write_bytes(connection, "{request}\n", 10s).bytes().utf8_lossy().trim_end()
}

// Sends requests that all have to succeed.
pub fn send_all(connection: Str, requests: [Str]) {
  for request in requests {
    expect (request, send(connection, request)) == (request, "OK")
  }
}

// Returns the cabin that each leaf is promised to, in sequence, with - for a free one.
pub fn promises(log: Str = "t1") -> Text {
  listing = send("reader", "LEAVES {log}")
  listing.lines()[1..].map(line => line.cut_text(" promised ").1 else "-").join(" ")
}

// `check` is given a new connection each time.
pub fn before_and_after_restart(check: fn(Str)) {
  check("before")
  kill()
  start([])
  check("after")
}
