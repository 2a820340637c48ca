// These tests run the real main on a simulated network, disk and clock.
import server/scenarios { power_loss, set_disk_fault, start, write_bytes }

with scenarios

fn with_server(scenario: fn()) {
  scenarios.run(main, settings: ["--listen", "127.0.0.1:8090"], scenario)
}

// Sends a request on the named connection, which stays open. Returns the reply, which is empty if
// there wasn't one.
fn send(connection: Str, request: Str) -> Text {
  write_bytes(connection, "{request}\n", 10s).bytes().utf8_lossy().trim_end()
}

// Sends requests that all have to succeed.
fn send_all(connection: Str, requests: [Str]) {
  for request in requests {
    expect (request, send(connection, request)) == (request, "OK")
  }
}

// ## Connections

test "a line that isn't a command closes the connection, and the lines after it aren't run" {
  with_server(() => {
    reply = write_bytes("stranger", "HELLO\nLOG t1 teak\n", 1s)
    expect reply.bytes() == "ERR unknown command\n"
    expect reply.is_closed()
    expect send("ann", "LOGS") == "OK 0"
  })
}

test "a mistake in a command leaves the connection open, until QUIT" {
  with_server(() => {
    expect send("ann", "LOG t1") == "ERR bad usage: LOG log species"
    expect send("ann", "LOG t/1 teak") == "ERR bad a name is 1 to 64 letters, digits, -, _ or ."
    reply = write_bytes("ann", "LOG t1\nLOGS\r\nQUIT\nLOGS\n", 1s)
    expect reply.bytes() == "ERR bad usage: LOG log species\nOK 0\nOK\n"
    expect reply.is_closed()
  })
}

test "a line that's too long closes the connection" {
  with_server(() => {
    reply = write_bytes("ann", "LOG t1 {"a".repeat(5_000)}\n", 1s)
    expect reply.bytes() == "ERR bad a line is at most 4096 bytes\n"
    expect reply.is_closed()
  })
}

// ## The stock

test "logs are shared, and survive a power failure" {
  with_server(() => {
    send_all("ann", ["LOG t1 teak", "LOG a1 ash"])
    expect send("bo", "LOG t1 oak") == "ERR exists log t1"

    power_loss()
    start([])
    expect send("cy", "LOGS") == "OK 2\na1 ash\nt1 teak"
  })
}

test "a write that can't be saved isn't visible to later reads" {
  with_server(() => {
    set_disk_fault(:full)
    expect send("ann", "LOG t1 teak") == "ERR down nothing was saved"
    expect send("bo", "LOGS") == "OK 0"

    set_disk_fault(:ok)
    expect send("ann", "LOG t1 teak") == "OK"
  })
}
