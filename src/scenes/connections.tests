// Which lines close a connection.
import server/scenarios { write_bytes }
import ./helpers { send, with_server }

with scenarios

test "a line that isn't a command closes the connection, and the lines after it aren't run" {
  with_server(() => {
    reply = write_bytes("stranger", "HELLO\nLOG t1 teak\n", 1s)
    expect reply.bytes() == "ERR unknown command\n"
    expect reply.is_closed()
    expect send("ann", "LOGS") == "OK 0"
  })
}

test "a mistake in a command leaves the connection open, until QUIT" {
  with_server(() => {
    expect send("ann", "LOG t1") == "ERR bad usage: LOG log species"
    expect send("ann", "LOG t/1 teak") == "ERR bad a name is 1 to 64 letters, digits, -, _ or ."
    reply = write_bytes("ann", "LOG t1\nLOGS\r\nQUIT\nLOGS\n", 1s)
    expect reply.bytes() == "ERR bad usage: LOG log species\nOK 0\nOK\n"
    expect reply.is_closed()
  })
}

test "a line that's too long closes the connection" {
  with_server(() => {
    reply = write_bytes("ann", "LOG t1 {"a".repeat(5_000)}\n", 1s)
    expect reply.bytes() == "ERR bad a line is at most 4096 bytes\n"
    expect reply.is_closed()
  })
}
