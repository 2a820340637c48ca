// Plays the session in README.md, so that it goes on running as shown.
import server/scenarios
import ./helpers { send, with_server }

with scenarios

const readme: Str = embed "../../README.md"

test "README.md's session runs as shown" {
  section = readme.cut_text("\n## A session\n").1 else panic("README.md has a session")
  lines = section.cut_text("\n## ").0.lines().filter_map(line => line.strip_prefix("    "))
  requests = lines.filter_map(line => line.strip_prefix("> "))
  expect requests.last() == "QUIT"
  with_server(() => {
    transcript = requests.map(request => "> {request}\n{send("ann", request)}")
    expect transcript.join("\n") == lines.join("\n")
  })
}
