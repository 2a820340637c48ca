// Parses a line into a request. README.md describes the commands.
import ./names { Name }
import ./rejection { Rejection }

pub type Request = add_log(log: Name, species: Name) | list_logs | quit

pub fn parse(line: [u8]) -> Request {
  match line.utf8_lossy().words().list()[..] {
    ["LOG", log, species] => :add_log(parse_name(log), parse_name(species))
    ["LOGS"] => :list_logs
    ["QUIT"] => :quit
    [command, ..] if usage(command) is some(form) => fail Rejection(:bad, "usage: {form}")
    else => fail Rejection(:unknown, "command")
  }
}

table usage(command: Str) -> Str? {
  "LOG"  => "LOG log species"
  "LOGS" => "LOGS"
  "QUIT" => "QUIT"
  else   => none
}

fn parse_name(word: Str) -> Name {
  Name.of(word) else fail Rejection(:bad, "a name is 1 to 64 letters, digits, -, _ or .")
}
