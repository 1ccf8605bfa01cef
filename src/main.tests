// The steps that the tests in scenes/ share. Those run the real main on a simulated network and
// clock, and have a file for each subject.
import server/scenarios { checkpoint, write_bytes }
import ./client { bind, describe, equals, people, search }
import ./samples { example_file, member_name }

pub const serve_command: [Str] = [
  "serve", "--listen", "127.0.0.1:8090", "--directory", "alumni.json",
]

pub fn with_server(scenario: fn()) { with_file(example_file(), scenario) }

pub fn with_file(text: Str, scenario: fn()) {
  scenarios.run(main, settings: serve_command, files: [("alumni.json", text)], scenario)
}

// For a scene that runs the program's commands, or starts the server itself.
pub fn without_server(scenario: fn()) {
  scenarios.run(main, autostart: false, settings: serve_command, scenario)
}

// Sends bytes on the named connection, and describes what arrives within a second.
pub fn send(connection: Str, bytes: [u8]) -> List<Text> {
  reply = write_bytes(connection, bytes, 1s)
  var lines = describe(reply.bytes())
  if reply.is_closed() { lines.push("closed") }
  lines
}

// The uids that a search of `people` finds. Its last reply has to be `ending`.
pub fn uids_found(connection: Str, request: [u8], ending: Str) -> Text {
  lines = send(connection, request)
  expect lines.last() == ending
  lines[..lines.size - 1].map(line => copy line.trim_prefix("uid=")).join(" ")
}

pub fn found_on(connection: Str, filter: [u8]) -> Text {
  uids_found(connection, search(filter), "search 0")
}

// Searches a file that `file_of` built.
pub fn search_top(filter: [u8], attributes: [Str] = ["1.1"], size_limit: i32 = 0) -> List<Text> {
  send("anonymous", search(filter, attributes, base: "dc=example", size_limit: size_limit))
}

pub fn sign_in_as(uid: Str) -> List<u8> { bind("uid={uid},{people}", "{uid}-example-password") }

pub fn details_of(uid: Str) -> List<u8> { search(equals("uid", uid), ["city", "employer", "mail"]) }

pub const adas_public_details = "uid=ada city=London"

pub const adas_own_details =
  "{adas_public_details} employer=Analytical Engines mail=ada@engines.example"

// Tries a password on `count` members in turn, and waits for all the answers, which may be queued.
pub fn try_password(connection: Str, password: Str, first: Int, count: Size = 1) -> List<Text> {
  binds = List.filled_by(count, i => bind(member_name(first + i), password)).join([])
  reply = scenarios.write_bytes_until(connection, binds, 5m, so_far => {
    (describe(so_far.bytes()).size catch _ { 0 }) == count
  })

  describe(reply.bytes())
}

// Sends SIGHUP, and returns the line that the reload ends with.
pub fn reload_as_it_is() -> Text {
  since = checkpoint()
  scenarios.reload_config([])
  scenarios.wait_for(15s, () => since.was_logged("reload "))
  [line] = since.log_lines() else panic("it logged {since.log_lines()}")
  line
}

pub fn reload_with(file: [u8]) -> Text {
  scenarios.write_file("alumni.json", file)
  reload_as_it_is()
}
