// These tests run the real main on a simulated network and clock.
import sim
import server/scenarios { checkpoint, close, send_sigterm, wait, write_bytes }
import ./ber
import ./client {
  all_of, any_of, bind, describe, equals, hex, like, message, negated, people, present, search,
  sort_control, sort_key, with_controls,
}
import ./model { Person, Visit, World }
import ./samples { entry, example_file, file_of, member_name }

pub const serve_command: [Str] = [
  "serve", "--listen", "127.0.0.1:8090", "--directory", "alumni.json",
]

pub fn with_server(scenario: fn()) { with_file(example_file(), scenario) }

pub fn with_file(text: Str, scenario: fn()) {
  scenarios.run(main, settings: serve_command, files: [("alumni.json", text)], scenario)
}

// For a scene that runs the program's commands, or starts the server itself.
pub fn without_server(scenario: fn()) {
  scenarios.run(main, autostart: false, settings: serve_command, scenario)
}

// Sends bytes on the named connection, and describes what arrives within a second.
pub fn send(connection: Str, bytes: [u8]) -> List<Text> {
  reply = write_bytes(connection, bytes, 1s)
  var lines = describe(reply.bytes())
  if reply.is_closed() { lines.push("closed") }
  lines
}

test "an anonymous bind succeeds, and an unbind closes the connection" with scenarios {
  with_server(() => {
    reply = write_bytes("a", hex("300c 02012a 6007 020103 0400 8000"), 1s)
    expect reply.bytes() == hex("300c 02012a 6107 0a0100 0400 0400")
    expect send("a", client.unbind()) == ["closed"]
  })
}

test "a first message may have any id, even one that makes it look like STUN" with scenarios {
  id: i32 = each(0x7f, 0x80, 0x8000, 0x2112_a442, 0x7fff_ffff)
  with_server(() => {
    reply = write_bytes("a", message(0x60, hex("020103 0400 8000"), id), 1s)
    expect reply.bytes() == message(0x61, hex("0a0100 0400 0400"), id)
  })
}

// The uids that a search of `people` finds. Its last reply has to be `ending`.
pub fn uids_found(connection: Str, request: [u8], ending: Str) -> Text {
  lines = send(connection, request)
  expect lines.last() == ending
  lines[..lines.size - 1].map(line => copy line.trim_prefix("uid=")).join(" ")
}

pub fn found_on(connection: Str, filter: [u8]) -> Text {
  uids_found(connection, search(filter), "search 0")
}

pub fn sign_in_as(uid: Str) -> List<u8> { bind("uid={uid},{people}", "{uid}-example-password") }

pub fn details_of(uid: Str) -> List<u8> { search(equals("uid", uid), ["city", "employer", "mail"]) }

pub const adas_public_details = "uid=ada city=London"

pub const adas_own_details =
  "{adas_public_details} employer=Analytical Engines mail=ada@engines.example"

// Tries a password on `count` members in turn, and waits for all the answers, which may be queued.
pub fn try_password(connection: Str, password: Str, first: Int, count: Size = 1) -> List<Text> {
  binds = List.filled_by(count, i => bind(member_name(first + i), password)).join([])
  reply = scenarios.write_bytes_until(connection, binds, 5m, so_far => {
    (describe(so_far.bytes()).size catch _ { 0 }) == count
  })

  describe(reply.bytes())
}

// The visits share one connection. The twin has other values wherever the last visit's caller can't
// see them, though an earlier caller on that connection may have.
test "answers match the model, and are the same bytes whatever the hidden values are" (
  world: World,
  visits: [Visit; 4],
) with scenarios {
  var callers = List<Person?>()
  for visit in visits {
    callers.push(visit.bind.caller_after(callers.last() else none))
  }

  observer = callers[3]
  twin = world.twin(observer)

  sim.fast_hashes()
  hashes = model.passwords().map(password => account.hash(password))
  with_file(world.file(hashes), () => {
    answers = visits.map(visit => write_bytes("first", world.encode(visit), 1s).bytes())
    scenarios.write_file("alumni.json", twin.file(hashes))
    scenarios.start([])
    for at, visit in visits {
      twins_answer = write_bytes("twin", world.encode(visit), 1s).bytes()
      if callers[at] is none or callers[at] == observer { expect twins_answer == answers[at] }
      expect describe(answers[at]) == world.answer(visit, callers[at])
      expect describe(twins_answer) == twin.answer(visit, callers[at])
    }
  })
}

// Every person has the same password in both worlds, but may have another name or place.
test "after a reload, answers match the model of the new file" (
  first: World,
  second: World,
  person: Person,
  visits: [Visit; 2],
) with scenarios {
  sim.fast_hashes()
  hashes = model.passwords().map(password => account.hash(password))
  with_file(first.file(hashes), () => {
    signing_in = Visit { ..visits[0], bind: :right(person) }
    expect send("a", first.encode(signing_in)) == first.answer(signing_in, person)
    expect reload_with(second.file(hashes)) == "reload 1: ok, entries: 5"

    staying = Visit { ..visits[0], bind: :skipped }
    caller = first.caller_after_reload(second, person)
    expect send("a", second.encode(staying)) == second.answer(staying, caller)
    expect send("a", second.encode(visits[1]))
      == second.answer(visits[1], visits[1].bind.caller_after(caller))
  })
}

test "every write is refused, and the connection stays open" with scenarios {
  with_server(() => {
    name = ber.string("dc=example")
    expect send("a", message(0x66, name + ber.sequence([]))) == ["modify 53"]
    expect send("a", message(0x68, name + ber.sequence([]))) == ["add 53"]
    expect send("a", message(0x4a, "dc=example")) == ["delete 53"]
    expect send("a", message(0x6c, name + ber.string("dc=new") + hex("0101ff"))) == ["rename 53"]
  })
}

test "what's left out gets the result that the RFC gives for it" with scenarios {
  with_server(() => {
    start_tls = message(0x77, ber.element(0x80, "1.3.6.1.4.1.1466.20037"))
    expect send("a", start_tls) == ["extended 2"]
    version_2 = message(0x60, hex("020102 0400 8000"))
    expect send("a", version_2) == ["bind 2"]
    sasl = message(0x60, hex("020103 0400") + ber.element(0xa3, ber.string("EXTERNAL")))
    expect send("a", sasl) == ["bind 7"]
    abandon = message(0x50, [1])
    expect send("a", abandon) == []
  })
}

test "a control is ignored unless it's critical, and so is an extra field" with scenarios {
  with_server(() => {
    expect send("a", client.with_paging(bind("", ""), false)) == ["bind 0"]
    expect send("a", client.with_paging(bind("", ""), true)) == ["bind 12"]
    expect send("a", message(0x60, hex("020103 0400 8000 9e0100"))) == ["bind 0"]
  })
}

test "messages may arrive in pieces or several at once" with scenarios {
  with_server(() => {
    bytes = bind("", "")
    for byte in bytes[..bytes.size - 1] { expect send("a", [byte]) == [] }
    expect send("a", concat([bytes.last_items(1), bytes, bytes])) == ["bind 0", "bind 0", "bind 0"]
  })
}

test "a malformed message ends its own connection and no other" with scenarios {
  malformed = each(
    "0400",                               // not a sequence
    "3000",                               // empty
    "3080 020101 4200 0000",              // an indefinite length
    "3084 7fffffff",                      // too long
    "3089 ffffffffffffffffff",            // a length that overflows
    "3005 020100 4200",                   // message 0
    "3005 0201ff 4200",                   // message -1
    "3005 020101 6100",                   // a response
    "3005 020101 607f",                   // a request that's longer than its message
    "300c 020101 6007 020103 0405 8000",  // a name that's longer than its request
  )
  with_server(() => {
    expect send("good", bind("", "")) == ["bind 0"]
    expect send("bad", hex(malformed)) == ["notice 2", "closed"]
    expect send("good", bind("", "")) == ["bind 0"]
    expect send("new", bind("", "")) == ["bind 0"]
  })
}

test "nothing is answered after what a web page can make a browser send" with scenarios {
  opening = each(
    copy "POST / HTTP/1.1\r\nHost: a\r\n\r\n".bytes,
    hex("160301 0004 01000000"),                         // TLS
    hex("0001 0000 2112a442 000000000000000000000000"),  // STUN
  )
  with_server(() => {
    expect send("page", opening + details_of("ada")) == ["notice 2", "closed"]
  })
}

test "a malformed filter ends its own connection and no other" with scenarios {
  filter = each(
    negated([]),
    negated(present("cn") + present("cn")),
    like("cn", "*"),                          // no pieces
    hex("a40c 0402636e 3006 820161 800161"),  // the end piece before the start
    ber.element(0xa3, ber.string("cn")),      // no value
    any_of(present("cn") + ber.string("not a filter")),
  )
  with_server(() => {
    expect send("ada", sign_in_as("ada")) == ["bind 0"]
    expect send("bad", search(filter)) == ["notice 2", "closed"]
    expect send("ada", details_of("ada")) == [adas_own_details, "search 0"]
  })
}

type RequestKind = search | bind | compare

test "a damaged request panics nowhere, and leaves a member signed in" (changes: List<(u8, u8)>)
    with scenarios {
  filter = all_of(like("cn", "a*d*n") + any_of(negated(present("mail")) + equals("city", "London")))
  request = match each(RequestKind.all) {
    :search => search(filter, ["cn", "*"])
    :bind => bind("uid=\\61da,{people}", "a guess")
    :compare => client.compare("uid=ada,{people}", "city", "Zürich")
  }

  var damaged = if each(false, true) {
    with_controls(request, sort_control(sort_key("cn", is_reversed: true), is_critical: false))
  } else {
    client.with_paging(request, false)
  }

  for (at, byte) in changes.first_items(3) { damaged[at % damaged.size] = byte }
  with_server(() => {
    expect send("ada", sign_in_as("ada")) == ["bind 0"]
    since = checkpoint()
    _ = send("bad", damaged)
    expect send("ada", details_of("ada")) == [adas_own_details, "search 0"]
    expect not since.was_logged("panic")
  })
}

test "a message may have 256 KiB and no more" with scenarios {
  with_server(() => {
    // The id and the delete's own tag and length take eight bytes.
    name = "a".repeat((256 << 10) - 8)
    expect send("a", message(0x4a, name)) == ["delete 53"]
    expect send("a", message(0x4a, name + "a").first_items(100)) == ["notice 2", "closed"]
  })
}

test "a connection is closed after 60 s of silence, and the next one is anonymous" with scenarios {
  with_server(() => {
    expect send("a", sign_in_as("ada")) == ["bind 0"]
    wait(58s)
    expect send("a", []) == []
    wait(2s)
    expect send("a", []) == ["closed"]
    close("a")
    expect send("a", details_of("ada")) == [adas_public_details, "search 0"]
  })
}

pub fn search_top(filter: [u8], attributes: [Str] = ["1.1"], size_limit: i32 = 0) -> List<Text> {
  send("anonymous", search(filter, attributes, base: "dc=example", size_limit: size_limit))
}

test "a client that stalls or leaves partway through a message holds nobody up" with scenarios {
  with_server(() => {
    expect send("stalls", hex("300c 0201")) == []
    expect send("leaves", hex("300c 0201")) == []
    close("leaves")
    expect send("good", bind("", "")) == ["bind 0"]
    wait(30s)
    expect send("stalls", []) == ["closed"]
    expect send("good", bind("", "")) == ["bind 0"]
  })
}

test "a shutdown tells an idle client, and doesn't wait for it" with scenarios {
  with_server(() => {
    expect send("a", bind("", "")) == ["bind 0"]
    since = checkpoint()
    send_sigterm()
    expect since.exit_codes() == [0]
    expect checkpoint().at - since.at < 1000
    expect send("a", []) == ["notice 52", "closed"]
  })
}

// Sends SIGHUP, and returns the line that the reload ends with.
pub fn reload_as_it_is() -> Text {
  since = checkpoint()
  scenarios.reload_config([])
  scenarios.wait_for(15s, () => since.was_logged("reload "))
  [line] = since.log_lines() else panic("it logged {since.log_lines()}")
  line
}

pub fn reload_with(file: [u8]) -> Text {
  scenarios.write_file("alumni.json", file)
  reload_as_it_is()
}

type Padding = Int where 0 <= it <= 300

// A reply is sent in pieces of 16 KiB, and these put the end of a piece at each place in one.
test "a large entry arrives whole, wherever its pieces end" (padding: Padding) with scenarios {
  names = ["a".repeat(each(16_100, 40_000) + padding), "", "b".repeat(127), "c".repeat(128)]
  member = entry("uid=a,dc=example", [("uid", ["a"]), ("cn", names)])
  with_file(file_of([member]), () => {
    expect search_top(present("uid"), ["uid", "cn"])
      == ["uid=a,dc=example uid=a cn={names.join("|")}", "search 0"]
  })
}
