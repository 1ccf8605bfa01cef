// Messages and connections: how they begin and end, what's refused, and what's malformed.
import server/scenarios { checkpoint, close, send_sigterm, wait, write_bytes }
import ../ber
import ../client {
  all_of, any_of, bind, equals, hex, like, message, negated, people, present, search, sort_control,
  sort_key, with_controls,
}
import ../main {
  adas_own_details, adas_public_details, details_of, search_top, send, sign_in_as, with_file,
  with_server,
}
import ../samples { entry, file_of }

with scenarios

test "an anonymous bind succeeds, and an unbind closes the connection" {
  with_server(() => {
    reply = write_bytes("a", hex("300c 02012a 6007 020103 0400 8000"), 1s)
    expect reply.bytes() == hex("300c 02012a 6107 0a0100 0400 0400")
    expect send("a", client.unbind()) == ["closed"]
  })
}

test "an unbind that's large enough to wait for room still gets no reply" {
  with_server(() => {
    padding = client.control("1.2.3.4", false, ber.string("a".repeat(5000)))
    expect send("a", with_controls(client.unbind(), padding)) == ["closed"]
  })
}

test "a first message may have any id, even one that makes it look like STUN" {
  id: i32 = each(0x7f, 0x80, 0x8000, 0x2112_a442, 0x7fff_ffff)
  with_server(() => {
    reply = write_bytes("a", message(0x60, hex("020103 0400 8000"), id), 1s)
    expect reply.bytes() == message(0x61, hex("0a0100 0400 0400"), id)
  })
}

test "messages may arrive in pieces or several at once" {
  with_server(() => {
    bytes = bind("", "")
    for byte in bytes[..bytes.size - 1] { expect send("a", [byte]) == [] }
    expect send("a", concat([bytes.last_items(1), bytes, bytes])) == ["bind 0", "bind 0", "bind 0"]
  })
}

test "a message may have 256 KiB and no more" {
  with_server(() => {
    // The id and the delete's own tag and length take eight bytes.
    name = "a".repeat((256 << 10) - 8)
    expect send("a", message(0x4a, name)) == ["delete 53"]
    expect send("a", message(0x4a, name + "a").first_items(100)) == ["notice 2", "closed"]
  })
}

type Padding = Int where 0 <= it <= 300

// A reply is sent in pieces of 16 KiB, and these put the end of a piece at each place in one.
test "a large entry arrives whole, wherever its pieces end" (padding: Padding) {
  names = ["a".repeat(each(16_100, 40_000) + padding), "", "b".repeat(127), "c".repeat(128)]
  member = entry("uid=a,dc=example", [("uid", ["a"]), ("cn", names)])
  with_file(file_of([member]), () => {
    expect search_top(present("uid"), ["uid", "cn"])
      == ["uid=a,dc=example uid=a cn={names.join("|")}", "search 0"]
  })
}

test "every write is refused, and the connection stays open" {
  with_server(() => {
    name = ber.string("dc=example")
    expect send("a", message(0x66, name + ber.sequence([]))) == ["modify 53"]
    expect send("a", message(0x68, name + ber.sequence([]))) == ["add 53"]
    expect send("a", message(0x4a, "dc=example")) == ["delete 53"]
    expect send("a", message(0x6c, name + ber.string("dc=new") + hex("0101ff"))) == ["rename 53"]
  })
}

test "what's left out gets the result that the RFC gives for it" {
  with_server(() => {
    start_tls = message(0x77, ber.element(0x80, "1.3.6.1.4.1.1466.20037"))
    expect send("a", start_tls) == ["extended 2"]
    version_2 = message(0x60, hex("020102 0400 8000"))
    expect send("a", version_2) == ["bind 2"]
    sasl = message(0x60, hex("020103 0400") + ber.element(0xa3, ber.string("EXTERNAL")))
    expect send("a", sasl) == ["bind 7"]
    abandon = message(0x50, [1])
    expect send("a", abandon) == []
  })
}

test "a refusal carries its message" {
  ada = "uid=ada,{people}"
  too_many_parts = any_of(List.filled(1000, present("cn")).join([]))
  (request, tag, code, text): (List<u8>, u8, u8, Str) = each(
    (message(0x4a, ada), 0x6b, 53, "the directory is read-only"),
    (bind(ada, ""), 0x61, 53, "a name needs a password"),
    (search(too_many_parts), 0x65, 11, "the filter has too many parts"),
    (
      client.compare(ada, "pet", "cat"),
      0x6f,
      17,
      "the attribute is unknown, or the value isn't text",
    ),
  )
  with_server(() => {
    expect write_bytes("a", request, 1s).bytes()
      == message(tag, ber.element(0x0a, [code]) + ber.string("") + ber.string(text))
  })
}

test "a control is ignored unless it's critical, and so is an extra field" {
  with_server(() => {
    expect send("a", client.with_paging(bind("", ""), false)) == ["bind 0"]
    expect send("a", client.with_paging(bind("", ""), true)) == ["bind 12"]
    expect send("a", message(0x60, hex("020103 0400 8000 9e0100"))) == ["bind 0"]
  })
}

test "a malformed message ends its own connection and no other" {
  malformed = each(
    "0400",                               // not a sequence
    "3000",                               // empty
    "3080 020101 4200 0000",              // an indefinite length
    "3084 7fffffff",                      // too long
    "3089 ffffffffffffffffff",            // a length that overflows
    "3005 020100 4200",                   // message 0
    "3005 0201ff 4200",                   // message -1
    "3005 020101 6100",                   // a response
    "3005 020101 607f",                   // a request that's longer than its message
    "300c 020101 6007 020103 0405 8000",  // a name that's longer than its request
  )
  with_server(() => {
    expect send("good", bind("", "")) == ["bind 0"]
    expect send("bad", hex(malformed)) == ["notice 2", "closed"]
    expect send("good", bind("", "")) == ["bind 0"]
    expect send("new", bind("", "")) == ["bind 0"]
  })
}

test "a malformed filter ends its own connection and no other" {
  filter = each(
    negated([]),
    negated(present("cn") + present("cn")),
    like("cn", "*"),                          // no pieces
    hex("a40c 0402636e 3006 820161 800161"),  // the end piece before the start
    ber.element(0xa3, ber.string("cn")),      // no value
    any_of(present("cn") + ber.string("not a filter")),
  )
  with_server(() => {
    expect send("ada", sign_in_as("ada")) == ["bind 0"]
    expect send("bad", search(filter)) == ["notice 2", "closed"]
    expect send("ada", details_of("ada")) == [adas_own_details, "search 0"]
  })
}

test "nothing is answered after what a web page can make a browser send" {
  opening = each(
    copy "POST / HTTP/1.1\r\nHost: a\r\n\r\n".bytes,
    hex("160301 0004 01000000"),                         // TLS
    hex("0001 0000 2112a442 000000000000000000000000"),  // STUN
  )
  with_server(() => {
    expect send("page", opening + details_of("ada")) == ["notice 2", "closed"]
  })
}

type RequestKind = search | bind | compare

test "a damaged request panics nowhere, and leaves a member signed in" (changes: List<(u8, u8)>) {
  filter = all_of(like("cn", "a*d*n") + any_of(negated(present("mail")) + equals("city", "London")))
  request = match each(RequestKind.all) {
    :search => search(filter, ["cn", "*"])
    :bind => bind("uid=\\61da,{people}", "a guess")
    :compare => client.compare("uid=ada,{people}", "city", "Zürich")
  }

  var damaged = if each(false, true) {
    with_controls(request, sort_control(sort_key("cn", is_reversed: true), is_critical: false))
  } else {
    client.with_paging(request, false)
  }

  for (at, byte) in changes.first_items(3) { damaged[at % damaged.size] = byte }
  with_server(() => {
    expect send("ada", sign_in_as("ada")) == ["bind 0"]
    since = checkpoint()
    _ = send("bad", damaged)
    expect send("ada", details_of("ada")) == [adas_own_details, "search 0"]
    expect not since.was_logged("panic")
  })
}

test "a client that stalls or leaves partway through a message holds nobody up" {
  with_server(() => {
    expect send("stalls", hex("300c 0201")) == []
    expect send("leaves", hex("300c 0201")) == []
    close("leaves")
    expect send("good", bind("", "")) == ["bind 0"]
    wait(30s)
    expect send("stalls", []) == ["closed"]
    expect send("good", bind("", "")) == ["bind 0"]
  })
}

test "a connection is closed after 60 s of silence, and the next one is anonymous" {
  with_server(() => {
    expect send("a", sign_in_as("ada")) == ["bind 0"]
    wait(58s)
    expect send("a", []) == []
    wait(2s)
    expect send("a", []) == ["closed"]
    close("a")
    expect send("a", details_of("ada")) == [adas_public_details, "search 0"]
  })
}

test "a shutdown tells an idle client, and doesn't wait for it" {
  with_server(() => {
    expect send("a", bind("", "")) == ["bind 0"]
    since = checkpoint()
    send_sigterm()
    expect since.exit_codes() == [0]
    expect checkpoint().at - since.at < 1000
    expect send("a", []) == ["notice 52", "closed"]
  })
}
