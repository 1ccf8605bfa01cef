// These tests run the real main on a simulated network and clock.
import codec
import server/scenarios { checkpoint, close, send_sigterm, wait, write_bytes }
import ./ber
import ./client { bind, describe, message }

fn with_server(scenario: fn()) {
  scenarios.run(main, settings: ["--listen", "127.0.0.1:8090"], scenario)
}

// Sends bytes on the named connection, and describes what arrives within a second.
fn send(connection: Str, bytes: [u8]) -> List<Text> {
  reply = write_bytes(connection, bytes, 1s)
  var lines = describe(reply.bytes())
  if reply.is_closed() { lines.push("closed") }
  lines
}

fn hex(digits: Str) -> List<u8> {
  codec.from_hex(digits.replace(" ", "")) else panic("not hex")
}

test "an anonymous bind succeeds, and an unbind closes the connection" with scenarios {
  with_server(() => {
    reply = write_bytes("a", hex("300c 02012a 6007 020103 0400 8000"), 1s)
    expect reply.bytes() == hex("300c 02012a 6107 0a0100 0400 0400")
    expect send("a", client.unbind()) == ["closed"]
  })
}

test "every write is refused, and the connection stays open" with scenarios {
  with_server(() => {
    name = ber.string("dc=example")
    expect send("a", message(0x66, name + ber.sequence([]))) == ["modify 53"]
    expect send("a", message(0x68, name + ber.sequence([]))) == ["add 53"]
    expect send("a", message(0x4a, "dc=example")) == ["delete 53"]
    expect send("a", message(0x6c, name + ber.string("dc=new") + hex("0101ff"))) == ["rename 53"]
  })
}

test "what's left out gets the result that the RFC gives for it" with scenarios {
  with_server(() => {
    start_tls = message(0x77, ber.element(0x80, "1.3.6.1.4.1.1466.20037"))
    expect send("a", start_tls) == ["extended 2"]
    version_2 = message(0x60, hex("020102 0400 8000"))
    expect send("a", version_2) == ["bind 2"]
    sasl = message(0x60, hex("020103 0400") + ber.element(0xa3, ber.string("EXTERNAL")))
    expect send("a", sasl) == ["bind 7"]
    abandon = message(0x50, [1])
    expect send("a", abandon) == []
  })
}

test "a control is ignored unless it's critical, and so is an extra field" with scenarios {
  with_server(() => {
    expect send("a", client.with_control(bind("", ""), false)) == ["bind 0"]
    expect send("a", client.with_control(bind("", ""), true)) == ["bind 12"]
    expect send("a", message(0x60, hex("020103 0400 8000 9e0100"))) == ["bind 0"]
  })
}

test "messages may arrive in pieces or several at once" with scenarios {
  with_server(() => {
    bytes = bind("", "")
    for byte in bytes[..bytes.size - 1] { expect send("a", [byte]) == [] }
    expect send("a", concat([bytes.last_items(1), bytes, bytes])) == ["bind 0", "bind 0", "bind 0"]
  })
}

test "a malformed message ends its own connection and no other" with scenarios {
  malformed = each(
    "0400",                               // not a sequence
    "3000",                               // empty
    "3080 020101 4200 0000",              // an indefinite length
    "3084 7fffffff",                      // too long
    "3089 ffffffffffffffffff",            // a length that overflows
    "3005 020100 4200",                   // message 0
    "3005 0201ff 4200",                   // message -1
    "3005 020101 6100",                   // a response
    "3005 020101 607f",                   // a request that's longer than its message
    "300c 020101 6007 020103 0405 8000",  // a name that's longer than its request
  )
  with_server(() => {
    expect send("good", bind("", "")) == ["bind 0"]
    expect send("bad", hex(malformed)) == ["notice 2", "closed"]
    expect send("good", bind("", "")) == ["bind 0"]
    expect send("new", bind("", "")) == ["bind 0"]
  })
}

test "a client that stalls or leaves partway through a message holds nobody up" with scenarios {
  with_server(() => {
    expect send("stalls", hex("300c 0201")) == []
    expect send("leaves", hex("300c 0201")) == []
    close("leaves")
    expect send("good", bind("", "")) == ["bind 0"]
    wait(30s)
    expect send("stalls", []) == ["closed"]
    expect send("good", bind("", "")) == ["bind 0"]
  })
}

test "a shutdown tells an idle client, and doesn't wait for it" with scenarios {
  with_server(() => {
    expect send("a", bind("", "")) == ["bind 0"]
    since = checkpoint()
    send_sigterm()
    expect since.exit_codes() == [0]
    expect checkpoint().at - since.at < 1000
    expect send("a", []) == ["notice 52", "closed"]
  })
}
