// What a reload changes, and what it does to sign-ins and to requests that are under way.
import json
import tasks
import server/scenarios { checkpoint, close, wait, write_bytes }
import ../client { bind, describe, equals, negated, people, present, search }
import ../main {
  found_on, reload_as_it_is, reload_with, send, sign_in_as, try_password, with_file, with_server,
}
import ../samples {
  empty_file, entry, example_file, file_of, file_of_members, member_name, with_entries,
  with_new_password,
}

with scenarios

// Sends a request, and reads nothing.
fn send_only(connection: Str, bytes: [u8]) {
  expect write_bytes(connection, bytes, 0s).bytes().is_empty()
  wait(100ms)
}

test "a city that's made private is hidden from the reload on, and not before" {
  file = example_file()
  london = equals("city", "london")
  with_file(file, () => {
    expect send("ada", sign_in_as("ada")) == ["bind 0"]
    expect found_on("anonymous", london) == "ada" and found_on("ada", london) == "ada"
    scenarios.write_file("alumni.json", file.replace(`"city": "public"`, `"city": "private"`))
    wait(30s)
    expect found_on("anonymous", london) == "ada" and found_on("ada", london) == "ada"

    expect reload_as_it_is() == "reload 1: ok, entries: 5"
    expect found_on("anonymous", london) == "" and found_on("anonymous", negated(london)) == ""
    expect send("anonymous", client.compare("uid=ada,{people}", "city", "London")) == ["compare 50"]
    expect found_on("ada", london) == "ada"
  })
}

test "a file with no entries leaves just the root, which names no tree until there's one again" {
  all = present("objectClass")
  root = search(all, ["+"], base: "", scope: 0)
  supported = "supportedLDAPVersion=3 supportedControl={client.sort_oid}"
  with_server(() => {
    expect reload_with(empty_file) == "reload 1: ok, entries: 0"
    expect send("a", root) == [" {supported}", "search 0"]
    expect send("a", search(all, base: "", scope: 2)) == ["search 0"]
    expect send("a", search(all)) == ["search 32"]

    expect reload_with(example_file()) == "reload 2: ok, entries: 5"
    expect send("a", root) == [" namingContexts={client.top} {supported}", "search 0"]
  })
}

test "callers who act during a reload get one file's answer, and never each other's" {
  file = example_file()
  changed = with_entries(with_new_password(file, 3), [0, 1, 4, 2, 3]).replace("London", "Oslo")
  members = ["ada", "ben", "cleo"]
  before: List<List<Text>> = [
    ["uid=ada city=London", "uid=ben city=Zürich", "search 0"],
    ["uid=ada city=London", "uid=ben city=Zürich", "search 0"],
    ["uid=ada city=London", "uid=ben city=Zürich", "uid=cleo city=London", "search 0"],
  ]
  after: List<List<Text>> = [
    ["uid=ada city=Oslo", "uid=ben city=Zürich", "search 0"],
    ["uid=ada city=Oslo", "search 0"],
    ["uid=cleo city=Oslo", "uid=ada city=Oslo", "uid=ben city=Zürich", "search 0"],
  ]
  request = search(present("city"), ["city"])
  with_file(file, () => {
    for uid in members { expect send(uid, sign_in_as(uid)) == ["bind 0"] }
    (line, answers) = simulate(only: [], () => {
      tasks.all(() => reload_with(changed), () => tasks.map(members, uid => send(uid, request)))
    })

    expect line == "reload 1: ok, entries: 5"
    for at, uid in members {
      expect answers[at] == before[at] or answers[at] == after[at]
      expect send(uid, request) == after[at]
    }
  })
}

test "members stay themselves when entries and attributes move, and one who has left is anonymous" {
  file = example_file()
  declared = json.parse(file).at("attributes")
  backward =
    declared.entries().map(pair => "{json.quote(pair.name)}:{pair.value.json()}").reversed()
  changed = with_entries(file, [0, 1, 4, 3])
    .replace("uid=cleo", "UID=Cleo")
    .replace(declared.json(), "\{{backward.join(",")}}")
  with_file(file, () => {
    for uid in ["ada", "ben", "cleo"] { expect send(uid, sign_in_as(uid)) == ["bind 0"] }
    expect reload_with(changed) == "reload 1: ok, entries: 4"
    expect found_on("ada", present("city")) == ""
    expect found_on("ben", present("city")) == "ben"
    expect found_on("cleo", present("city")) == "UID=Cleo ben"
    expect send("cleo", search(equals("uid", "cleo"), ["cn", "city"]))
      == ["UID=Cleo city=London cn=Cleo Tanaka", "search 0"]
  })
}

test "a new password signs its member out, and putting the old one back signs nobody in" {
  file = example_file()
  mail = present("mail")
  with_file(file, () => {
    for connection in ["first", "second"] {
      expect send(connection, sign_in_as("ben")) == ["bind 0"]
      expect found_on(connection, mail) == "ben"
    }

    expect reload_with(with_new_password(file, 3)) == "reload 1: ok, entries: 5"
    expect found_on("first", mail) == ""
    expect send("third", sign_in_as("ben")) == ["bind 49"]
    expect send("third", bind("uid=ben,{people}", "a new password")) == ["bind 0"]
    expect found_on("third", mail) == "ben"

    expect reload_with(file) == "reload 2: ok, entries: 5"
    for connection in ["first", "second", "third"] { expect found_on(connection, mail) == "" }
    expect send("second", sign_in_as("ben")) == ["bind 0"]
    expect found_on("second", mail) == "ben"
  })
}

test "a bind that's under way as its password is replaced leaves the connection anonymous" {
  file = file_of_members(300).replace(`"cn": "public"`, `"cn": "public", "objectClass": "members"`)
  is_put_back = each(false, true)
  with_file(file, () => {
    // After a flood, binds wait in line.
    _ = try_password("guesser", "a guess", 1, 220)
    for at in 0..20 {
      _ = write_bytes("guesser-{at}", bind(member_name(221 + at), "a guess"), 0s)
    }

    send_only("member", bind(member_name(300), "a long password"))
    expect reload_with(with_new_password(file, 300)) == "reload 1: ok, entries: 301"
    expect write_bytes("member", [], 10ms).bytes().is_empty()
    if is_put_back { expect reload_with(file) == "reload 2: ok, entries: 301" }
    expect describe(write_bytes("member", [], 10s).bytes()) == ["bind 0"]
    expect send("member", search(present("objectClass"), base: "dc=example")) == ["search 0"]
  })
}

test "a reload neither resets a count of wrong passwords nor moves it" {
  file = example_file()
  swapped = with_entries(file, [0, 1, 3, 2, 4])
  changed = if each(false, true) { with_new_password(swapped, 3) } else { swapped }
  with_file(file, () => {
    started = checkpoint().at
    guesses = List.filled_by(5, i => bind("uid=ada,{people}", "guess {i}")).join([])
    expect send("a", guesses) == List<Text>.filled(5, "bind 49")
    expect reload_with(changed) == "reload 1: ok, entries: 5"
    expect checkpoint().at - started < 1000
    expect send("a", bind("uid=ada,{people}", "guess 5")) == ["bind 51"]
    expect send("a", sign_in_as("ben")) == ["bind 0"]
  })
}

// Everyone's cn is the same word, many times over. All of them together are far more than a
// connection can hold.
fn file_of_long_names(word: Str) -> Text {
  file_of(List.filled_by(300, i => {
    entry(member_name(i + 1), [("uid", ["m{i + 1}"]), ("cn", [word.repeat(300)])])
  }))
}

fn ask_for_names(filter: [u8]) -> List<u8> { search(filter, ["cn"], base: "dc=example") }

test "a request that's under way finishes from the old file, and the next is from the new one" {
  with_file(file_of_long_names("Old"), () => {
    send_only("slow", ask_for_names(present("uid")) + ask_for_names(equals("uid", "m7")))
    expect reload_with(file_of_long_names("New")) == "reload 1: ok, entries: 301"
    wait(9500ms)
    expect send("slow", [])
      == List.filled_by(300, i => "{member_name(i + 1)} cn={"Old".repeat(300)}")
        + ["search 0", "{member_name(7)} cn={"New".repeat(300)}", "search 0"]
    wait(5s)
    expect send("slow", bind("", "")) == ["bind 0"]
  })
}

test "a request that's still under way 10 s after a reload loses its connection, and no other does" {
  with_file(file_of_long_names("Old"), () => {
    lookup = ask_for_names(equals("uid", "m7"))
    expect send("idle", lookup).size == 2 and send("partway", lookup[..10]) == []
    send_only("slow", ask_for_names(present("uid")) + lookup)
    expect reload_with(file_of_long_names("New")) == "reload 1: ok, entries: 301"
    send_only("later", ask_for_names(present("uid")))
    wait(10_200ms)

    cut_short = write_bytes("slow", [], 1s)
    expect cut_short.is_closed() and cut_short.bytes().size < 100_000
    expect not cut_short.bytes().contains("New")
    new_answer = ["{member_name(7)} cn={"New".repeat(300)}", "search 0"]
    expect send("idle", lookup) == new_answer and send("partway", lookup[10..]) == new_answer
    expect send("later", []).size == 301
  })
}

test "the next reload waits for a slow reader, so that old files don't pile up" {
  file = file_of_long_names("Old")
  with_file(file, () => {
    send_only("slow", ask_for_names(present("uid")))
    since = checkpoint()
    expect reload_with(file) == "reload 1: ok, entries: 301"
    expect reload_with(file) == "reload 2: ok, entries: 301"
    expect 10_000 <= checkpoint().at - since.at < 10_500
  })
}

test "a slow reader that leaves doesn't hold up the next reload" {
  file = file_of_long_names("Old")
  with_file(file, () => {
    send_only("slow", ask_for_names(present("uid")))
    since = checkpoint()
    expect reload_with(file) == "reload 1: ok, entries: 301"
    close("slow")
    expect reload_with(file) == "reload 2: ok, entries: 301"
    expect checkpoint().at - since.at < 1000
  })
}
