// Who a bind makes a caller, and the hashes that it's checked against.
import sim
import tasks
import server/account
import server/scenarios
import ../client { bind, hex, negated, people, present, search }
import ../main {
  adas_own_details, adas_public_details, details_of, send, sign_in_as, with_file, with_server,
  without_server,
}
import ../samples { adas_hash, entry, example, example_file, file_of }

with scenarios

test "members see their own hidden attributes, and what others share with members" {
  with_server(() => {
    expect send("ada", bind("UID=Ada, {people}", "ada-example-password")) == ["bind 0"]
    expect send("ada", details_of("ada")) == [adas_own_details, "search 0"]
    expect send("ada", details_of("ben"))
      == ["uid=ben city=Zürich employer=Alpine Rail mail=ben@rail.example", "search 0"]
    expect send("ada", details_of("cleo")) == ["uid=cleo", "search 0"]
    expect send("ada", search(negated(present("employer")))) == ["search 0"]
    expect send("cleo", sign_in_as("cleo")) == ["bind 0"]
    expect send("cleo", search(negated(present("employer")))) == ["uid=cleo", "search 0"]
    expect send("anonymous", details_of("ben")) == ["uid=ben", "search 0"]
  })
}

test "after any other bind, a member is no longer signed in" {
  (second_bind, answer) = each(
    (bind("", ""), "bind 0"),
    (bind("uid=ada,{people}", "wrong"), "bind 49"),
    (bind("uid=ada,{people}", "ben-example-password"), "bind 49"),
    (bind("uid=zed,{people}", "ada-example-password"), "bind 49"),
    (bind(people, "ada-example-password"), "bind 49"),
    (bind("", "ada-example-password"), "bind 49"),
    (bind("uid=ada,{people}", ""), "bind 53"),
    (bind("ada", "ada-example-password"), "bind 34"),
    (client.with_paging(sign_in_as("ada"), true), "bind 12"),
  )
  with_server(() => {
    expect send("a", sign_in_as("ada")) == ["bind 0"]
    expect send("a", second_bind) == [answer]
    expect send("a", details_of("ada")) == [adas_public_details, "search 0"]
    expect send("a", details_of("ben")) == ["uid=ben", "search 0"]
  })
}

test "a password opens its own member's entry and no other, even just after it was used" {
  members = ["ada", "ben", "cleo"]
  with_server(() => {
    // The server library remembers a right password for a while, so each is used first.
    for uid in members { expect send("a", sign_in_as(uid)) == ["bind 0"] }
    for uid in members {
      for owner in members {
        answer = send("a", bind("uid={uid},{people}", "{owner}-example-password"))
        expect answer == [if owner == uid { "bind 0" } else { "bind 49" }]
      }
    }
  })
}

test "a password has to be exact, and its hash isn't one" {
  file = example_file()
  right = "ada-example-password"
  wrong = each(
    right.upper_ascii(),
    "{right} ",
    " {right}",
    "{right}\0",
    copy right[..19],
    adas_hash(file),
  )
  with_file(file, () => {
    expect send("a", sign_in_as("ada")) == ["bind 0"]
    expect send("a", bind("uid=ada,{people}", wrong)) == ["bind 49"]
  })
}

test "Jo Anne and Joanne are different members" {
  sim.fast_hashes()
  file = file_of([
    entry("cn=Jo Anne,dc=example", [("cn", ["Jo Anne"])], account.hash("a long password")),
    entry("cn=Joanne,dc=example", [("cn", ["Joanne"])]),
  ])

  with_file(file, () => {
    expect send("a", bind("cn=jo  anne,dc=example", "a long password")) == ["bind 0"]
    expect send("a", bind("cn=Joanne,dc=example", "a long password")) == ["bind 49"]
    expect send("a", search(present("cn"), ["cn"], base: "cn=Joanne,dc=example", scope: 0))
      == ["cn=Joanne,dc=example cn=Joanne", "search 0"]
  })
}

test "callers who act at once each get their own view" {
  requests: List<List<u8>> = [
    sign_in_as("ada") + details_of("ada"),
    sign_in_as("ben") + details_of("ada"),
    bind("uid=ada,{people}", "wrong") + details_of("ada"),
    sign_in_as("ada") + hex("3000") + details_of("ada"),
  ]
  with_server(() => {
    replies = simulate(only: [], () => tasks.map_index(4, i => send("client-{i}", requests[i])))
    expect replies[0] == ["bind 0", adas_own_details, "search 0"]
    expect replies[1] == ["bind 0", adas_public_details, "search 0"]
    expect replies[2] == ["bind 49", adas_public_details, "search 0"]
    expect replies[3] == ["bind 0", "notice 2", "closed"]
  })
}

test "hash-password wants one line with a good password" {
  without_server(() => {
    expect scenarios.run_command("hash-password", "a long password\n").exit_code == 0
    refused = scenarios.run_command("hash-password", each("", "short\n", "password one\ntwo\n"))
    expect refused.exit_code == 1 and refused.stdout == ""
  })
}

test "what hash-password prints loads, and signs its member in" {
  input = each("", "\u{feff}") + "a long password" + each("", "\n", "\r\n")
  without_server(() => {
    printed = scenarios.run_command("hash-password", input).stdout.trim()
    scenarios.write_file("alumni.json", example.replace(adas_hash(), printed))
    scenarios.start([])
    expect send("a", bind("uid=ada,{people}", "a long password")) == ["bind 0"]
  })
}
