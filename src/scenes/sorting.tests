// Searches that carry the sort control.
import tasks
import server/scenarios { write_bytes }
import ../ber
import ../client {
  bind, describe, equals, hex, people, present, search, sort_control, sort_key, top, with_controls,
}
import ../main { reload_with, send, sign_in_as, uids_found, with_file, with_server }
import ../samples { example_file }

with scenarios

fn members_with(controls: [u8], size_limit: i32 = 0) -> List<u8> {
  with_controls(search(present("objectClass"), size_limit: size_limit), controls)
}

fn by(attribute: Str, is_reversed: Bool = false) -> List<u8> {
  sort_control(sort_key(attribute, is_reversed))
}

fn sorted_on(connection: Str, attribute: Str, is_reversed: Bool = false) -> Text {
  uids_found(connection, members_with(by(attribute, is_reversed)), "search 0 sort 0")
}

test "a search is sorted by an attribute that it doesn't return, before its size limit" {
  control = client.control(client.sort_oid, true, ber.string(hex("3009 3007 0402636e 8101ff")))
  ask = [0, 2, 3].map(limit => {
    with_controls(search(present("objectClass"), ["uid"], size_limit: i32(limit)), control)
  })

  everyone: List<Text> = ["uid=cleo uid=cleo", "uid=ben uid=ben", "uid=ada uid=ada"]
  with_server(() => {
    reply = write_bytes("a", ask[0], 1s).bytes()
    expect describe(reply) == everyone + ["search 0 sort 0"]
    expect reply.ends_with(ber.string("1.2.840.113556.1.4.474") + hex("0405 3003 0a0100"))
    expect send("a", ask[1]) == everyone[..2] + ["search 4 sort 0"]
    expect send("a", ask[2]) == everyone + ["search 0 sort 0"]
  })
}

test "ties keep the file's order, and entries with no value are at the far end" {
  tree = search(present("objectClass"), base: top, scope: 2)
  with_server(() => {
    expect sorted_on("a", "graduationYear") == "ada ben cleo"
    expect sorted_on("a", "graduationYear", is_reversed: true) == "cleo ada ben"
    expect send("a", with_controls(tree, by("CN")))
      == ["uid=ada", "uid=ben", "uid=cleo", top, people, "search 0 sort 0"]
    expect send("a", with_controls(tree, by("CN", is_reversed: true)))
      == [top, people, "uid=cleo", "uid=ben", "uid=ada", "search 0 sort 0"]
  })
}

test "an entry is placed by its least value, and its values keep their order" {
  file = example_file()
  changed = file
    .replace(`["Ben Müller"]`, `["Zed Müller", "aaron müller"]`)
    .replace(`["Cleo Tanaka"]`, `["ADA  BYRON"]`)
  with_file(file, () => {
    expect reload_with(changed) == "reload 1: ok, entries: 5"
    expect sorted_on("a", "cn") == "ben ada cleo"
    expect sorted_on("a", "cn", is_reversed: true) == "ada cleo ben"
    expect send("a", with_controls(search(equals("uid", "ben"), ["cn"]), by("cn")))
      == ["uid=ben cn=Zed Müller|aaron müller", "search 0 sort 0"]
  })
}

test "an empty value is the least, and values that match alike are both returned" {
  file = example_file()
    .replace(`["Ada Okafor", "Ada Byron"]`, `["Zed", "zed"]`)
    .replace(`["Cleo Tanaka"]`, `[""]`)
  with_file(file, () => {
    reply = write_bytes("a", with_controls(search(present("cn"), ["cn"]), by("cn")), 1s).bytes()
    expect describe(reply)
      == ["uid=cleo cn=", "uid=ben cn=Ben Müller", "uid=ada cn=Zed|zed", "search 0 sort 0"]

    // That line would be the same if Cleo had no value.
    expect reply.contains(ber.string("cn") + hex("3102 0400"))
  })
}

test "callers who sort at once each get the order of what they may see" {
  with_server(() => {
    for uid in ["ben", "cleo"] { expect send(uid, sign_in_as(uid)) == ["bind 0"] }
    orders = simulate(only: [], () => tasks.map(["cleo", "ben", "anonymous"], caller => {
      (sorted_on(caller, "city"), sorted_on(caller, "city", is_reversed: true))
    }))

    expect orders[0] == ("ada cleo ben", "ben ada cleo")
    expect orders[1] == ("ada ben cleo", "cleo ben ada")
    expect orders[2] == ("ada ben cleo", "ben cleo ada")
  })
}

test "a sort succeeds when nobody matches, and beside a control that isn't critical" {
  with_server(() => {
    expect send("a", with_controls(search(equals("uid", "zed")), by("cn"))) == ["search 0 sort 0"]

    // The criticality may be left out, and the direction may be given as false.
    forward = ber.string(hex("3009 3007 0402636e 810100"))
    controls =
      client.control("1.2.3.4", false) + ber.sequence(ber.string(client.sort_oid) + forward)
    expect send("a", members_with(controls))
      == ["uid=ada", "uid=ben", "uid=cleo", "search 0 sort 0"]
  })
}

test "a sort that can't be done fails the search only if it's critical" {
  is_critical = each(false, true)
  backward = sort_key("cn", is_reversed: true)
  rule = ber.element(0x80, "2.5.13.3")
  (controls, sort_result) = each(
    (sort_control(sort_key("shoeSize"), is_critical), 16),
    (sort_control(sort_key("supportedLDAPVersion"), is_critical), 16),
    (sort_control(hex("3003 0401ff"), is_critical), 16),
    (sort_control([], is_critical), 53),
    (sort_control(backward + sort_key("uid"), is_critical), 53),
    (sort_control(sort_key("shoeSize") + backward, is_critical), 53),
    (sort_control(ber.sequence(ber.string("shoeSize") + rule), is_critical), 53),
    (sort_control(ber.sequence(ber.string("cn") + hex("8101ff") + rule), is_critical), 53),
    (sort_control(hex("3006 0402636e 8100"), is_critical), 53),
    (sort_control(hex("3004 0405636e"), is_critical), 53),
    (client.control(client.sort_oid, is_critical), 53),
    (client.control(client.sort_oid, is_critical, ber.string("")), 53),
    (client.control(client.sort_oid, is_critical, ber.string(ber.sequence(backward) + [0])), 53),
    (sort_control(backward, is_critical) + sort_control(backward, false), 53),
    (sort_control(sort_key("shoeSize"), false) + sort_control(backward, is_critical), 53),
  )
  with_server(() => {
    (whole, limited) = (send("a", members_with(controls)), send("a", members_with(controls, 1)))
    if is_critical {
      expect whole == ["search 12 sort {sort_result}"] and limited == whole
    } else {
      expect whole == ["uid=ada", "uid=ben", "uid=cleo", "search 0 sort {sort_result}"]
      expect limited == ["uid=ada", "search 4 sort {sort_result}"]
    }
  })
}

test "a search that fails for another reason has no sort result" {
  control = sort_control(sort_key(each("cn", "shoeSize")), each(false, true))
  all = present("objectClass")
  with_server(() => {
    expect send("a", members_with(client.control("1.2.3.4", true) + control)) == ["search 12"]
    expect send("a", members_with(control + client.control("1.2.3.4", true))) == ["search 12"]
    expect send("a", with_controls(search(all, base: "ou=pets,{top}"), control))
      == ["search 32 {top}"]
    expect send("a", with_controls(search(all, base: "people"), control)) == ["search 34"]
    expect send("a", with_controls(search(all, scope: 3), control)) == ["search 2"]
  })
}

test "on any other operation, a sort control is like an unknown one" {
  compare = client.compare("uid=ada,{people}", "city", "London")
  with_server(() => {
    expect send("a", with_controls(compare, by("cn"))) == ["compare 12"]
    expect send("a", with_controls(compare, sort_control(sort_key("cn"), false))) == ["compare 6"]
    expect send("a", with_controls(bind("", ""), by("cn"))) == ["bind 12"]
  })
}
