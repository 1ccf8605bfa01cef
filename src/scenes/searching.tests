// Searches and compares: what they find, and what they show of it.
import server/scenarios
import ../ber
import ../client { all_of, any_of, equals, hex, like, negated, people, present, search, top }
import ../main { found_on, search_top, send, sign_in_as, with_file, with_server }
import ../samples { entry, file_of, file_of_members, member_name }

with scenarios

fn found_by(filter: [u8]) -> Text { found_on("anonymous", filter) }

test "each kind of filter finds its entries" {
  with_server(() => {
    expect found_by(equals("CN", "ADA  byron")) == "ada"
    expect found_by(equals("cn", "ada byron", tag: 0xa8)) == "ada"
    expect found_by(present("objectClass")) == "ada ben cleo"
    expect found_by(like("cn", "*MÜL*")) == "ben"
    expect found_by(like("cn", "c*o*ka")) == "cleo"
    expect found_by(all_of(equals("graduationYear", "2009") + like("uid", "*n"))) == "ben"
    expect found_by(any_of(equals("uid", "cleo") + equals("uid", "ada"))) == "ada cleo"
    expect found_by(negated(equals("graduationYear", "2009"))) == "cleo"
  })
}

test "a test that's hidden, unknown or unsupported finds nobody, even when negated" {
  filter = each(
    present("employer"),
    equals("employer", "Alpine Rail"),
    like("employer", "a*"),
    present("pet"),
    present("employer;binary"),
    equals("cn", hex("ff")),
    equals("graduationYear", "2010", tag: 0xa5),
    ber.element(0xa9, ber.element(0x83, "Alpine Rail")),
  )
  with_server(() => {
    expect found_by(filter) == ""
    expect found_by(negated(filter)) == ""
    expect found_by(any_of(filter + equals("uid", "ben"))) == "ben"
    expect found_by(negated(all_of(filter + equals("uid", "ben")))) == "ada cleo"
  })
}

test "a substring filter's pieces have to come in its order" {
  file = file_of([
    entry("uid=a,dc=example", [("uid", ["a"]), ("cn", ["Ada Mary King"])]),
    entry("uid=b,dc=example", [("uid", ["b"]), ("cn", ["Mary Ada King"])]),
  ])

  with_file(file, () => {
    expect search_top(like("cn", "*ada*mary*")) == ["uid=a,dc=example", "search 0"]
    expect search_top(like("cn", "*mary*ada*")) == ["uid=b,dc=example", "search 0"]
  })
}

test "a filter may have 1,000 parts, nested 100 deep" {
  with_server(() => {
    ada = equals("uid", "ada")
    expect found_by(any_of((List.filled(999, ada)).join([]))) == "ada"
    expect send("a", search(any_of((List.filled(1000, ada)).join([])))) == ["search 11"]

    var nested = copy ada
    for _ in 1..100 { nested = all_of(nested) }
    expect found_by(nested) == "ada"
    expect send("a", search(all_of(nested))) == ["search 11"]
  })
}

test "a search keeps to its base, scope and size limit" {
  with_server(() => {
    all = present("objectClass")
    expect send("a", search(all, base: "DC=Alumni, DC=Example", scope: 0)) == [top, "search 0"]
    expect send("a", search(all, base: top, scope: 1)) == [people, "search 0"]
    expect send("a", search(all, scope: 2, size_limit: 2)) == [people, "uid=ada", "search 4"]
    expect send("a", search(all, base: "cn=x,uid=zed,{people}")) == ["search 32 {people}"]
    expect send("a", search(all, base: "dc=elsewhere")) == ["search 32"]
    expect send("a", search(all, base: "people")) == ["search 34"]
    expect send("a", search(all, scope: 3)) == ["search 2"]
    expect send("a", search(all, size_limit: -1)) == ["search 2"]
  })
}

test "a size limit in the hundreds gives the first entries, and says if there are more" {
  everyone = List.filled_by(300, i => member_name(i + 1))
  with_file(file_of_members(300), () => {
    expect search_top(present("uid"), size_limit: 128) == everyone[..128] + ["search 4"]
    expect search_top(present("uid"), size_limit: 299) == everyone[..299] + ["search 4"]
    expect search_top(present("uid"), size_limit: 300) == everyone + ["search 0"]
    expect search_top(present("uid"), size_limit: 2_147_483_647) == everyone + ["search 0"]
  })
}

test "the root says where the tree begins, and isn't part of it" {
  with_server(() => {
    all = present("objectClass")
    expect send("a", search(all, [], base: "", scope: 0)) == [" objectClass=top", "search 0"]
    expect send("a", search(all, ["+"], base: "", scope: 0)) == [
      " namingContexts={top} supportedLDAPVersion=3 supportedControl=1.2.840.113556.1.4.473",
      "search 0",
    ]
    expect send("a", search(all, base: "", scope: 2, size_limit: 2)) == [top, people, "search 4"]
  })
}

test "a search returns the attributes that it asks for and may see" {
  with_server(() => {
    ada = equals("uid", "ada")
    whole =
      "uid=ada objectClass=person uid=ada cn=Ada Okafor|Ada Byron graduationYear=2009 city=London"
    expect send("a", search(ada, [])) == [whole, "search 0"]
    expect send("a", search(ada, ["*", "mail"])) == [whole, "search 0"]
    expect send("a", search(ada, ["CITY", "city", "mail", "pet"]))
      == ["uid=ada city=London", "search 0"]
    expect send("a", search(ada, ["city", "mail"], types_only: true))
      == ["uid=ada city=", "search 0"]
  })
}

test "a compare can't confirm a guess at a hidden value" {
  with_server(() => {
    (ada, cleo) = ("uid=ada,{people}", "uid=cleo,{people}")
    expect send("a", client.compare(ada, "city", "LONDON")) == ["compare 6"]
    expect send("a", client.compare(ada, "city", "Paris")) == ["compare 5"]
    expect send("a", client.compare(ada, "employer", "Analytical Engines")) == ["compare 50"]
    expect send("a", client.compare(ada, "employer", "Alpine Rail")) == ["compare 50"]
    expect send("a", client.compare(cleo, "employer", "Alpine Rail")) == ["compare 50"]
    expect send("a", client.compare(ada, "pet", "cat")) == ["compare 17"]
    expect send("a", client.compare("uid=zed,{people}", "city", "Paris")) == ["compare 32 {people}"]
    expect send("a", sign_in_as("ada")) == ["bind 0"]
    expect send("a", client.compare(ada, "employer", "Analytical Engines")) == ["compare 6"]
  })
}
