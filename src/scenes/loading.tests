// Which files load, and the reason that the start, a check and a reload give for refusing one.
import json
import server/scenarios { checkpoint }
import ../client { equals, people, top }
import ../main {
  found_on, reload_as_it_is, reload_with, search_top, send, serve_command, sign_in_as, with_file,
  with_server, without_server,
}
import ../samples { empty_file, entry, example, example_file, file_of, with_entries }

with scenarios

// Starts the server on a file that it has to refuse, and returns the error. A check has to give the
// same one.
fn refusal_of(file: Str) -> Text {
  var stderr = ""
  without_server(() => {
    scenarios.write_file("alumni.json", file)
    since = checkpoint()
    ended = scenarios.run_command(serve_command.join(" "))
    expect ended.exit_code == 1 and ended.stdout == "" and not since.was_logged("listening")
    expect scenarios.run_command("check --directory alumni.json") == ended
    stderr = ended.stderr
  })

  stderr
}

// A reload has to give the same reason as the start and a check.
fn refusal_everywhere(file: Str) -> Text {
  stderr = refusal_of(file)
  with_server(() => {
    expect "{reload_with(file)}\n" == stderr.replace("error: ", "reload 1: refused: ")
  })

  stderr
}

test "check counts a good file's entries, even after a byte-order mark" {
  text = example.utf8_lossy()
  (file, count) = each((text, 5), ("\u{feff}{text}", 5), (empty_file, 0))
  without_server(() => {
    scenarios.write_file("alumni.json", file)
    ended = scenarios.run_command("check --directory alumni.json")
    expect ended == scenarios.CommandResult { stdout: "ok, entries: {count}\n" }
  })
}

test "a reload gives the same reason as a check" {
  broken: Text? = each(
    none,
    "",
    example_file().replace(`"privacy"`, `"privcy"`),
    example_file().replace(`["2014"]`, "2014"),
    example_file().replace("uid=ben,", "uid=ben\\n{"e".repeat(2000)},"),
  )
  with_server(() => {
    scenarios.remove_file("alumni.json")
    if broken is some(text) { scenarios.write_file("alumni.json", text) }
    checked = scenarios.run_command("check --directory alumni.json")
    expect checked.exit_code == 1 and checked.stdout == ""
    expect "{reload_as_it_is()}\n" == checked.stderr.replace("error: ", "reload 1: refused: ")
  })
}

test "a refused file changes no answer and no sign-in" {
  file = example_file()
  misspelled = with_entries(file.replace(`"city": "public"`, `"city": "privat"`), [0, 1, 2, 3])
  london = equals("city", "london")
  with_file(file, () => {
    expect send("cleo", sign_in_as("cleo")) == ["bind 0"]
    expect found_on("cleo", london) == "ada cleo"
    line = reload_with(misspelled)
    expect line.starts_with("reload 1: refused: ") and line.contains("uid=ada,{people}")
    expect line.contains("city") and not line.contains("London")
    expect found_on("cleo", london) == "ada cleo"

    scenarios.remove_file("alumni.json")
    expect reload_as_it_is().starts_with("reload 2: refused: ")
    expect found_on("cleo", london) == "ada cleo"
    for at, broken in ["", file.first_bytes(file.size / 2)] {
      expect reload_with(broken).starts_with("reload {at + 3}: refused: ")
      expect found_on("cleo", london) == "ada cleo"
    }

    expect reload_with(file) == "reload 5: ok, entries: 5"
    expect reload_with(file) == "reload 6: ok, entries: 5"
    expect found_on("cleo", london) == "ada cleo"
  })
}

test "a declaration is refused by its name" {
  (declaration, reason) = each(
    (`"first name": "public"`, `"first name" can't be the name of an attribute`),
    (`"CN": "public"`, "the attribute cn is declared already"),
  )
  first = `"objectClass": "public"`
  expect refusal_of(example_file().replace(first, "{declaration}, {first}")) == "error: {reason}\n"
}

const bens_choices = `{"mail": "members"}`

test "a bad name is refused with the name as the file has it, and what's wrong with it" {
  (name, words) = each(
    ("UID=Ada,{people}", "has the same name as an earlier one"),
    ("uid=ben,ou=pets,{top}", "has to come after its parent"),
    ("ben,{people}", "doesn't have a valid name"),
    ("pet=ben,{people}", "has the attribute pet, which isn't declared"),
  )
  expect refusal_of(example_file().replace("uid=ben,{people}", name))
    == "error: the entry \"{name}\" {words}\n"
}

test "a choice that hides part of a name, or is repeated, is refused by its attribute" {
  (choices, words) = each(
    (`{"uid": "members"}`, "can't hide uid, which everyone can read in its name"),
    (`{"mail": "members", "MAIL": "private"}`, "has the attribute MAIL twice"),
  )
  expect refusal_of(example_file().replace(bens_choices, choices))
    == "error: the entry \"uid=ben,{people}\" {words}\n"
}

test "a file with two mistakes is refused for one of them" {
  (ada, ben, stray) = ("uid=ada,{people}", "uid=ben,{people}", "uid=ada,ou=pets,{top}")
  misspelled = example_file().replace(`"employer": ["Analytical`, `"employr": ["Analytical`)
  misplaced = example_file().replace(ada, stray)
  (file, name, ending) = each(
    (
      misspelled.replace(`"public", "employer"`, `"public", "employr"`),
      ada,
      "at position 2 in its privacy choices",
    ),
    (
      misspelled.replace(bens_choices, `{"mail": "membrs"}`),
      ada,
      "at position 6 in its attributes",
    ),
    (misplaced.replace(bens_choices, `{"mail": "membrs"}`), ben, "as its level for mail"),
    (misplaced.replace(bens_choices, `{"mial": "members"}`), stray, "has to come after its parent"),
  )
  stderr = refusal_of(file)
  expect stderr.starts_with("error: the entry \"{name}\" ") and stderr.ends_with(" {ending}\n")
}

test "a value that's typed in place of an attribute's name is refused by its place" {
  (employer, choice) = (`"employer": ["Analytical Engines"]`, `"employer": "private"`)
  (right, slip, place) = each(
    (employer, `"Analytical Engines": ["employer"]`, "6 in its attributes"),
    (employer, `"employr": ["Analytical Engines"]`, "6 in its attributes"),
    (`"mail": ["ada@engines.example"]`, `"ada@engines.example": "mail"`, "7 in its attributes"),
    (choice, `"employr": "private"`, "2 in its privacy choices"),
    (choice, `"Analytical Engines": "private"`, "2 in its privacy choices"),
    (choice, `"Analytical Engines": "employer"`, "2 in its privacy choices"),
  )
  expect refusal_everywhere(example_file().replace(right, slip))
    == "error: the entry \"uid=ada,{people}\" has an undeclared attribute at position {place}\n"
}

test "an entry can't have one of the root's operational attributes, or a choice for one" {
  name = json.quote(each("supportedControl", "supportedLDAPVersion", "NAMINGCONTEXTS"))
  (right, slip, place) = each(
    (`"cn": ["Cleo Tanaka"]`, "{name}: [\"secret\"]", "3 in its attributes"),
    (`"cn": ["Cleo Tanaka"]`, "{name}: \"secret\"", "3 in its attributes"),
    (`"city": "private"`, "{name}: \"private\"", "1 in its privacy choices"),
  )
  expect refusal_everywhere(example_file().replace(right, slip))
    == "error: the entry \"uid=cleo,{people}\" has an undeclared attribute at position {place}\n"
}

test "check and serve name the entry and attribute whose values aren't a list" {
  stderr = refusal_of(example_file().replace(`["ben@rail.example"]`, `"ben@rail.example"`))
  expect stderr.contains("uid=ben,{people}") and stderr.contains(" mail ")
  expect not stderr.contains("ben@rail.example")
}

test "an entry that lacks the value in its name stops the server from starting" {
  attributes: List<(Text, List<Text>)> = each([], [("uid", [])], [("uid", ["ada2"])])
  stderr = refusal_of(file_of([entry("uid=ada,dc=example", attributes)]))
  expect stderr.contains("uid=ada,dc=example") and stderr.contains(" uid ")
  expect not stderr.contains("ada2")
}

test "the top entry needs the value in its name too" {
  stderr = refusal_of(file_of([]).replace(`["example"]`, `["other"]`))
  expect stderr.contains("dc=example") and stderr.contains(" dc ") and not stderr.contains("other")
}

test "the value in a name may be any of the entry's, in any spelling" {
  with_file(file_of([entry("uid=ada,dc=example", [("uid", ["lovelace", " ADA"])])]), () => {
    expect search_top(equals("uid", "ada"), ["uid", "dc"])
      == ["uid=ada,dc=example uid=lovelace| ADA", "search 0"]
  })
}

const byron = `cn=Byron\2C Ada+uid=ada,dc=example`

test "each pair in a name finds its entry, once its escapes are read" {
  with_file(file_of([entry(byron, [("cn", ["byron, ada"]), ("uid", ["ada"])])]), () => {
    expect search_top(equals("cn", "Byron, Ada")) == [byron, "search 0"]
    expect search_top(equals("uid", "ada")) == [byron, "search 0"]
  })
}

test "a name with two pairs is refused for the one that has no value" {
  (member, lacking, other) = each(
    (entry(byron, [("cn", ["Ada Byron"]), ("uid", ["ada"])]), " cn ", " uid "),
    (entry(byron, [("cn", ["byron, ada"])]), " uid ", " cn "),
  )
  stderr = refusal_of(file_of([member]))
  expect stderr.contains(lacking) and not stderr.contains(other)
  expect not stderr.contains("Ada Byron") and not stderr.contains("byron, ada")
}
