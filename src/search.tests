import ./client { people, top }
import ./directory_file
import ./samples { example }
import ./sorting { SortKey }

fn named(text: Str) -> Name { Name.parse(text) else panic("not a name") }

fn everything_in(base: Str, scope: Scope = :subtree) -> Search {
  Search {
    base: named(base),
    scope,
    filter: :all_of([]),
    size_limit: none,
    attributes: [],
    omits_values: false,
  }
}

// Lists the first value in each name, and "…" if there were more than the size limit.
fn found(search: Search, caller: Caller = Caller.anonymous()) -> Text? {
  alumni = directory_file.parse(example)
  matches = try search.find(alumni, caller)
  var words =
    matches.ids.map(id => copy alumni.entries[id].spelling.split_in(ascii_set("=,")).list()[1])
  if matches.exceeds_limit { words.push("…") }
  words.join(" ")
}

fn id_of(attribute: Str) -> AttributeId {
  directory_file.parse(example).schema.find(attribute) else panic("not declared")
}

fn member(uid: Str) -> Caller {
  Caller.member(
    directory_file.parse(example).find(named("uid={uid},{people}")) else panic("no one")
  )
}

test "each scope covers its part of the tree" {
  expect found(everything_in(people, :base)) == "people"
  expect found(everything_in(top, :children)) == "people"
  expect found(everything_in(people, :children)) == "ada ben cleo"
  expect found(everything_in(people, :subtree)) == "people ada ben cleo"
  expect found(everything_in("uid=ben,{people}", :children)) == ""
  expect found(everything_in("ou=pets,{top}", each(Scope.all))) is none
}

test "the size limit is only exceeded if there's one more match" {
  expect found(Search { ..everything_in(people, :children), size_limit: 2 }) == "ada ben …"
  expect found(Search { ..everything_in(people, :children), size_limit: 3 }) == "ada ben cleo"
}

test "a hidden match isn't returned, and doesn't count toward the size limit" {
  londoners = Search {
    ..everything_in(top),
    filter: :item(id_of("city"), :equals(" london ")),
    size_limit: 1,
  }

  expect found(londoners, each(Caller.anonymous(), member("ben"))) == "ada"
  expect found(londoners, member("cleo")) == "ada …"
}

test "hidden and empty attributes are left out alike, with or without values" {
  alumni = directory_file.parse(example)
  cleo = member("cleo").signed_in_as else panic("not signed in")
  omits_values = each(false, true)
  attributes: List<AttributeId> = [id_of("uid"), id_of("city"), id_of("employer")]
  search = Search { ..everything_in(top), attributes, omits_values }
  expect search.show(cleo, alumni, member("ben")).attributes.map(shown => shown.name) == ["uid"]
  expect search.show(cleo, alumni, member("cleo")).attributes == [
    ShownAttribute { name: "uid", values: if omits_values { [] } else { [Value("cleo")] } },
    ShownAttribute { name: "city", values: if omits_values { [] } else { [Value("London")] } },
  ]
}

fn members_by(attribute: Str, is_reversed: Bool = false) -> Search {
  key = SortKey { attribute: id_of(attribute), is_reversed }
  Search { ..everything_in(people, :children), sort: :by(key) }
}

test "a sort keeps ties in the file's order, in either direction" {
  expect found(members_by("graduationYear")) == "ada ben cleo"
  expect found(members_by("graduationYear", is_reversed: true)) == "cleo ada ben"
}

test "the size limit applies after sorting" {
  backward = members_by("cn", is_reversed: true)
  expect found(Search { ..backward, size_limit: 2 }) == "cleo ben …"
  expect found(Search { ..backward, size_limit: 3 }) == "cleo ben ada"
}

test "a hidden value is placed as no value is" {
  // Ada shows London to anyone, Ben shows Zürich to members, and Cleo keeps London private.
  expect found(members_by("city", is_reversed: true)) == "ben cleo ada"
  expect found(members_by("city"), member("ben")) == "ada ben cleo"
  expect found(members_by("city", is_reversed: true), member("ben")) == "cleo ben ada"
  expect found(members_by("city"), member("cleo")) == "ada cleo ben"
}
