// Small generated directories and requests, and a plain model of what a caller should get. It's
// written from SPEC.md and NOTES.md, and shares none of the server's rules.
import json
import ./ber
import ./client

pub type Word = ab | ba | aba
pub type Words = List<Word> where it.size <= 3
pub type Choice = public | members | private

pub table Topic | attribute: Str {
  city          | "city"
  employer      | "employer"
  class         | "objectClass"
}

const people = 5

// Person 0 is the top of the tree.
pub type Person = Int where 0 <= it < people

// Where the caller can't see `words`, the directory's twin has `other_words` instead.
pub data Detail { choice: Choice?, words: Words, other_words: Words }

// `details` has one for each topic. With `shouts`, the file spells their names in capitals.
pub data Member { above: Person, details: [Detail; 3], shouts: Bool }

// With no `usual_for_class`, the file doesn't declare objectClass.
pub data World { members: [Member; people], usual: [Choice; 2], usual_for_class: Choice? }

pub type Query =
  | anyone
  | has(Topic)
  | is_word(Topic, Word)
  | starts_with_a(Topic)
  | both(Query, Query)
  | either(Query, Query)
  | opposite(Query)

pub type Target = top | entry(Person) | missing_below(Person) | elsewhere
pub type Scope = subtree | children | base
pub type Wanted = star | unsaid | just(Topic, Topic) | no_attributes
pub type SizeLimit = i32 where 0 <= it <= 3

// With no topic, the attribute is one that isn't declared.
pub data Sort { topic: Topic?, is_reversed: Bool, is_critical: Bool }

// A large filter is searched for on another thread.
pub data Search {
  base: Target,
  scope: Scope,
  query: Query,
  wanted: Wanted,
  size_limit: SizeLimit,
  omits_values: Bool,
  is_large: Bool,
  sort: Sort?,
}

pub data Compare { target: Target, topic: Topic, word: Word }

pub type Bind = right(Person) | borrowed(Person, Person) | anonymous | version_2(Person) | skipped

// What a client does on its connection before its next bind.
pub data Visit { bind: Bind, searches: [Search; 3], compares: [Compare; 2] }

fn World.parent(self, person: Person) -> Person? {
  if person == 0 { none } else { @members[person].above % person }
}

fn World.is_at_or_below(self, person: Person, base: Person) -> Bool {
  person == base or (@parent(person) is some(parent) and @is_at_or_below(parent, base))
}

// People are numbered among their siblings, so the same uid turns up in different places.
fn World.name(self, person: Person) -> Text {
  parent = @parent(person) else return client.top
  var elders = 0
  for other in 0..person {
    if @parent(other) == parent { elders += 1 }
  }

  "uid={elders},{@name(parent)}"
}

// The attribute and value that the person's name begins with.
fn World.own_pair(self, person: Person) -> (Text, Text) {
  name = @name(person)
  (attribute, value) = name.cut(',').0.cut('=')
  (attribute, value else panic("not a pair"))
}

fn World.name_of(self, target: Target) -> Text {
  match target {
    :top => @name(0)
    :entry(person) => @name(person)
    :missing_below(person) => "uid=0,uid=nobody,{@name(person)}"
    :elsewhere => "uid=0,dc=example"
  }
}

table person_at(target: Target) -> Person? {
  :top           => 0
  :entry(person) => person
  else           => none
}

fn World.no_such_object(self, target: Target) -> Text {
  if target is :missing_below(person) { "32 {@name(person)}" } else { "32" }
}

fn World.is_hidden(self, person: Person, topic: Topic, caller: Person?) -> Bool {
  usual = if topic is :class { @usual_for_class else :public } else { @usual[Int(topic)] }
  choice = @members[person].details[Int(topic)].choice else usual
  caller != person and (choice is :private or (choice is :members and caller is none))
}

// The same directory, with other values wherever the caller can't see them.
pub fn World.twin(self, caller: Person?) -> World {
  var twin = copy self
  for person in 0..people {
    for topic in Topic.all {
      edit detail = twin.members[person].details[Int(topic)]
      if @is_hidden(person, topic, caller) { detail.words = detail.other_words }
    }
  }

  twin
}

fn password_of(person: Person) -> Text { "password {person}" }

pub fn passwords() -> List<Text> { List.filled_by(people, person => password_of(person)) }

// Takes a hash of each of the passwords.
pub fn World.file(self, hashes: [Text]) -> Text {
  var entries = List<Text>()
  for person, member in @members {
    var attributes = Map<Text, List<Text>>(), privacy = Map<Text, Text>()
    (own_attribute, own_value) = @own_pair(person)
    attributes[own_attribute] = [own_value]
    for topic in Topic.all {
      detail = member.details[Int(topic)]
      key = if member.shouts { topic.attribute.upper_ascii() } else { copy topic.attribute }
      if not detail.words.is_empty() { attributes[key] = detail.words.map(word => copy word.name) }
      if detail.choice is some(choice) { privacy[key] = choice.name }
    }

    entries.push(
      json.object()
        .put("name", @name(person))
        .put("password_hash", hashes[person])
        .put("attributes", attributes)
        .put("privacy", privacy)
        .finish()
    )
  }

  var levels = Map<Text, Text>()
  for attribute in ["dc", "uid"] { levels[attribute] = "public" }
  levels["city"] = @usual[0].name
  levels["employer"] = @usual[1].name
  if @usual_for_class is some(choice) { levels["objectClass"] = choice.name }
  "\{\"attributes\": {json.encode(levels)}, \"entries\": [{entries.join(",")}]}"
}

fn Query.encoded(self) -> List<u8> {
  match self {
    :anyone => client.all_of([])
    :has(topic) => client.present(topic.attribute)
    :is_word(topic, word) => client.equals(topic.attribute, word.name)
    :starts_with_a(topic) => client.like(topic.attribute, "a*")
    :both(left, right) => client.all_of(left.encoded() + right.encoded())
    :either(left, right) => client.any_of(left.encoded() + right.encoded())
    :opposite(inner) => client.negated(inner.encoded())
  }
}

fn World.encode_search(self, search: Search) -> List<u8> {
  padding = List.filled(if search.is_large { 30 } else { 0 }, client.any_of([])).join([])
  attributes: List<Str> = match search.wanted {
    :star => ["*"]
    :unsaid => []
    :just(first, second) => [first.attribute, second.attribute]
    :no_attributes => ["1.1"]
  }

  request = client.search(
    if search.is_large {
      client.any_of(padding + search.query.encoded())
    } else {
      search.query.encoded()
    },
    attributes,
    base: @name_of(search.base),
    scope: match search.scope {
      :base => 0
      :children => 1
      :subtree => 2
    },
    size_limit: search.size_limit,
    types_only: search.omits_values,
  )

  sort = search.sort else return request
  key = client.sort_key(sort.topic?.attribute else "shoeSize", sort.is_reversed)
  client.with_controls(request, client.sort_control(key, sort.is_critical))
}

pub fn World.encode(self, visit: Visit) -> List<u8> {
  bind: List<u8> = match visit.bind {
    :right(person) => client.bind(@name(person), password_of(person))
    :borrowed(person, lender) => client.bind(@name(person), password_of(lender))
    :anonymous => client.bind("", "")
    :version_2(person) => client.message(
      0x60,
      ber.integer(2) + ber.string(@name(person)) + ber.element(0x80, password_of(person)),
    )
    :skipped => []
  }

  bind
    + visit.searches.flat_map(search => @encode_search(search))
    + visit.compares.flat_map(
      compare => client.compare(
        @name_of(compare.target),
        compare.topic.attribute,
        compare.word.name,
      )
    )
}

pub fn Bind.caller_after(self, before: Person?) -> Person? {
  match self {
    :right(person) => person
    :borrowed(person, lender) if person == lender => person
    :borrowed(_, _) | :anonymous | :version_2(_) => none
    :skipped => before
  }
}

// Each person has a hash of their own, so they stay signed in just if their name is the same.
pub fn World.caller_after_reload(self, next: World, person: Person) -> Person? {
  if next.name(person) == @name(person) { person } else { none }
}

// Returns none if they're hidden.
fn World.values(self, person: Person, topic: Topic, caller: Person?) -> List<Text>? {
  if @is_hidden(person, topic, caller) { return none }
  words = @members[person].details[Int(topic)].words
  if topic is :class and words.is_empty() { ["top"] } else { words.map(word => copy word.name) }
}

// 1 is true, -1 is false and 0 is undefined.
fn World.score(self, person: Person, query: Query, caller: Person?) -> Int {
  match query {
    :anyone => 1
    :has(topic) => score_values(@values(person, topic, caller), _ => true)
    :is_word(topic, word) =>
      score_values(@values(person, topic, caller), value => value == word.name)
    :starts_with_a(topic) => score_values(@values(person, topic, caller), value => value[0] == 'a')
    :both(left, right) => min(@score(person, left, caller), @score(person, right, caller))
    :either(left, right) => max(@score(person, left, caller), @score(person, right, caller))
    :opposite(inner) => -@score(person, inner, caller)
  }
}

fn score_values(values: List<Text>?, passes: fn(Str) -> Bool) -> Int {
  if (values else return 0).any(value => passes(value)) { 1 } else { -1 }
}

fn World.describe(self, person: Person, search: Search, caller: Person?) -> Text {
  var line = @name(person)
  if search.wanted is :star | :unsaid {
    (attribute, value) = @own_pair(person)
    line.add(" {attribute}={if search.omits_values { "" } else { value }}")
  }

  for topic in Topic.all {
    is_wanted = match search.wanted {
      :star | :unsaid => true
      :just(first, second) => topic == first or topic == second
      :no_attributes => false
    }

    values = @values(person, topic, caller) else continue
    if not is_wanted or values.is_empty() { continue }
    line.add(" {topic.attribute}={if search.omits_values { "" } else { values.join("|") }}")
  }

  line
}

// Takes each value that there could be in turn, and the people whose least it is.
fn World.in_order(self, topic: Topic, is_reversed: Bool, caller: Person?) -> List<Person> {
  ascending: List<Text?> = ["ab", "aba", "ba", "top", none]
  var ordered = List<Person>()
  for wanted in if is_reversed { ascending.reversed() } else { copy ascending } {
    for person in 0..people {
      values = @values(person, topic, caller) else []
      least = ascending.first_where(value => value is some(text) and values.has(text)) else none
      if least == wanted { ordered.push(person) }
    }
  }

  ordered
}

fn World.answer_search(self, search: Search, caller: Person?) -> List<Text> {
  base = person_at(search.base) else return ["search {@no_such_object(search.base)}"]
  var order: List<Person> = [0, 1, 2, 3, 4], sort_result = ""
  if search.sort is some(sort) {
    if sort.topic is some(topic) {
      order = @in_order(topic, sort.is_reversed, caller)
      sort_result = " sort 0"
    } else {
      if sort.is_critical { return ["search 12 sort 16"] }
      sort_result = " sort 16"
    }
  }

  var lines = List<Text>()
  for person in order {
    is_in_scope = match search.scope {
      :base => person == base
      :children => @parent(person) == base
      :subtree => @is_at_or_below(person, base)
    }

    if is_in_scope and @score(person, search.query, caller) == 1 {
      lines.push(@describe(person, search, caller))
    }
  }

  if 0 < search.size_limit < lines.size {
    lines[..search.size_limit] + ["search 4{sort_result}"]
  } else {
    lines + ["search 0{sort_result}"]
  }
}

fn World.answer_compare(self, compare: Compare, caller: Person?) -> Text {
  person = person_at(compare.target) else return "compare {@no_such_object(compare.target)}"
  match @score(person, :is_word(compare.topic, compare.word), caller) {
    1 => "compare 6"
    -1 => "compare 5"
    else => "compare 50"
  }
}

// The lines that client.describe should give. `caller` is who the visit's bind leaves signed in.
pub fn World.answer(self, visit: Visit, caller: Person?) -> List<Text> {
  bind: List<Text> = match visit.bind {
    :borrowed(person, lender) if person != lender => ["bind 49"]
    :right(_) | :borrowed(_, _) | :anonymous => ["bind 0"]
    :version_2(_) => ["bind 2"]
    :skipped => []
  }

  bind
    + visit.searches.flat_map(search => @answer_search(search, caller))
    + visit.compares.map(compare => @answer_compare(compare, caller))
}
