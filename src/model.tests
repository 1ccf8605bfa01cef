// Small generated directories and filters, and a plain model of what a caller should get. It's
// written from SPEC.md, and shares none of the server's rules.
import json
import ./client { people }

pub type Word = ab | ba | aba
pub type Choice = public | members | private
pub type Topic = city | employer
pub type Person = Int where 0 <= it <= 2

// Where the caller can't see `words`, the directory's twin has `other_words` instead.
pub data Detail { choice: Choice?, words: List<Word>, other_words: List<Word> }

pub data Member { city: Detail, employer: Detail }

pub type Query =
  | has(Topic)
  | is_word(Topic, Word)
  | starts_with_a(Topic)
  | both(Query, Query)
  | either(Query, Query)
  | opposite(Query)

pub data World { members: [Member; 3], caller: Person? }

fn World.detail(self, person: Person, topic: Topic) -> Detail {
  if topic is :city { @members[person].city } else { @members[person].employer }
}

fn World.is_hidden(self, person: Person, topic: Topic) -> Bool {
  usual: Choice = if topic is :city { :public } else { :private }
  choice = @detail(person, topic).choice else usual
  @caller != person and (choice is :private or (choice is :members and @caller is none))
}

// Everyone has the same password.
pub fn World.file(self, password_hash: Str, is_twin: Bool) -> Text {
  var entries: List<Text> = ["\{\"name\": \"{people}\", \"attributes\": \{}}"]
  for person in 0..3 {
    var attributes = Map<Text, List<Text>>(), privacy = Map<Text, Text>()
    for topic in Topic.all {
      detail = @detail(person, topic)
      words = if is_twin and @is_hidden(person, topic) { detail.other_words } else { detail.words }
      if not words.is_empty() { attributes[topic.name] = words.map(word => copy word.name) }
      if detail.choice is some(choice) { privacy[topic.name] = choice.name }
    }

    entries.push(
      json.object()
        .put("name", "uid={person},{people}")
        .put("password_hash", password_hash)
        .put("attributes", attributes)
        .put("privacy", privacy)
        .finish()
    )
  }

  levels =
    `"dc": "public", "ou": "public", "uid": "public", "city": "public", "employer": "private"`
  "\{\"attributes\": \{{levels}}, \"entries\": [{entries.join(",")}]}"
}

pub fn Query.encoded(self) -> List<u8> {
  match self {
    :has(topic) => client.present(topic.name)
    :is_word(topic, word) => client.equals(topic.name, word.name)
    :starts_with_a(topic) => client.like(topic.name, "a*")
    :both(left, right) => client.all_of(left.encoded() + right.encoded())
    :either(left, right) => client.any_of(left.encoded() + right.encoded())
    :opposite(inner) => client.negated(inner.encoded())
  }
}

// 1 is true, -1 is false and 0 is undefined.
fn World.score(self, person: Person, query: Query) -> Int {
  match query {
    :has(topic) => @score_words(person, topic, _ => true)
    :is_word(topic, wanted) => @score_words(person, topic, word => word == wanted)
    :starts_with_a(topic) => @score_words(person, topic, word => word is :ab | :aba)
    :both(left, right) => min(@score(person, left), @score(person, right))
    :either(left, right) => max(@score(person, left), @score(person, right))
    :opposite(inner) => -@score(person, inner)
  }
}

fn World.score_words(self, person: Person, topic: Topic, passes: fn(Word) -> Bool) -> Int {
  if @is_hidden(person, topic) { return 0 }
  if @detail(person, topic).words.any(word => passes(word)) { 1 } else { -1 }
}

// The lines that client.describe should give for a search that asks for both topics.
pub fn World.answer(self, query: Query, size_limit: Int) -> List<Text> {
  var lines = List<Text>()
  for person in 0..3 {
    if @score(person, query) != 1 { continue }
    var line = "uid={person}"
    for topic in Topic.all {
      words = @detail(person, topic).words
      if @is_hidden(person, topic) or words.is_empty() { continue }
      line.add(" {topic.name}={words.map(word => word.name).join("|")}")
    }

    lines.push(line)
  }

  if 0 < size_limit < lines.size {
    lines[..size_limit] + ["search 4"]
  } else {
    lines + ["search 0"]
  }
}
