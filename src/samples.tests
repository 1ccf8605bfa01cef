// Directory files for the tests: the example, changed copies of it, and small ones that are built.
import json
import sim
import server/account

pub const example: [u8] = embed "../example/alumni.json"

// A simulation doesn't check real hashes, so this gives the example's members simulated ones.
pub fn example_file() -> Text {
  sim.fast_hashes()
  var text = example.utf8_lossy()
  for entry in json.parse(example).at("entries").items() {
    real_hash = entry.at("password_hash").opt_text() else continue
    uid = entry.at("attributes").at("uid").item(0).text()
    text = text.replace(real_hash, account.hash("{uid}-example-password"))
  }

  text
}

// The example's entries are the top, people, Ada, Ben and Cleo.
fn hash_of(file: [u8], entry: Int) -> Text {
  json.parse(file).at("entries").item(entry).at("password_hash").text()
}

pub fn adas_hash(file: [u8] = example) -> Text { hash_of(file, 2) }

pub fn with_new_password(file: Str, entry: Int) -> Text {
  file.replace(hash_of(file, entry), account.hash("a new password"))
}

// Keeps just the entries at these positions, in this order.
pub fn with_entries(file: Str, order: [Int]) -> Text {
  document = json.parse(file)
  entries = order.map(at => document.at("entries").item(at).json())
  json.object()
    .raw("attributes", document.at("attributes").json())
    .raw_list("entries", entries)
    .finish()
}

pub const empty_file = `{"attributes": {}, "entries": []}`

// A file of these entries, below a top entry named dc=example.
pub fn file_of(entries: [Text]) -> Text {
  all = [entry("dc=example", [("dc", ["example"])])] + entries
  levels = `{"dc": "public", "uid": "public", "cn": "public"}`
  "\{\"attributes\": {levels}, \"entries\": [{all.join(",")}]}"
}

pub fn entry(name: Str, attributes: [(Text, List<Text>)], password_hash: Text? = none) -> Text {
  json.object()
    .put("name", name)
    .put("attributes", Map.of_pairs(attributes))
    .put("password_hash", password_hash)
    .finish()
}

pub fn member_name(number: Int) -> Text { "uid=m{number},dc=example" }

// The members are numbered from 1, and all have the same password.
pub fn file_of_members(count: Size) -> Text {
  sim.fast_hashes()
  hash = account.hash("a long password")
  file_of(List.filled_by(count, i => entry(member_name(i + 1), [("uid", ["m{i + 1}"])], hash)))
}
