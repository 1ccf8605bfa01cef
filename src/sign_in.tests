import ./schema { Schema }

type Uid = ada | ben | cleo
type Hash = first | second
data Row { uid: Uid, hash: Hash?, shouts: Bool }

// A repeated name is left out.
fn directory_of(rows: [Row]) -> Directory {
  var alumni = Directory(Schema())
  for row in rows {
    spelling = if row.shouts { "UID={row.uid.name.upper_ascii()}" } else { "uid={row.uid.name}" }
    id = alumni.add(Name.parse(spelling) else panic("not a name"), spelling, []) else continue
    if row.hash is some(hash) { alumni.set_password_hash(id, hash.name) }
  }

  alumni
}

fn name_of(caller: Caller, edition: Edition) -> Text? {
  edition.alumni.entries[try caller.signed_in_as].spelling.lower_ascii()
}

// The member signs in under the second file. One connection then makes a request under every file,
// and another only under the last.
test "a member stays signed in just while every file has their name and hash" (
  files: [[Row; 4]; 5],
) {
  member = files[1][0]
  hash = member.hash else return
  var edition = Edition.first(directory_of(files[0])).followed_by(directory_of(files[1]))
  silent = identity_of(Caller.member(0), edition)
  var active = silent, expected: Text? = "uid={member.uid.name}"
  for rows in files[2..] {
    edition = edition.followed_by(directory_of(rows))
    if rows.first_where(row => row.uid == member.uid)?.hash != hash { expected = none }
    expect name_of(silent.caller_in(edition), edition) == expected
    expect name_of(active.caller_in(edition), edition) == expected
    active = identity_of(active.caller_in(edition), edition)
  }
}
