import codec

fn named(text: Str) -> Name { Name.parse(text) else panic("not a name") }

test "a name is the same however it's spelled" {
  expect named("UID = Ada , dc=Example") == named("uid=ada,dc=example")
  expect named(`cn=Byron\, Ada`) == named(`cn=byron\2C ada`)
  expect named(`l=Z\c3\bcrich`) == named("l=ZÜRICH")
  expect named("cn=Ada+sn=Byron,dc=example") == named("sn=Byron+cn=Ada,dc=example")
}

test "an escaped separator is part of its value" {
  expect named(`cn=a\,dc=example`).depth() == 1
  expect named(`cn=a\+sn=b`) != named("cn=a+sn=b")
  expect named(`cn=a\+sn=b`).attributes() == ["cn"]
}

test "what isn't a name is refused" {
  expect Name.parse(each("ada", "=ada", "cn=a,", ",cn=a", "cn=a+", "c n=a", "cn=a;dc=b")) is none
  expect Name.parse(each(`cn=a\`, `cn=a\4`, `cn=a\zz`, `cn=\ff`, "cn=#04", "2.5.4.3=a")) is none
}

test "a name is within itself and those above it" {
  ada = named("uid=ada,ou=people,dc=example")
  expect ada.is_within(named(each("", "dc=example", "uid=ada,ou=people,dc=example")))
  expect not ada.is_within(
    named(each("ou=people", "dc=ample", "cn=x,uid=ada,ou=people,dc=example"))
  )
}

test "a name lists its attributes from the top down" {
  expect named("SN=Byron+cn=Ada,dc=example").attributes() == ["dc", "cn", "sn"]
}

test "any text can be a value, once it's escaped" (value: Text) {
  escaped = value.bytes.map(byte => "\\{codec.hex([byte])}").join("")
  expect named("cn={escaped},dc=example").attributes() == ["dc", "cn"]
  expect named("cn={escaped},dc=example").own_pairs()
    == [Pair { attribute: "cn", key: matching.key(value) }]
}
