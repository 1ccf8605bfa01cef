const printed =
  "$argon2id$v=19$m=7168,t=5,p=1$P8DVHHJ1RYh+cqubU8w1ZQ$FDN/SSFWuR5GVqrf1VFmWnxgMrFKBl+dhwTjQ9Ewk44"

test "what hash-password printed is a hash" { expect is_well_formed(printed) }

test "a hash that was cut short or lost a character is refused" {
  at = each(0..printed.size)
  expect not is_well_formed(printed[..at])
  expect not is_well_formed(printed[..at] + printed[at + 1..])
}

test "a hash with something added or changed is refused" {
  expect not is_well_formed(printed + each("\n", " ", "A", "=", "$"))
  expect not is_well_formed(each(" ", "\{ARGON2}") + printed)
  (from, to) = each(("argon2id", "argon2i"), ("m=7168", "m=0"), ("/", "_"), ("+", " "), ("Q", "é"))
  expect not is_well_formed(printed.replace(from, to))
}
