import ./privacy { Field, Level }

const city = 0
const owner = 7

fn profile_with(level: Level, cities: [Str]) -> Profile {
  Profile(owner, [Field { level, values: cities.map(text => Value(text)) }])
}

fn lives_in(name: Str) -> Filter { :item(city, :equals(matching.key(name))) }

// A filter that comes out as `wanted` for someone whose public city is Paris.
fn giving(wanted: Truth) -> Filter {
  match wanted {
    :yes => lives_in("paris")
    :no => lives_in("rome")
    :undefined => :unsupported
  }
}

fn for_parisian(filter: Filter) -> Truth {
  filter.evaluate(profile_with(:public, ["Paris"]), Caller.anonymous())
}

test "and takes the lower of its parts, or takes the higher, and undefined is in the middle" {
  order: List<Truth> = [:no, :undefined, :yes]
  (left, right) = (each(0..3), each(0..3))
  parts: List<Filter> = [giving(order[left]), giving(order[right])]
  expect for_parisian(:all_of(parts)) == order[min(left, right)]
  expect for_parisian(:any_of(parts)) == order[max(left, right)]
  expect for_parisian(:negation(parts[0])) == order[2 - left]
}

test "an empty and is true, and an empty or is false" {
  expect for_parisian(:all_of([])) == :yes
  expect for_parisian(:any_of([])) == :no
}

test "each level is open to its own callers" {
  callers = [Caller.anonymous(), Caller.member(owner + 1), Caller.member(owner)]
  answers = Level.all.map(level => {
    callers.map(caller => lives_in("paris").evaluate(profile_with(level, ["Paris"]), caller))
  })

  expect answers[0] == [:yes, :yes, :yes]
  expect answers[1] == [:undefined, :yes, :yes]
  expect answers[2] == [:undefined, :undefined, :yes]
}

test "a test of an empty attribute is false if that's shown, and undefined if it's hidden" {
  condition = each(Condition.present, :equals(" paris "), :substrings(Pattern("p", [], "")))
  filter = Filter.item(city, condition)
  expect filter.evaluate(profile_with(:public, []), Caller.anonymous()) == :no
  expect filter.evaluate(profile_with(:private, []), Caller.anonymous()) == :undefined
}

test "one matching value is enough" {
  expect lives_in("rome").evaluate(profile_with(:public, ["Paris", "Rome"]), Caller.anonymous())
    == :yes
}
