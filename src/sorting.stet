// Puts a search's matches in order of an attribute (RFC 2891).
import ./directory { Directory, look_alike }
import ./matching
import ./privacy { AttributeId, Caller, EntryId, Profile, Value, is_shown, stored_values }

pub const request_control = "1.2.840.113556.1.4.473"

pub type Sort = unasked | by(SortKey) | impossible(Obstacle, is_critical: Bool)

pub data SortKey { attribute: AttributeId, is_reversed: Bool }

pub type Obstacle =
  | unsupported  // anything but one control, with one plain key
  | undeclared   // an attribute that the file doesn't declare

// An entry, and the value that it's placed by.
data Place { id: EntryId, least: [u8]? }

pub fn SortKey.arrange(
  self,
  ids: [EntryId],
  directory: Directory,
  caller: Caller,
) -> List<EntryId> {
  proved require every id in ids { id < directory.entries.size }

  claim is_permutation(result, ids)
  claim result.sorted((a, b) => comes_before(a, b, self, directory, caller))

  var places = ids.map(id => {
    Place { id, least: least_value(directory.entries[id].profile, @attribute, caller) }
  })

  places.sort_with((a, b) => @puts_first(a, b))

  prove every a in places {
    every b in places {
      @puts_first(a, b) == comes_before(a.id, b.id, self, directory, caller)
    }
  } by {
    places_compare_as_promised(a, b, self, directory, caller)
  }

  places.map(place => place.id)
}

// An attribute that's hidden has no value, or an entry's place would give the value away.
fn least_value(profile: Profile, attribute: AttributeId, caller: Caller) -> [u8]? {
  claim is_least(result, seen_values(profile, attribute, caller))

  values = try profile.values_for(caller, attribute)
  least = try values.min_by(value => matching.sort_form(value.key))
  matching.sort_form(least.key)
}

fn SortKey.puts_first(self, a: Place, b: Place) -> Bool {
  if a.least == b.least { return a.id < b.id }
  left = a.least else return @is_reversed
  right = b.least else return not @is_reversed
  if @is_reversed { right < left } else { left < right }
}

spec fn seen_values(profile: Profile, attribute: Int, caller: Caller) -> [Value] {
  if is_shown(profile, caller, attribute) { stored_values(profile, attribute) } else { [] }
}

spec fn is_least(least: [u8]?, values: [Value]) -> Bool {
  form = least else return values.is_empty()
  (any value in values { matching.sort_form(value.key) == form })
    and every value in values { form <= matching.sort_form(value.key) }
}

// One of the first values is less than all of the second. So having no value is greatest.
spec fn has_lesser_value(first: [Value], second: [Value]) -> Bool {
  any low in first {
    every other in second { matching.sort_form(low.key) < matching.sort_form(other.key) }
  }
}

// The order that a caller is promised. Ties go by the file, in either direction.
pub spec fn comes_before(
  a: EntryId,
  b: EntryId,
  key: SortKey,
  directory: Directory,
  caller: Caller,
) -> Bool {
  left = directory.entries.get(a) else return false
  right = directory.entries.get(b) else return false
  first = seen_values(left.profile, key.attribute, caller)
  second = seen_values(right.profile, key.attribute, caller)
  if has_lesser_value(first, second) { return not key.is_reversed }
  if has_lesser_value(second, first) { key.is_reversed } else { a < b }
}

proof fn places_compare_as_promised(
  a: Place,
  b: Place,
  key: SortKey,
  directory: Directory,
  caller: Caller,
) {
  require a.id < directory.entries.size, b.id < directory.entries.size
  require is_least(a.least, seen_values(directory.entries[a.id].profile, key.attribute, caller))
  require is_least(b.least, seen_values(directory.entries[b.id].profile, key.attribute, caller))

  claim key.puts_first(a, b) == comes_before(a.id, b.id, key, directory, caller)
}

pub proof fn sorts_ignore_hidden_values(
  key: SortKey,
  ids: [EntryId],
  a: Directory,
  b: Directory,
  caller: Caller,
) {
  require look_alike(a, b, caller)
  require every id in ids { id < a.entries.size }

  claim key.arrange(ids, a, caller) == key.arrange(ids, b, caller)
}
