// Puts a search's matches in order of an attribute (RFC 2891).
import ./directory { Directory }
import ./matching
import ./privacy { AttributeId, Caller, EntryId, Profile }

pub const request_control = "1.2.840.113556.1.4.473"

pub type Sort = unasked | by(SortKey) | impossible(Obstacle, is_critical: Bool)

pub data SortKey { attribute: AttributeId, is_reversed: Bool }

pub type Obstacle =
  | unsupported  // anything but one control, with one plain key
  | undeclared   // an attribute that the file doesn't declare

// An entry, and the value that it's placed by.
data Place { id: EntryId, least: [u8]? }

pub fn SortKey.arrange(
  self,
  ids: [EntryId],
  directory: Directory,
  caller: Caller,
) -> List<EntryId> {
  var places = ids.map(id => {
    Place { id, least: least_value(directory.entries[id].profile, @attribute, caller) }
  })

  places.sort_with((a, b) => @puts_first(a, b))
  places.map(place => place.id)
}

// An attribute that's hidden has no value, or an entry's place would give the value away.
fn least_value(profile: Profile, attribute: AttributeId, caller: Caller) -> [u8]? {
  values = try profile.values_for(caller, attribute)
  least = try values.min_by(value => matching.sort_form(value.key))
  matching.sort_form(least.key)
}

fn SortKey.puts_first(self, a: Place, b: Place) -> Bool {
  if a.least == b.least { return a.id < b.id }
  left = a.least else return @is_reversed
  right = b.least else return not @is_reversed
  if @is_reversed { right < left } else { left < right }
}
