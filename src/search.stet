// Finds the entries that a search returns, and what the caller is shown of each.
part search_secrecy

import ./directory { Directory, Entry, look_alike }
import ./filter { Filter, truth }
import ./name { Name, is_at_or_below, is_child, is_root }
import ./privacy { AttributeId, Caller, EntryId, Profile, Value, is_shown, stored_values }
import ./schema { Schema }
import ./sorting { Sort, comes_before }

pub type Scope = base | children | subtree

pub data Search {
  base: Name,
  scope: Scope,
  filter: Filter,
  size_limit: Size?,
  attributes: List<AttributeId>,  // the ones to return
  omits_values: Bool,
  sort: Sort = :unasked,
}

pub data Matches { ids: List<EntryId>, exceeds_limit: Bool }

fn Search.covers(self, name: Name) -> Bool {
  claim result == is_in_scope(name, @base, @scope)

  match @scope {
    :base => name == @base
    :children => name.depth() == @base.depth() + 1 and name.is_within(@base)
    :subtree => name.depth() > 0 and name.is_within(@base)  // The root is only found by :base.
  }
}

// The scopes of RFC 4511, section 4.5.1.2. The root is in no subtree (RFC 4512, section 5.1).
spec fn is_in_scope(name: Name, base: Name, scope: Scope) -> Bool {
  match scope {
    :base => name == base
    :children => is_child(name, base)
    :subtree => is_at_or_below(name, base) and not is_root(name)
  }
}

spec fn is_match(search: Search, entry: Entry, caller: Caller) -> Bool {
  is_in_scope(entry.name, search.base, search.scope)
    and truth(search.filter, entry.profile, caller) is :yes
}

// The matches among the first `count` entries, whatever the size limit.
spec fn matches_among(
  count: Int,
  search: Search,
  directory: Directory,
  caller: Caller,
) -> [EntryId] {
  if not 0 < count <= directory.entries.size { return [] }
  earlier = matches_among(count - 1, search, directory, caller)
  if is_match(search, directory.entries[count - 1], caller) {
    earlier + [EntryId(count - 1)]
  } else {
    earlier
  }
}

// The client wants no entries unless they're sorted, and they can't be. A missing base comes first.
pub fn Search.fails_for_its_sort(self, directory: Directory) -> Bool {
  @sort is :impossible(_, true) and directory.find(@base) is not none
}

// Returns the entries in the order to send them, or none if the base isn't in the directory.
pub fn Search.find(self, directory: Directory, caller: Caller) -> Matches? {
  claim (result is none) == (directory.find(@base) is none)
  claim if result is some(found) {
    every id in found.ids { id < directory.entries.size }
  }

  claim if result is some(found) {
    matches = matches_among(directory.entries.size, self, directory, caller)
    all = if @sort is :by(key) { key.arrange(matches, directory, caller) } else { matches }
    if @size_limit is some(limit) and all.size > limit {
      found.exceeds_limit and found.ids == all[..limit]
    } else {
      not found.exceeds_limit and found.ids == all
    }
  }

  claim if result is some(found) and @sort is :by(key) {
    found.ids.sorted((a, b) => comes_before(a, b, key, directory, caller))
  }

  :by(key) = @sort else return @find_unsorted(@size_limit, directory, caller)
  unsorted = try @find_unsorted(none, directory, caller)
  ids = key.arrange(unsorted.ids, directory, caller)
  if @size_limit is some(limit) and ids.size > limit {
    Matches { ids: ids[..limit], exceeds_limit: true }
  } else {
    Matches { ids, exceeds_limit: false }
  }
}

// Returns the first entries in the file's order.
fn Search.find_unsorted(self, size_limit: Size?, directory: Directory, caller: Caller) -> Matches? {
  claim (result is none) == (directory.find(@base) is none)
  claim if result is some(found) {
    every id in found.ids { id < directory.entries.size }
  }

  claim if result is some(found) {
    all = matches_among(directory.entries.size, self, directory, caller)
    if size_limit is some(limit) and all.size > limit {
      found.exceeds_limit and found.ids == all[..limit]
    } else {
      not found.exceeds_limit and found.ids == all
    }
  }

  base = try directory.find(@base)
  (start, end): (Size, Size) = if @scope is :base {
    (base, base + 1)
  } else {
    (0, directory.entries.size)
  }

  var ids = List<EntryId>()
  proof no_matches_between(0, start, self, directory, caller)
  proof no_matches_between(end, directory.entries.size, self, directory, caller)
  for at in start..end {
    invariant ids == matches_among(at, self, directory, caller)

    proof matches_only_grow(at + 1, directory.entries.size, self, directory, caller)

    entry = directory.entries[at]
    if @covers(entry.name) and @filter.evaluate(entry.profile, caller) is :yes {
      if ids.size == size_limit { return Matches { ids, exceeds_limit: true } }
      ids.push(EntryId(at))
    }
  }

  Matches { ids, exceeds_limit: false }
}

proof fn no_matches_between(
  from: Int,
  to: Int,
  search: Search,
  directory: Directory,
  caller: Caller,
) {
  require 0 <= from <= to <= directory.entries.size
  require every id in from..to {
    not is_in_scope(directory.entries[id].name, search.base, search.scope)
  }

  claim matches_among(to, search, directory, caller)
    == matches_among(from, search, directory, caller)
}

proof fn matches_only_grow(
  from: Int,
  to: Int,
  search: Search,
  directory: Directory,
  caller: Caller,
) {
  require 0 <= from <= to <= directory.entries.size

  claim matches_among(from, search, directory, caller)
    .is_prefix_of(matches_among(to, search, directory, caller))
}

// Without a size limit, sorting changes only the order of the entries.
pub proof fn sorting_only_reorders(search: Search, directory: Directory, caller: Caller) {
  require search.size_limit is none

  claim if Search { ..search, sort: :unasked }.find(directory, caller) is some(unsorted) {
    search.find(directory, caller) is some(found)
      and is_permutation(found.ids, unsorted.ids)
      and not found.exceeds_limit
  }
}

// A size limit gives the start of the whole list, and says whether there was more.
pub proof fn limit_keeps_the_start(
  search: Search,
  limit: Size,
  directory: Directory,
  caller: Caller,
) {
  require search.size_limit is none

  claim if search.find(directory, caller) is some(whole) {
    Search { ..search, size_limit: limit }.find(directory, caller) is some(found)
      and found.ids == whole.ids.first_items(limit)
      and found.exceeds_limit == (whole.ids.size > limit)
  }
}

// With no size limit, a search returns each entry that matches.
pub proof fn match_is_found(id: EntryId, search: Search, directory: Directory, caller: Caller) {
  require id < directory.entries.size

  claim if search.size_limit is none
      and is_match(search, directory.entries[id], caller)
      and search.find(directory, caller) is some(found) {
    found.ids.has(id)
  }
}

// These borrow from the directory, so an entry costs no more to send for having large values.
pub data ShownAttribute { name: Str, values: [Value] }

pub data ShownEntry { name: Str, attributes: List<ShownAttribute> }

pub fn Search.show(self, id: EntryId, directory: Directory, caller: Caller) -> ShownEntry {
  require id < directory.entries.size

  // It has each attribute that was asked for, is filled in and may be seen, and no other.
  spec profile = directory.entries[id].profile
  spec listed = @attributes.filter(attribute => {
    attribute < directory.schema.attributes.size
      and is_shown(profile, caller, attribute)
      and not stored_values(profile, attribute).is_empty()
  })

  claim result.name == directory.entries[id].spelling
  claim result.attributes.size == listed.size and every at, shown in result.attributes {
    values = stored_values(profile, listed[at])
    shown.name == directory.schema.attributes[listed[at]].name
      and if @omits_values { shown.values.is_empty() } else { shown.values == values }
  }

  entry = directory.entries[id]
  attributes = @attributes.filter_map(attribute => {
    show_attribute(attribute, entry.profile, directory.schema, caller, @omits_values)
  })

  ShownEntry { name: entry.spelling, attributes }
}

// An attribute that's hidden is left out, just as an empty or unknown one is.
fn show_attribute(
  attribute: AttributeId,
  profile: Profile,
  schema: Schema,
  caller: Caller,
  omits_values: Bool,
) -> ShownAttribute? {
  known = try schema.attributes.get(attribute)
  values = try profile.values_for(caller, attribute)
  if values.is_empty() { return none }
  ShownAttribute { name: known.name, values: if omits_values { [] } else { values } }
}
