// The main rule: two directories that differ only in hidden values give the same answers.
part of search

// A search finds the same entries in the same order, exceeds its size limit in both or neither, and
// says the same of a missing base.
pub proof fn searches_ignore_hidden_values(
  search: Search,
  a: Directory,
  b: Directory,
  caller: Caller,
) {
  require look_alike(a, b, caller)

  claim search.find(a, caller) == search.find(b, caller)
  claim search.fails_for_its_sort(a) == search.fails_for_its_sort(b)
  claim a.nearest_above(search.base) == b.nearest_above(search.base)

  same_matches(a.entries.size, search, a, b, caller)
  if search.sort is :by(key) and search.find_unsorted(none, a, caller) is some(unsorted) {
    sorting.sorts_ignore_hidden_values(key, unsorted.ids, a, b, caller)
  }
}

// Each entry is shown with the same name, attributes and values.
pub proof fn shown_entries_ignore_hidden_values(
  search: Search,
  id: EntryId,
  a: Directory,
  b: Directory,
  caller: Caller,
) {
  require look_alike(a, b, caller), id < a.entries.size

  claim search.show(id, a, caller) == search.show(id, b, caller)

  same_attributes(
    search.attributes,
    a.entries[id].profile,
    b.entries[id].profile,
    a.schema,
    caller,
    search.omits_values,
  )
}

proof fn same_attributes(
  ids: [AttributeId],
  a: Profile,
  b: Profile,
  schema: Schema,
  caller: Caller,
  omits_values: Bool,
) {
  require privacy.differ_only_in_hidden_values(a, b, caller)

  claim ids.filter_map(id => show_attribute(id, a, schema, caller, omits_values))
    == ids.filter_map(id => show_attribute(id, b, schema, caller, omits_values))

  if ids.last() is some(last) {
    same_attributes(ids[..ids.size - 1], a, b, schema, caller, omits_values)
  }
}

proof fn same_matches(count: Size, search: Search, a: Directory, b: Directory, caller: Caller) {
  require look_alike(a, b, caller), count <= a.entries.size

  claim matches_among(count, search, a, caller) == matches_among(count, search, b, caller)

  if count > 0 {
    same_matches(count - 1, search, a, b, caller)
    filter.filters_ignore_hidden_values(
      search.filter,
      a.entries[count - 1].profile,
      b.entries[count - 1].profile,
      caller,
    )
  }
}
