// Two files that differ only in hidden values load as directories that look alike.
part of directory_file

// The two declare the same attributes, and have the same entries and choices. Their values are the
// same wherever the caller may look, and elsewhere may differ, or be missing from one. Their
// password hashes may differ too.
pub spec fn files_look_alike(a: [u8], b: [u8], caller: Caller) -> Bool {
  file = json.decode_strict<File>(a) catch _ { return false }
  twin = json.decode_strict<File>(b) catch _ { return false }
  are_twins(file, twin, caller)
}

spec fn are_twins(a: File, b: File, caller: Caller) -> Bool {
  identical(a.attributes, b.attributes)
    and a.entries.size == b.entries.size
    and every at, entry in a.entries {
      twin = b.entries[at]
      entry.name == twin.name and identical(entry.privacy, twin.privacy) and every attribute: Text {
        if is_open_to(caller, level_in(a, entry, attribute), at) {
          look_up(entry.attributes, attribute) == look_up(twin.attributes, attribute)
        }
      }
    }
}

// The member's choice, or else the file's default. Only the server's own attributes have neither.
spec fn level_in(file: File, entry: FileEntry, attribute: Str) -> Level {
  look_up(entry.privacy, attribute) else look_up(file.attributes, attribute) else :public
}

pub proof fn loading_ignores_hidden_values(a: [u8], b: [u8], caller: Caller) {
  require files_look_alike(a, b, caller)

  claim if parse(a) returns first and parse(b) returns second { look_alike(first, second, caller) }

  if json.decode_strict<File>(a) returns file and json.decode_strict<File>(b) returns twin {
    twins_load_alike(file, twin, caller)
  }
}

proof fn twins_load_alike(a: File, b: File, caller: Caller) {
  require are_twins(a, b, caller)

  claim if load(a) returns first and load(b) returns second { look_alike(first, second, caller) }

  if load(a) returns first and load(b) returns second {
    prove every at, entry in a.entries {
      privacy.differ_only_in_hidden_values(
        first.entries[at + 1].profile,
        second.entries[at + 1].profile,
        caller,
      )
    } by {
      twin_entries_load_alike(a, b, at, first, second, caller)
    }
  }
}

proof fn twin_entries_load_alike(
  a: File,
  b: File,
  at: Size,
  first: Directory,
  second: Directory,
  caller: Caller,
) {
  require are_twins(a, b, caller), at < a.entries.size
  require identical(first.schema, second.schema), has_defaults_of(first.schema, a.attributes)
  require holds_entry(first, at + 1, a.entries[at]), holds_entry(second, at + 1, b.entries[at])

  claim privacy.differ_only_in_hidden_values(
    first.entries[at + 1].profile,
    second.entries[at + 1].profile,
    caller,
  )
}
