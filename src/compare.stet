// The compare operation, which tries an equality filter on one entry (RFC 4511, section 4.10).
import ./directory { Directory, look_alike }
import ./filter { Filter, truth }
import ./name { Name }
import ./privacy { Caller }
import ./response { Outcome }

pub data Compare { name: Name, filter: Filter }

pub fn Compare.answer(self, directory: Directory, caller: Caller) -> Outcome {
  claim if directory.find(@name) is some(id) {
    match truth(@filter, directory.entries[id].profile, caller) {
      :yes => result.code is :compare_true
      :no => result.code is :compare_false
      :undefined => result.code is :insufficient_access_rights
    }
  } else {
    result.code is :no_such_object
  }

  id = directory.find(@name)
    else return Outcome { code: :no_such_object, matched_name: directory.nearest_above(@name) }

  match @filter.evaluate(directory.entries[id].profile, caller) {
    :yes => Outcome { code: :compare_true }
    :no => Outcome { code: :compare_false }
    :undefined => Outcome { code: :insufficient_access_rights }
  }
}

pub proof fn compares_ignore_hidden_values(
  compare: Compare,
  a: Directory,
  b: Directory,
  caller: Caller,
) {
  require look_alike(a, b, caller)

  claim compare.answer(a, caller) == compare.answer(b, caller)

  if a.find(compare.name) is some(id) {
    filter.filters_ignore_hidden_values(
      compare.filter,
      a.entries[id].profile,
      b.entries[id].profile,
      caller,
    )
  }
}
