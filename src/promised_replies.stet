// Says which bytes have to answer a request. It's only for claims, and none of it runs.
// session.answer is proved to send just these, and the lemma below carries the main rule from the
// directory's file to them.
import ./compare
import ./directory { Directory, look_alike }
import ./directory_file { files_look_alike }
import ./privacy { Caller }
import ./request { Message }
import ./response { Code, Outcome }
import ./search { Search }

// Returns reply number `n`, counting from 0, or none if there are no more. A bind's reply isn't
// given here, since it depends on the password check.
pub spec fn reply(n: Int, message: Message, alumni: Directory, caller: Caller) -> [u8]? {
  match message.request {
    :search(asked) => search_reply(n, message.id, asked, alumni, caller)
    :compare(asked) if n == 0 => response.done(message.id, :compare, asked.answer(alumni, caller))
    :refused(operation, outcome) if n == 0 => response.done(message.id, operation, outcome)
    else => none
  }
}

pub spec fn search_reply(
  n: Int,
  id: i32,
  asked: Search,
  alumni: Directory,
  caller: Caller,
) -> [u8]? {
  if asked.fails_for_its_sort(alumni) {
    refusal = response.search_done(id, :unavailable_critical_extension, asked.sort)
    return if n == 0 { refusal } else { none }
  }

  matches = asked.find(alumni, caller) else {
    outcome = Outcome { code: :no_such_object, matched_name: alumni.nearest_above(asked.base) }
    return if n == 0 { response.done(id, :search, outcome) } else { none }
  }

  if matches.ids.get(n) is some(entry) {
    return response.entry_bytes(id, asked.show(entry, alumni, caller))
  }

  code: Code = if matches.exceeds_limit { :size_limit_exceeded } else { :success }
  if n == matches.ids.size { response.search_done(id, code, asked.sort) } else { none }
}

// Whatever bytes a caller sends, two files that differ only in what's hidden from them give the
// same number of replies, with the same bytes in each.
pub proof fn replies_ignore_hidden_values(a: [u8], b: [u8], sent: [u8], n: Size, caller: Caller) {
  require files_look_alike(a, b, caller)

  claim if directory_file.parse(a) returns first and directory_file.parse(b) returns second {
    if request.decode(sent, first.schema) returns message {
      request.decode(sent, second.schema) returns other
        and reply(n, message, first, caller) == reply(n, other, second, caller)
    } else {
      not request.decode(sent, second.schema) succeeds
    }
  }

  directory_file.loading_ignores_hidden_values(a, b, caller)
  if directory_file.parse(a) returns first
      and directory_file.parse(b) returns second
      and request.decode(sent, first.schema) returns message {
    same_reply(n, message, first, second, caller)
  }
}

proof fn same_reply(n: Size, message: Message, a: Directory, b: Directory, caller: Caller) {
  require look_alike(a, b, caller)

  claim reply(n, message, a, caller) == reply(n, message, b, caller)

  if message.request is :compare(asked) {
    compare.compares_ignore_hidden_values(asked, a, b, caller)
  }

  if message.request is :search(asked) {
    search.searches_ignore_hidden_values(asked, a, b, caller)
    if asked.find(a, caller)?.ids.get(n) is some(id) {
      search.shown_entries_ignore_hidden_values(asked, id, a, b, caller)
    }
  }
}
