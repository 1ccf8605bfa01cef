// Generated directories and requests, whose answers have to be those of model.tests.
import sim
import server/account
import server/scenarios { write_bytes }
import ../client { describe }
import ../main { reload_with, send, with_file }
import ../model { Person, Visit, World }

with scenarios

// The visits share one connection. The twin has other values wherever the last visit's caller can't
// see them, though an earlier caller on that connection may have.
test "answers match the model, and are the same bytes whatever the hidden values are" (
  world: World,
  visits: [Visit; 4],
) {
  var callers = List<Person?>()
  for visit in visits {
    callers.push(visit.bind.caller_after(callers.last() else none))
  }

  observer = callers[3]
  twin = world.twin(observer)

  sim.fast_hashes()
  hashes = model.passwords().map(password => account.hash(password))
  with_file(world.file(hashes), () => {
    answers = visits.map(visit => write_bytes("first", world.encode(visit), 1s).bytes())
    scenarios.write_file("alumni.json", twin.file(hashes))
    scenarios.start([])
    for at, visit in visits {
      twins_answer = write_bytes("twin", world.encode(visit), 1s).bytes()
      if callers[at] is none or callers[at] == observer { expect twins_answer == answers[at] }
      expect describe(answers[at]) == world.answer(visit, callers[at])
      expect describe(twins_answer) == twin.answer(visit, callers[at])
    }
  })
}

// Every person has the same password in both worlds, but may have another name or place.
test "after a reload, answers match the model of the new file" (
  first: World,
  second: World,
  person: Person,
  visits: [Visit; 2],
) {
  sim.fast_hashes()
  hashes = model.passwords().map(password => account.hash(password))
  with_file(first.file(hashes), () => {
    signing_in = Visit { ..visits[0], bind: :right(person) }
    expect send("a", first.encode(signing_in)) == first.answer(signing_in, person)
    expect reload_with(second.file(hashes)) == "reload 1: ok, entries: 5"

    staying = Visit { ..visits[0], bind: :skipped }
    caller = first.caller_after_reload(second, person)
    expect send("a", second.encode(staying)) == second.answer(staying, caller)
    expect send("a", second.encode(visits[1]))
      == second.answer(visits[1], visits[1].bind.caller_after(caller))
  })
}
