// The directory as one file had it, and how long each member has had their password.
import ./directory { Directory }
import ./privacy { EntryId }

// Editions are numbered from 0, in the order that the server takes them up.
pub type Edition {
  pub readonly number: Int,
  pub readonly alumni: Directory,
  // For each entry, the first of the editions that have all had its name with this hash.
  pub readonly password_since: List<Int>,
}
  claim @password_since.size == @alumni.entries.size
  claim every since in @password_since { since <= @number }

pub fn Edition.first(take alumni: Directory) -> Edition {
  claim identical(result.alumni, alumni)

  Edition { number: 0, password_since: List.filled(alumni.entries.size, 0), alumni }
}

pub fn Edition.followed_by(self, take alumni: Directory) -> Edition {
  claim result.number == @number + 1 and identical(result.alumni, alumni)

  number = @number + 1
  password_since = List.filled_by(alumni.entries.size, at => {
    was = alumni.same_member_in(@alumni, EntryId(at)) else return number
    @password_since[was]
  })

  Edition { number, alumni, password_since }
}
