// Wrong passwords: how they're slowed down, and what's logged of them.
import sim
import tasks
import server/account
import server/scenarios { checkpoint, wait }
import ../client { bind, people }
import ../main { send, sign_in_as, try_password, with_file, with_server }
import ../samples { entry, file_of, file_of_members }

with scenarios

test "guessing is slowed down, however the name is spelled" {
  with_server(() => {
    guesses = List.filled_by(6, i => bind("uid=ada{" ".repeat(i)},{people}", "guess {i}")).join([])
    expect send("a", guesses) == List<Text>.filled(5, "bind 49") + ["bind 51"]
    wait(2s)
    expect send("a", sign_in_as("ada")) == ["bind 0"]
  })
}

test "members whose names are nearly the same have their own counts of wrong passwords" {
  long = "a".repeat(5000)
  (guessed, other) = each(("{long}1{long}", "{long}2{long}"), ("é", "è"), ("a b", "ab"))
  sim.fast_hashes()
  hash = account.hash("a long password")
  members = [guessed, other].map(uid => entry("uid={uid},dc=example", [("uid", [uid])], hash))
  with_file(file_of(members), () => {
    guesses = List.filled_by(6, i => bind("uid={guessed},dc=example", "guess {i}")).join([])
    expect send("a", guesses) == List<Text>.filled(5, "bind 49") + ["bind 51"]
    expect send("a", bind("uid={other},dc=example", "a long password")) == ["bind 0"]
  })
}

const flood_warning = "account: there have been more than 200 wrong passwords"

test "20 s of wrong passwords are warned of once, and a member can still sign in" {
  with_file(file_of_members(1000), () => {
    since = checkpoint()
    var guessed = 0
    while checkpoint().at - since.at < 20_000 {
      expect try_password("guesser", "a guess", guessed + 1, 20) == List<Text>.filled(20, "bind 49")
      guessed += 20
    }

    expect since.log_lines().count(line => line.starts_with(flood_warning)) == 1
    expect guessed < 1000 and try_password("member", "a long password", 1000) == ["bind 0"]
  })
}

test "a flood that goes on is warned of at once, and again after a minute" {
  with_file(file_of_members(1000), () => {
    since = checkpoint()
    _ = try_password("guesser", "a guess", 1, 220)
    expect since.was_logged(flood_warning)

    // From here on, eight guesses are answered each second.
    _ = try_password("guesser", "a guess", 221, 8 * 55)
    expect since.log_lines().size == 1
    _ = try_password("guesser", "a guess", 661, 8 * 5)
    expect since.log_lines().map(line => line.starts_with(flood_warning)) == [true, true]
  })
}

type Seconds = Int where 0 <= it <= 70
type Guessers = Int where 1 <= it <= 3

// After a pause, the guessers send 210 wrong passwords between them, at the same time.
data Flood { pause: Seconds, guessers: Guessers }

test "however wrong passwords come, no line is logged twice within a minute" (floods: [Flood; 3]) {
  with_file(file_of_members(630), () => {
    var logged_after = Map<Text, Int>()
    for at, flood in floods {
      wait(Duration.from_seconds(flood.pause))
      since = checkpoint()
      share = 210 / flood.guessers
      answers = tasks.map_index(flood.guessers, i => {
        try_password("guesser-{at}-{i}", "a guess", 210 * at + share * i + 1, share)
      })

      expect answers.join([]) == List<Text>.filled(210, "bind 49")
      if at == 0 or flood.pause >= 60 { expect since.was_logged(flood_warning) }
      for line in since.log_lines() {
        if logged_after.get(line) is some(earlier) { expect checkpoint().at - earlier >= 60_000 }
        logged_after[line] = since.at
      }
    }
  })
}
