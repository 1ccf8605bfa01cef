import cli
import error
import io
import net
import tasks
import server/account
import server/listener
import ./admission
import ./directory_file
import ./edition { Edition }
import ./live { Live }
import ./privacy
import ./quiet_log { QuietLog }
import ./reload
import ./session

// A read-only LDAP server for an alumni directory.
type Command is cli.Cli =
  | serve(Options)       // answer LDAP clients
  | check(CheckOptions)  // say whether the server would accept a file
  | hash_password        // read a password from standard input, and print its hash for the file

data Options {
  directory: cli.File,  // the JSON file of entries and privacy choices
  listen: net.Address,  // where clients connect
}

data CheckOptions {
  directory: cli.File,  // the JSON file to check
}

// Values are only read to answer a request, so no notice or log line has them.
claim never uses privacy.Profile.values_for except [session.answer]

// Only a reload changes what's served.
claim never uses Live.replace except [reload.reload]

// The exit code is 2 for a bad option, and 1 for any other failure.
fn main() {
  match cli.read<Command>("alumni") {
    :serve(options) => serve(options.directory.path(), options.listen)
    :check(options) => check(options.directory.path())
    :hash_password => hash_password()
  }
}

fn serve(file: Path, address: net.Address) {
  // The server begins with what the file loaded as.
  claim before live.State.new(served, _) {
    any directory_file.parse(text) returned loaded {
      identical(served.alumni, loaded)
        and any io.read(from, _) returned contents { from == file and contents == text }
    }
  }

  account.reserve_hash_memory()

  // A signal that arrives while the file is first read causes a reload.
  signals_handled = reload.count_signals()
  first = Frozen.of(Edition.first(directory_file.parse(io.read(file))))
  entries = first.alumni.entries.size
  var recent_logins = account.MemoryLoginCache.new()
  with Log = QuietLog(),
      account.LoginCache = edit recent_logins,
      Live = live.State(take first, admission.max_connections(entries)) {
    has_listened = listener.serve(
      address.host,
      address.port,
      admission.listener_options(entries),
      port => Console.line("listening on {address.line_with_port(port)}"),
      connection => session.handle_connection(edit connection),
      session.send_goodbye,
      background: () => reload.on_each_signal(file, signals_handled),
    )
    if not has_listened { tasks.quit(1) }
  }
}

fn check(file: Path) {
  Console.line(directory_file.summary(directory_file.parse(io.read(file))))
}

fn hash_password() {
  input = io.read_stdin().into_text() else fail error.other("the password isn't UTF-8")

  // Some Windows tools begin their text with a byte-order mark.
  [password] =
    input.trim_prefix("\u{feff}").lines() else fail error.other("give one line, with the password")
  Console.print(account.check_and_hash(password, account.PasswordRules {}))
}
