// A read-only LDAP server for an alumni directory.
import cli
import io
import net
import tasks
import server/listener
import ./directory_file
import ./session

data Options is cli.Cli {
  directory: cli.File,  // the JSON file of entries and privacy choices
  listen: net.Address,  // where clients connect
}

// The exit code is 2 for a bad option, and 1 for any other failure.
fn main() {
  Options { directory: file, listen: address } = cli.read<Options>("alumni")
  alumni = directory_file.parse(io.read(file.path()))
  has_listened = listener.serve(
    address.host,
    address.port,
    session.options,
    port => Console.line("listening on {address.line_with_port(port)}"),
    connection => session.handle_connection(edit connection, alumni),
    session.send_goodbye,
  )
  if not has_listened { tasks.quit(1) }
}
