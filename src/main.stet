// yard --listen HOST:PORT [--data DIR] [--invitations FILE | --open]
//
// The Bell Tuners' Yard, a game that's played a line at a time over TCP.
import cli
import net
import system
import tasks
import server/account
import server/listener
import server/saved_state
import ./hours
import ./invitations { Invitations }
import ./seats
import ./state { State, database }
import ./talk

data Options is cli.Cli {
  listen: net.Address,     // where players connect
  data: cli.File?,         // the folder that holds the yard (data by default)
  invitations: cli.File?,  // the codes to join with, one on each line
  open: Bool,              // let anyone join for this run, even if the yard is by invitation
} where invitations is none or not open, "--invitations and --open can't be given together"

// Without invitations, the server listens only if it was given --open or no code has been used.
claim before serve(_, invited) {
  invited is not none
    or (any cli.read<Options>(_, _, _, _, _) returned options { options.open })
    or State.is_by_invitation returned false
}

fn serve(address: net.Address, invited: Invitations?) {
  has_listened = listener.serve(
    address.host,
    address.port,
    talk.options,
    port => Console.line("listening on {address.line_with_port(port)}"),
    connection => talk.handle_connection(edit connection, invited),
    talk.send_goodbye,
    background: hours.keep_time,
  )
  if not has_listened { tasks.quit(1) }
}

fn main() {
  system.private_file_modes()  // The data holds password hashes.
  options = cli.read<Options>("yard")
  folder: Path = options.data?.path() else "data"
  invited = options.invitations.map(file => Invitations.read(file.path()))
  account.reserve_hash_memory()
  with saved_state.Store = database.open_in(folder),
      account.LoginCache = account.MemoryLoginCache() {
    if invited is none and not options.open and database.state().is_by_invitation() {
      Log.line("This yard is by invitation. Give --invitations FILE, or --open to let anyone join.")
      tasks.quit(1)
    }

    seats.upgrade_old_yard()
    database.upkeep().run(() => serve(options.listen, invited))
  }
}
