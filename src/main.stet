// workshop --port N [--data DIR]
//
// An editing console for a fixed-width pixel typeface. README.md lists the commands.
import cli
import net
import system
import tasks
import server/listener
import server/saved_state
import server/store
import ./font { database }
import ./review
import ./saving
import ./session
import ./talk

data Options is cli.Cli {
  port: net.Port,   // where to listen, on this machine
  data: cli.File?,  // the folder that holds the font (data by default)
}

// The saved font changes only by edits that a session has put through review.
claim never uses saved_state.Database.change except [saving.commit_if_approved]
claim never uses saving.commit_if_approved except [saving.commit_in_own_task]
claim never uses font.Font.apply except [review.apply]
claim never uses saving.commit_in_own_task except [session.Session.respond]

// A table can fill most of the memory, so a request that copied one would be stopped, and take its
// connection's waiting edits with it. Rows are read one at a time.
claim never uses store.Iter.values
claim never uses store.Iter.to_list
claim never uses store.Iter.to_map

fn main() {
  system.private_file_modes()
  options = cli.read<Options>("workshop")
  folder: Path = options.data?.path() else "data"
  with saved_state.Store = database.open_in(folder) {
    database.upkeep().run(() => listen(options.port))
  }
}

fn listen(port: net.Port) {
  has_listened = listener.serve(
    "127.0.0.1",
    port,
    talk.options,
    number => Console.line("listening on 127.0.0.1:{number}"),
    connection => talk.handle_connection(edit connection),
    talk.send_goodbye,
  )
  if not has_listened { tasks.quit(1) }
}
