// Clients that ask for a lot at once take turns, so that however many there are, they hold up
// everyone else no more than one would.
import semaphore { Semaphore }
import tasks
import server/listener { Connection }

pub shared port Turns = Semaphore

pub fn new() -> Semaphore { Semaphore.new(1) }

// If the client has already sent more, this waits for each client that's ahead of it, and lets all
// other work run too.
pub fn wait_if_busy(connection: Connection) {
  if connection.buffered_size() == 0 { return }

  // If the task is canceled, its connection finds that out at its next wait.
  _ = semaphore.with_permit(Turns, () => tasks.sleep(0s)) catch _ { return }
}
