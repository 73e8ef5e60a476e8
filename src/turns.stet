// Clients that ask for a lot at once take turns, so that however many there are, they hold up
// everyone else no more than one would.
import semaphore { Semaphore }
import tasks

pub shared port Turns = Semaphore

pub fn new() -> Semaphore { Semaphore.new(1) }

// Returns once each client that's ahead has had its turn, and all other work has had one too.
pub fn wait() {
  // If the task is canceled, its connection finds that out at its next wait.
  _ = semaphore.with_permit(Turns, () => tasks.sleep(0s)) catch _ { return }
}
