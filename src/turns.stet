// Long work is done in short turns on helper threads, so that it holds up no other connection.
//
// One long `cores.compute` wouldn't do. Once every helper has one, the store's own work, and any
// other that's short, can be left waiting for them.
import cores
import semaphore { Semaphore }
import tasks

pub shared port Turns = Semaphore

// One core is left for the connections.
pub fn new() -> Semaphore { Semaphore(max(cores.count() - 1, 1)) }

// Runs `step` once the steps that were asked for earlier have begun.
pub fn run<R: Copy + Owned>(step: pure fn() -> R) -> R {
  semaphore.with_permit(Turns, () => {
    cores.compute(step)
      else fail tasks.cancel_reason() else panic("it has no deadline, so it was canceled")
  })
}
