// Has the connections take turns, a line at a time. They wait here, and not among the tasks that
// are ready to run. So however many are busy, the printer and a signal wait for one line at most.
import semaphore { Semaphore }
import tasks

pub shared port Turn = Semaphore

pub fn one_at_a_time() -> Semaphore { Semaphore.new(1) }

// Fails without calling `handle` once it's canceled.
pub fn in_turn<R>(handle: fn() -> R) -> R {
  semaphore.with_permit(Turn, () => {
    reply = handle()
    _ = tasks.yield_now()
    reply
  })
}
