// Puts off a cancel for one piece of work, so that another can use it while it stops.
import tasks

shared port Finished = Flag { set, is_set }

type Flag { value: Bool = false }

fn Flag.set(edit self) { @value = true }

fn Flag.is_set(self) -> Bool { @value }

// Runs both, and returns what `lead` does. A cancel, or a failure of `work`, reaches only `lead`.
// `work` is canceled once that returns.
pub fn keep_running<R, E>(work: concurrent fn() fails E, lead: fn() -> R) -> R fails E {
  finished = tasks.Notify.new()
  with Finished = Flag {} {
    (outcome, _) = tasks.all(
      () => {
        outcome = lead()
        Finished.set()
        finished.wake_all()
        outcome
      },
      () => tasks.uncanceled(forever, () => {
        if not Finished.is_set() { tasks.cancel_on_wake(finished, work) }
      }),
    )

    outcome
  }
}
