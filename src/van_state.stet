// What's known of a van of the fleet. It isn't tracked, so this follows from its confirmed stops.
import ./place { Pin }
import ./station { Count }
import ./transfer { Run, Transfer }

// The station where a van was left, as it was listed then.
pub data LastStop { name: Text, pin: Pin }

// With no last stop, it's at its depot, wherever this run's file says that is.
pub data VanState { last_stop: LastStop? = none, on_board: Count = 0, is_on_duty: Bool = true }

// How a transfer leaves its van when it ends, however it ends.
pub fn VanState.after(self, job: Transfer, run: Run) -> VanState {
  if job.delivery.confirmed_at is not none {
    VanState { ..self, last_stop: LastStop { name: job.delivery.name, pin: run.to }, on_board: 0 }
  } else if job.pickup.confirmed_at is not none {
    last_stop = LastStop { name: job.pickup.name, pin: run.from }
    VanState { ..self, last_stop, on_board: job.bikes }
  } else {
    self
  }
}
