// What's known of a van of the fleet. It isn't tracked, so this follows from its confirmed stops.
import ./place { Pin }
import ./station { Count }
import ./transfer { Run, Transfer }

// The station where a van was left, as it was listed then.
pub data LastStop { name: Text, pin: Pin }

// With no last stop, it's at its depot, wherever this run's file says that is.
pub data VanState { last_stop: LastStop? = none, on_board: Count = 0, is_on_duty: Bool = true }

// Whether the van is at the transfer's last confirmed stop, with what it had on board after that
// stop. If there was none, it's as it was. Its duty is the same either way.
pub spec fn is_left_by(job: Transfer, run: Run, before: VanState, after: VanState) -> Bool {
  after.is_on_duty == before.is_on_duty
    and match (job.pickup.confirmed_at, job.delivery.confirmed_at) {
      (_, some(_)) => after.last_stop?.pin == run.to and after.on_board == 0
      (some(_), none) => after.last_stop?.pin == run.from and after.on_board == job.bikes
      (none, none) => after == before
    }
}

// How a transfer leaves its van when it ends, however it ends.
pub fn VanState.after(self, job: Transfer, run: Run) -> VanState {
  if job.delivery.confirmed_at is not none {
    VanState { ..self, last_stop: LastStop { name: job.delivery.name, pin: run.to }, on_board: 0 }
  } else if job.pickup.confirmed_at is not none {
    last_stop = LastStop { name: job.pickup.name, pin: run.from }
    VanState { ..self, last_stop, on_board: job.bikes }
  } else {
    self
  }
}
