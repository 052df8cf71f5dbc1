// How fast one technician may hang locks.
import error
import server/http { Response }
import server/rate

// Each lock ends up in the history for good, and a full store takes nobody's lock. This is far more
// than a person hangs, and holds a runaway client to about a megabyte a day.
const locks_per_technician = rate.Rate { name: "locks", n: 10_000, per: 24h, burst: 10_000 }

type Attempt = answered(Response) | failed(error.Error)

// Runs `hang`, unless the technician is over their limit. It charges them first, so that requests
// that arrive together can't all get in, and refunds that unless the lock is hung.
pub fn with_lock_limit(technician_id: Str, hang: fn() -> Response fails error.Error) -> Response {
  receipt =
    rate.try_charge(locks_per_technician, technician_id, 1) else fail over_limit(technician_id)

  attempt = Attempt.answered(hang()) catch refusal { Attempt.failed(refusal) }
  if attempt is :answered(response) and response.status == 201 {
    rate.commit(take receipt)
  } else {
    rate.refund(locks_per_technician, take receipt)
  }

  match take attempt {
    :answered(response) => response
    :failed(refusal) => fail refusal
  }
}

fn over_limit(technician_id: Str) -> error.Error {
  error.with_retry_after(
    error.new(429, "You've hung too many locks. This one is NOT hung.", code: "too_many"),
    Duration.from_ms(rate.remaining(locks_per_technician, technician_id).wait_ms),
  )
}
