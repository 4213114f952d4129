// Costly work shares a few connections to the database, so each person does only a little of it at
// once, and the rest of theirs waits.
import error
import server/slots
import ./access { Viewer }

const max_at_once = 2
const max_wait = 20s

// Fails with 429 if the viewer's other work of this kind doesn't make room in time.
pub fn run<R, E>(kind: Str, viewer: Viewer, work: fn() -> R fails E) -> R {
  slots.run_when_free("{kind} {viewer.caller.id}", () => max_at_once, max_wait, f: work)
    else fail error.new(429, "wait for your other requests to finish", code: "too_many_at_once")
}
