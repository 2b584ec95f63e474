// A kind of route for a change whose work depends on something that its caller mustn't learn.
import error
import json
import type_parts
import server/db { Tx }
import server/http { Input, MaybeStaff }
import server/marks
import server/repeats
import server/verbs

// The reply waits for the next multiple of this, so it's far more than the work usually takes.
const beat = 180ms

// The work begins up to this late, at random. That blurs when it's committed, which the caller can
// watch for with other requests.
const max_delay = 40ms

// Like `router.change`, but the time of the reply doesn't show how long the transaction took, if
// that's well under a beat. It waits outside the transaction, so it holds no lock or connection.
pub fn change<A: record of Input>(
  edit router: http.Router<Text>,
  route: Route<A>,
  handler: pure fn(
    MaybeStaff<Text>,
    edit Tx,
    ..A,
  ) fails error.Error | json.Error allowing marks.InTx,
) {
  from handler

  router.writes(route.planned, call => on_the_beat(() => {
    verbs.change_once<http.Router<Text>, MaybeStaff<Text>, A, (), json.Error>(
      call,
      repeats.key_sent(call),
      :optional,
      (caller, tx) => handler(caller, edit tx, ..call.inputs<A>()),
    )
  }))
}

fn on_the_beat<E>(work: fn() -> http.Response fails E) -> http.Response fails E {
  began = Clock.monotonic()
  _ = Timer.sleep(Random.below(max_delay.micros()) * 1us)
  response = work() catch e {
    wait_for_beat(began)
    fail e
  }

  wait_for_beat(began)
  response
}

fn wait_for_beat(began: MonotonicTime) {
  spent = Clock.monotonic() - began
  _ = Timer.sleep(spent.round_up(beat) - spent)
}

// A method and a path, as in "PATCH /papers/:id".
pub type Route<A> { planned: read http.Planned<http.Writes, MaybeStaff<Text>> }

pub Route<A: record of Input> is FromLiteral<()> {
  fn plan(
    pieces: [Str],
    _known: [type_parts.Nothing?],
  ) -> http.Planned<http.Writes, MaybeStaff<Text>> fails type_parts.Refused {
    http.plan<http.Writes, Text, MaybeStaff<Text>>(pieces[0], [], http.taken_by<A>)
  }

  fn fill(plan: http.Planned<http.Writes, MaybeStaff<Text>>, .._holes: ()) -> Route<A> {
    Route { planned: plan }
  }
}
