// Proves that a queue and its explanations don't depend on how anyone else listens, such as the
// author of a shared playlist. Given two stores that differ only in that, a listener gets the same
// reply or the same refusal. This says nothing of timing or panics, or of the other routes, which
// sharing.tests covers. Nothing calls it, and main.stet imports it to have it proved.
import ./access { Viewer }
import ./explaining { explanation }
import ./plan
import ./playback { queue_reply }
import ./queue { Limits }
import ./state { State }
import ./stored

pub proof fn queue_hides_others(
  a: State,
  b: State,
  viewer: Viewer,
  id: Str,
  asked: Limits,
  now: Moment,
  pick: Text?,
) {
  require stored.are_alike(a, b, viewer)

  spec first = queue_reply(a, viewer, id, asked, now, pick)
  spec second = queue_reply(b, viewer, id, asked, now, pick)
  claim if first returns x and second returns y { identical(x, y) }
  claim if first fails x and second fails y { identical(x, y) }
  claim not (first fails _ and second returns _)
  claim not (first returns _ and second fails _)

  plan.same_plan(a, b, viewer, id, now, pick)
}

pub proof fn explanation_hides_others(
  a: State,
  b: State,
  viewer: Viewer,
  id: Str,
  episode: Str,
  asked: Limits,
  now: Moment,
  pick: Text?,
) {
  require stored.are_alike(a, b, viewer)

  spec first = explanation(a, viewer, id, episode, asked, now, pick)
  spec second = explanation(b, viewer, id, episode, asked, now, pick)
  claim if first returns x and second returns y { identical(x, y) }
  claim if first fails x and second fails y { identical(x, y) }
  claim not (first fails _ and second returns _)
  claim not (first returns _ and second fails _)

  plan.same_plan(a, b, viewer, id, now, pick)
}
