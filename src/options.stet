// Reads the options in the query of a request for a queue or an explanation.
import error
import format
import url
import server/http { Request }
import ./queue { Amount, Limits, PartSeconds }

type QueueSize = Int where 1 <= it <= 10_000

// It has no limit on its size, since an id that no episode has gets 404.
type Pick = Text where not it.is_empty(), "must be an episode's id"

// The fields are private, so that a handler can only get at them through `read`.
pub type Query {
  seconds: Amount?,
  episodes: QueueSize = 1_000,
  min_part_seconds: PartSeconds?,
  first: Pick?,
} where min_part_seconds is none or seconds is not none, "must have seconds beside min_part_seconds"

// An empty `seconds=` is refused, since taking it as no budget would overrun the one that was
// meant.
pub Query is http.Query { null_is_none = false }

const known_names: List<Text> = format.names_of<Query, http.InQuery>().map(name => copy name)

pub data Options { cap: Limits, pick: Text? }

pub fn read(request: Request, query: http.Later<Query>) -> Options {
  claim if succeeds {
    any http.Later<Query>.read(_) returned sent {
      result.pick == sent.first
        and result.cap == Limits {
          seconds: sent.seconds,
          episodes: sent.episodes,
          min_part_seconds: sent.min_part_seconds,
        }
    }
  }

  // This comes first, so that a misspelling is reported, and not what goes wrong because of it.
  refuse_unknown_names(request)
  Query { seconds, episodes, min_part_seconds, first } = query.read()
  Options { cap: Limits { seconds, episodes, min_part_seconds }, pick: first }
}

// The library would skip an unknown name, but it may be a misspelt budget.
fn refuse_unknown_names(request: Request) {
  params = url.parse_query(request.target().cut('?').1 else "")
  unknown = params.first_where(param => not known_names.has(param.name)) else return

  // The name is sent back, but isn't logged.
  fail error.with_field(
    error.bad_request("isn't a known option", code: "unknown_name"),
    unknown.name,
  )
}
