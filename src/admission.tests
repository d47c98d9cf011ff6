import ./library { Entry, Shelf }
import ./listening { seconds_to_play, Speed }

test "what's set aside is judged by the time that an empty queue would really take" {
  place = Place { playlist: "any", stage: :request }
  for percent in [25, 100, 133, 500] {
    speed = Speed.units(percent)
    for audio in 1..=12 {
      seconds_left = seconds_to_play(audio, speed)
      entry = Entry {
        id: "only",
        shelf: 0,
        number: 1,
        is_heard: false,
        is_released: true,
        seconds_left,
      }

      library = Library([Shelf { id: "show", is_serial: false, speed }], [entry])
      for limits in small_limits() {
        queue = admit(library, Proposal { items: [0] }, limits, place)
        expect limits.time_alone(seconds_left, speed)
          == if queue.has(0) { queue.seconds } else { none }
      }
    }
  }
}

fn small_limits() -> List<Limits> {
  var all = List<Limits>()
  for counted in [
    Limits {},
    Limits { episodes: 0 },
    Limits { per_show: 0 },
    Limits { episodes: 1, per_show: 1 },
  ] {
    all.push(counted)
    for seconds in 0..=12 {
      all.push(Limits { ..counted, seconds })
      for minimum in 1..=13 {
        all.push(Limits { ..counted, seconds, min_part_seconds: minimum })
      }
    }
  }

  all
}
