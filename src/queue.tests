import ./library { Entry, Shelf }

const saga = 0
const news = 1

fn entry(shelf: Size, number: Int, seconds_left: Size) -> Entry {
  Entry { id: "{shelf}-{number}", shelf, number, is_heard: false, is_released: true, seconds_left }
}

// Indexes 0 to 4 are a serial, and 5 to 7 are news.
fn sample() -> Library {
  Library(
    [Shelf { id: "saga", is_serial: true }, Shelf { id: "news", is_serial: false }],
    [
      entry(saga, 1, 100),
      Entry { ..entry(saga, 2, 0), is_heard: true },
      entry(saga, 3, 10),
      Entry { ..entry(saga, 4, 10), is_released: false },
      entry(saga, 9, 10),
      entry(news, 1, 30),
      entry(news, 2, 30),
      entry(news, 3, 1),
    ],
  )
}

test "a serial's episode waits for each earlier one that's unheard" {
  library = sample()
  var queue = Queue(library, Limits {})
  expect queue.offer(2) == :waits_for_earlier_episode
  expect queue.offer(0) is none and queue.offer(1) == :heard and queue.offer(2) is none
  expect queue.offer(3) == :not_released and queue.offer(4) == :waits_for_earlier_episode
  expect queue.items == [0, 2]
}

test "other shows play in any order, but only once" {
  library = sample()
  var queue = Queue(library, Limits {})
  expect queue.offer(6) is none and queue.offer(5) is none and queue.offer(6) == :already_queued
}

test "a budget can be filled to the second, and no further" {
  library = sample()
  var queue = Queue(library, Limits { seconds: 60 })
  expect queue.offer(0) == :does_not_fit and queue.offer(2) == :waits_for_earlier_episode
  expect queue.offer(5) is none and queue.offer(6) is none and queue.offer(7) == :does_not_fit
  expect queue.seconds == 60
}

test "episodes are counted in all, and for each show" {
  library = sample()
  var queue = Queue(library, Limits { episodes: 2, per_show: 1 })
  expect queue.offer(5) is none and queue.offer(6) == :show_limit
  expect queue.offer(0) is none and queue.offer(2) == :episode_limit
}
