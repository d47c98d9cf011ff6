// Tests of hearing a long episode in parts.
import server/scenarios { Reply }
import ./scenes { add_playlist, add_series, recipe_json, sign_up, with_server }

with scenarios

fn cutting_cap(seconds: Int, minimum: Int) -> Text {
  `{"cap":{"seconds":TIME,"min_part_seconds":MINIMUM}}`
    .replace("TIME", "{seconds}")
    .replace("MINIMUM", "{minimum}")
}

fn expect_bad_minimum(reply: Reply) {
  expect reply.status() == 400
  expect reply.text_at("message").contains("min_part_seconds")
}

test "a minimum that's bad, or has no seconds beside it, is refused by name" {
  with_server(() => {
    dan = sign_up("dan")
    saga = add_series(dan, "S", [2520, 300, 900], serial: true)
    sample = "/playlists/{add_playlist(dan, "Sample", [saga.source()], [cutting_cap(1000, 1)])}"
    for cap in [
      `{"cap":{"min_part_seconds":60}}`,
      `{"cap":{"episodes":2,"min_part_seconds":60}}`,
      `{"cap":{"seconds":null,"min_part_seconds":60}}`,
      `{"cap":{"seconds":600,"min_part_seconds":0}}`,
      `{"cap":{"seconds":600,"min_part_seconds":1.5}}`,
      `{"cap":{"seconds":600,"min_part_seconds":"60"}}`,
      `{"cap":{"seconds":600,"min_part_seconds":1000000001}}`,
    ] {
      recipe = recipe_json("Bad", [saga.source()], [cap])
      expect_bad_minimum(dan.post("/playlists", recipe))
      expect_bad_minimum(dan.put(sample, recipe))
    }

    expect dan.get("/playlists").int_at("items.size") == 1
    expect dan.get(sample).json_at("steps") == "[{cutting_cap(1000, 1)}]"

    for path in ["{sample}/queue", "{sample}/explain/{saga.episodes[0]}"] {
      for query in [
        "min_part_seconds=60",
        "seconds=600&min_part_seconds=",
        "seconds=600&min_part_seconds=1.5",
        "seconds=600&min_part_seconds=0",
        "seconds=600&min_part_seconds=1000000001",
      ] {
        expect_bad_minimum(dan.get("{path}?{query}"))
      }

      expect dan.get("{path}?seconds=0&min_part_seconds=1000000000").status() == 200
    }
  })
}
