import server/scenarios
import ./scenes { publish, Shows, sign_up, with_server }

test "a listener's rows come a page at a time, and each can be deleted once" with scenarios {
  with_server(() => {
    Shows { news, talk, quick, .. } = publish()
    ivy = sign_up("ivy")
    (episodes, shows) = (news.episodes[..3], [news, quick, talk].map(series => series.show))
    for (list, key, ids, body) in [
      ("/me/progress", "episode", episodes, `{"position_seconds":60}`),
      ("/me/fields", "subject", episodes, `{"fields":{"rating":5}}`),
      ("/me/following", "show", shows[..], `{}`),
    ] {
      for id in ids { expect ivy.put("{list}/{id}", body).status() == 200 }
      first = ivy.get("{list}?limit=2")
      second = ivy.get("{list}?limit=2&from={first.text_at("next")}")
      expect first.int_at("items.size") == 2 and second.int_at("items.size") == 1
      expect second.json_at("next") == "null"
      listed = [(first, 0), (first, 1), (second, 0)].map(((page, at)) => {
        page.text_at("items.{at}.{key}")
      })

      expect listed.sorted() == ids.sorted()
      for (limit, status) in [(200, 200), (0, 400), (201, 400)] {
        expect ivy.get("{list}?limit={limit}").status() == status
      }

      for status in [204, 404] { expect ivy.delete("{list}/{ids[0]}").status() == status }
    }
  })
}
