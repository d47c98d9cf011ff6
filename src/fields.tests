import server/scenarios
import ./scenes {
  add_episode, add_playlist, add_show, keep_if, played, show_source, sign_up, with_server,
}

test "text goes by code point, once its case is folded by Unicode's default rule" with scenarios {
  with_server(() => {
    (pat, hal) = (sign_up("pat"), sign_up("hal"))
    show = add_show(pat, "W")
    for number, title in ["Émile", "Zoo", "9", "10", "Straße", "İstanbul"] {
      _ = add_episode(pat, show, title, number, 60)
    }

    for (step, expected) in [
      (`{"sort":{"by":"title"}}`, "10, 9, İstanbul, Straße, Zoo, Émile in 360"),
      (keep_if("title", "equals", `"STRASSE"`), "Straße in 60"),
      (keep_if("title", "contains", `"istanbul"`), " in 0"),
    ] {
      expect played(hal, add_playlist(hal, "Words", [show_source(show)], [step])) == expected
    }
  })
}
