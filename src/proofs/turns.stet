// A lemma for privacy.stet, which shows that a rotation doesn't depend on how other members listen.
part of turns

pub proof fn same_turns(a: State, b: State, viewer: Viewer) {
  require stored.are_alike(a, b, viewer)
  claim if last_turns(a, viewer) returns x and last_turns(b, viewer) returns y { identical(x, y) }

  x = a.progress.keys_in(:under(viewer.id()))
  y = b.progress.keys_in(:under(viewer.id()))
  prove every key in x { key.0 == viewer.id() }
  prove every key in y { key.0 == viewer.id() }
  prove every key in x { y.has(key) }
  prove every key in y { x.has(key) }
  same_members_sorted(x, y, (p, q) => p < q)
}
