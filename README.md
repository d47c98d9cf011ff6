# Rule-built podcast playlists

An HTTP service where listeners define self-filling playlists with filters, turn-taking and time
budgets, while serial shows always stay in order.
