import ./samples { sample_view }

expect ladder(sample_view())
  == "Dowager > King = Queen > Marshal > Abbot = Scribe > Falconer > Jester > Baker"

expect friendships(sample_view()) == "King+Queen, King+Jester, Abbot+Marshal"
