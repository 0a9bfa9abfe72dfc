import ./samples { feed, sample_view }

test "the three endings cover the three pairs of people" {
  sentence = inflect(sample_view(), feed(:abbot, :jester, :marshal))
  expect sentence.you == Tie { standing: :below, closeness: :distant }
  expect sentence.object == Tie { standing: :above, closeness: :close }
  expect sentence.verb == Tie { standing: :above, closeness: :distant }
}

test "'me' is measured from the listener" {
  sentence = inflect(sample_view(), feed(:king, :jester, :king))
  expect sentence.you == Tie { standing: :below, closeness: :close }
  expect sentence.object == Tie { standing: :above, closeness: :close }
  expect sentence.verb == sentence.object
}
