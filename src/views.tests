test "to pass someone is to pass everyone below them" {
  var view = View.new()
  view.set_rank(:queen, 30)
  view.set_rank(:abbot, 20)
  view.set_rank(:scribe, 10)
  view.place(:jester, :above, :abbot)
  expect view.tie(:jester, :scribe).standing == :above
  expect view.tie(:jester, :abbot).standing == :above
  expect view.tie(:jester, :queen).standing == :below
}

test "a friendship joins just those two" (a: Person, b: Person, c: Person, d: Person) {
  var view = View.new()
  view.set_closeness(a, b, :close)
  expect view.are_close(c, d) == ((c, d) == (a, b) or (c, d) == (b, a))
}
