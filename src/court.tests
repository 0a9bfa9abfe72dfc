import random
import ./dialects { standard }
import ./samples { feed, full_hall, sentence_of }
import ./words

test "what the tutor says of the royal family and the Baker is true every day" (seed: u32) {
  var rng = random.new(seed)
  truth = Court.deal(edit rng).truth
  expect truth.tie(:dowager, :king).standing == :above
  expect truth.tie(:queen, :king).standing == :level
  expect truth.are_close(:king, :queen)
  expect not truth.are_close(:dowager, :king) and not truth.are_close(:dowager, :queen)
  expect Person.all.all(person => not truth.are_close(person, :baker))
  for officer in officers {
    expect truth.tie(officer, :king).standing == :below
    expect truth.tie(officer, :baker).standing == :above
  }
}

test "the day starts with the family in the hall, and nobody mistaken" (seed: u32) {
  var rng = random.new(seed)
  court = Court.deal(edit rng)
  expect court.company() == [:dowager, :queen]
  expect Person.all.all(person => court.mind(person).view == court.truth)
}

test "two courtiers speak differently if only one heard the slip" {
  var court = full_hall()
  hearings = court.proclaim(sentence_of("Queen, vel Abbot kesh panoth"), turn: 0)
  expect not hearings.any(hearing => hearing.hearer == :scribe)
  expect words.spell(standard, court.voice(feed(:abbot, :scribe, :abbot)))
    == "Scribe, vosh nash panath."
  expect words.spell(standard, court.voice(feed(:scribe, :abbot, :scribe)))
    == "Abbot, vesh nesh paneth."
}
