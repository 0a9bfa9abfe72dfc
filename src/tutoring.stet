// The `hint` and `tutor` commands.
part of game

// Returns the next hint, after those that were given before.
fn Game.hint(edit self) -> List<Text> {
  hints = lessons.hints(@dialect)
  if @hints_taken < hints.size { @hints_taken += 1 }
  List.filled_by(@hints_taken, at => @hint_line(hints, at + 1))
}

// Fails unless that hint has been taken.
fn Game.reread_hint(self, number: Int) -> List<Text> {
  if not (1 <= number <= @hints_taken) { fail Confusion.unknown_hint }
  [@hint_line(lessons.hints(@dialect), number)]
}

fn Game.hint_line(self, hints: [Text], number: Int) -> Text {
  proved require 1 <= number <= @hints_taken

  "Hint {number} of {hints.size}: {hints[number - 1]}"
}

fn Game.review_slips(self) -> List<Text> {
  if @faulty_sentences.is_empty() { return ["\"Not a slip so far,\" says the tutor."] }

  // A player who could copy the king's sentences would have no need to work out the dialect.
  tells_all = @dialect.kind is :standard or @hints_taken == lessons.hints(@dialect).size
  var lines = List<Text>()
  for sentence in @faulty_sentences {
    lines += tutor.review(@dialect, @court.truth, sentence)
    if tells_all {
      lines.push(tutor.correction(@dialect, @court.truth, sentence))
    }
  }

  if not tells_all { lines.push(tutor.hints_first) }
  lines
}
