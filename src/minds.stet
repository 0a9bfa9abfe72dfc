// What one courtier believes, and how the King's words change it.
//
// This file has the code, from `Mind.hear` down. The rules that it's proved to keep are spelled out
// in minds_rules.stet, and the steps of their proofs are in minds_proofs.stet.
part minds_rules, minds_proofs

import ./baker_gap {
  can_put_baker_last, has_baker_last, making_room_sinks_nobody_far, request_sinks_nobody_far,
  word_sinks_nobody_far, words_sink_nobody_far,
}
import ./grammar { Request, Sentence, Slot, expected_ending, is_grammatical, agrees_with_itself }
import ./people { Person }
import ./slips { Implication, declared_rank, falsehoods, is_implied_by, words_at_fault }
import ./views { Standing, View, opposite }

// A courtier who has found a clue in this many requests is sure of the swap.
pub const certainty = 3

// An insulted courtier refuses requests for this many turns.
pub const sulk_turns = 6

pub type Mind {
  pub readonly view: View,
  pub readonly doubts: Int = 0,
  pub readonly sulks_until: Int = 0,
}

pub fn Mind.new(view: View) -> Mind { Mind { view } }

pub fn Mind.is_sulking(self, turn: Int) -> Bool { turn < @sulks_until }

pub fn Mind.forgive(edit self) { @sulks_until = 0 }

pub fn Mind.is_sure(self) -> Bool { @doubts >= certainty }

pub type Reading = insult | promotion | clue

// How a courtier took the ending of one word.
pub data Reaction { slot: Slot, reading: Reading, implication: Implication }

// What a courtier made of a request.
pub type Impression =
  | unremarkable
  | corrected  // It was faultless, and set right something that they believed.
  | noticed(List<Reaction>)

pub fn Impression.reactions(self) -> List<Reaction> {
  if self is :noticed(reactions) { reactions } else { [] }
}

// Takes in one of the King's requests. `owner` is the courtier whose mind this is.
pub fn Mind.hear(
  edit self,
  owner: Person,
  truth: View,
  sentence: Sentence,
  turn: Int,
) -> Impression {
  require owner != :king and owner != :baker
  require sentence.request.speaker == :king

  spec is_correct = is_grammatical(truth, sentence)
  spec is_about_baker = sentence.request.object == :baker

  // No day gets into this state, as baker_gap.stet shows.
  spec is_baker_stuck = is_correct and is_about_baker and not can_put_baker_last(truth, old @view)

  // A correct request is never punished, and sets the hearer right.
  claim if is_correct { takes_no_offense(old self, self, truth, result) }
  claim if is_correct and is_about_baker { @view.rank(:baker) == truth.rank(:baker) }
  claim if is_correct and not is_baker_stuck { is_convinced(@view, sentence) }
  claim (result == :corrected) == (is_correct and needs_correcting(old @view, sentence))
  claim if is_correct and is_grammatical(old @view, sentence) {
    moves_only_named_baker(old @view, @view, sentence)
  }

  // Whatever they've heard before, they notice just the slips that they should, and take each as
  // the rules say. It's a clue that brings doubt, and an insult to themselves that brings a sulk.
  claim reacts_rightly(truth, old @view, sentence, result.reactions())
  claim @doubts == old @doubts + if has_clue(result.reactions()) { 1 } else { 0 }
  claim @sulks_until
    == if insults(owner, result.reactions()) { turn + sulk_turns } else { old @sulks_until }

  // A slip changes only what it should, and nothing if it passes unnoticed.
  claim if not is_correct and result.reactions().is_empty() {
    result == :unremarkable and self == old self
  }

  claim if result is :noticed(reactions) and not @is_sure() {
    @view.rank(:king) == (old @view).rank(:king)
      and moves_no_bystander(old self, self, sentence, reactions)
      and believes_unless_undone(old self, self, reactions)
      and moves_everyone_as_taken(old self, self, reactions)
  }

  claim if @doubts > old @doubts and not @is_sure() { hedges_on_baker(self, owner) }

  // If a request could be true, and gives no clue, then nothing in it is undone.
  claim if agrees_with_itself(sentence) and @doubts == old @doubts {
    believes_all(@view, result.reactions())
      and (is_baker_stuck or keeps_declared_ranks(old @view, @view, sentence))
  }

  // No request can talk a courtier into a usurper, or sink anyone far.
  claim if has_no_usurper(truth) and is_loyal(old self, truth) { is_loyal(self, truth) }
  claim @is_sure() or request_sinks_nobody_far(truth, old @view, @view, sentence)

  if words_at_fault(truth, sentence).is_empty() { return @accept(truth, sentence) }

  before = copy @view
  reactions = @react(truth, sentence)
  if reactions.is_empty() { return :unremarkable }
  if reactions.any(each => each.reading == :insult and each.implication.person == owner) {
    @sulks_until = turn + sulk_turns
  }

  if reactions.any(reaction => reaction.reading == :clue) {
    @grow_suspicious(owner, truth)
  } else if needs_room(before, @view, sentence, reactions) {
    spec undone = @view
    @make_room(sentence)
    proof if @view != undone {
      making_room_moves_as_taken(truth, before, sentence, reactions, undone, @view)
    }
  }

  :noticed(reactions)
}

// `Mind.hear` in a form that claims can call.
pub fn Mind.after_hearing(
  self,
  owner: Person,
  truth: View,
  sentence: Sentence,
  turn: Int,
) -> (Mind, Impression) {
  var mind = copy self
  impression = mind.hear(owner, truth, sentence, turn)
  (mind, impression)
}

// Takes in a faultless request.
fn Mind.accept(edit self, truth: View, sentence: Sentence) -> Impression {
  if not words_at_fault(@view, sentence).is_empty() {
    @stand_corrected(truth, sentence)
    return :corrected
  }

  // The endings compare the Baker with only two people, so they can fit though he's misplaced.
  if sentence.request.object != :baker { return :unremarkable }
  was_last = Person.all.all(person => person == :baker or @view.rank(person) > @view.rank(:baker))
  @view.set_rank(:baker, truth.rank(:baker))
  if was_last { :unremarkable } else { :corrected }
}

// Puts the three people of a faultless request back in their true places.
fn Mind.stand_corrected(edit self, truth: View, sentence: Sentence) {
  claim if is_grammatical(truth, sentence) { is_grammatical(@view, sentence) }

  request = sentence.request
  @view.copy_tie(request.speaker, request.listener, from: truth)
  @view.copy_tie(request.speaker, request.object, from: truth)
  @view.copy_tie(request.listener, request.object, from: truth)
}

// Takes in the endings one by one, and returns what the courtier made of those that they noticed.
fn Mind.react(edit self, truth: View, sentence: Sentence) -> List<Reaction> {
  require sentence.request.speaker == :king
  claim reacts_rightly(truth, old @view, sentence, result)
  claim moves_only_those_named(old self, self, sentence)
  claim takes_usurpers_as_clues(truth, old @view, @view, sentence, result)
  claim if every reaction in result { reaction.reading == :clue } { @view == old @view }
  claim every reaction in result { is_settled(reaction, result, @view) }
  claim believes_unless_words_collide(@view, sentence, result)
  claim keeps_safe_ranks(old @view, @view, sentence)
  claim moves_as_taken_so_far(old @view, @view, sentence, result)
  claim words_sink_nobody_far(truth, old @view, @view, sentence, has_clue(result))

  // These aren't a loop, so that the prover can follow each word in turn.
  before = copy self
  you = @take_in(before, truth, sentence, :you)
  object = @take_in(before, truth, sentence, :object)
  verb = @take_in(before, truth, sentence, :verb)
  proof follow_the_words(before, self, truth, sentence, you, object, verb)

  [you, object, verb].filter_map(reaction => reaction)
}

// Returns what the courtier makes of one word, if they notice it. Whether they do depends on
// `before`, what they believed when the sentence began.
fn Mind.take_in(edit self, before: Mind, truth: View, sentence: Sentence, slot: Slot) -> Reaction? {
  require sentence.request.speaker == :king
  claim (result is not none) == stands_out(truth, before.view, sentence, slot)
  claim if result is some(reaction) {
    reaction.slot == slot
      and is_due(truth, before.view, sentence, reaction)
      and has_right_subject(sentence, reaction)
  }

  claim word_sinks_nobody_far(old @view, @view, sentence)

  implication = try before.notice(truth, sentence, slot)
  reading = @reading_of(implication, before.view, sentence)
  if reading != :clue { @believe(implication) }
  Reaction { slot, reading, implication }
}

// A slip passes unnoticed if the courtier already believes it. If it's wrong about both rank and
// closeness, rank is what they notice.
fn Mind.notice(self, truth: View, sentence: Sentence, slot: Slot) -> Implication? {
  claim (result is not none) == stands_out(truth, @view, sentence, slot)

  falsehoods(truth, sentence, slot).first_where(each => not each.holds_in(@view))
}

// A king can raise or lower anyone, and favor or snub them. But he would never put anyone above
// himself, or forget who else is friends with whom.
fn Mind.reading_of(self, implication: Implication, before: View, sentence: Sentence) -> Reading {
  if @would_put_above_king(implication) { return :clue }
  is_about_king = implication.other == :king
  match implication.relation {
    :rank(:above) => :promotion
    :rank(:below) => :insult
    :rank(:level) => if @is_rise(implication, before, sentence) { :promotion } else { :insult }
    :bond(:close) => if is_about_king { :promotion } else { :clue }
    :bond(:distant) => if is_about_king { :insult } else { :clue }
  }
}

fn Mind.would_put_above_king(self, implication: Implication) -> Bool {
  match implication.relation {
    :rank(:above) => @view.rank(implication.other) >= @view.rank(:king)
    :rank(:level) => @view.rank(implication.other) > @view.rank(:king)
    :rank(:below) | :bond(_) => false
  }
}

// Whether "level" is a rise for its subject. The courtier has taken in the request's earlier
// endings by now, and `before` is their view when it began.
fn Mind.is_rise(self, implication: Implication, before: View, sentence: Sentence) -> Bool {
  Implication { person, other, .. } = implication
  start = before.rank(person)

  // If the pronoun has just moved them to the King's level, and the request has the listener there
  // too, then that's where `make_room` will leave them.
  joins_king = sentence.you.standing == :level
    and sentence.object.standing == :level
    and @view.rank(person) != start
  end = @view.rank(if joins_king { :king } else { other })

  // Someone who stays put gains if the other came down to them.
  if end == start { before.rank(other) > start } else { end > start }
}

fn Mind.believe(edit self, implication: Implication) {
  claim implication.holds_in(@view)

  // An earlier ending may have made it so. To move its subject anyway could undo that ending.
  if implication.holds_in(@view) { return }
  Implication { person, relation, other } = implication
  match relation {
    :rank(standing) => @view.place(person, standing, other)
    :bond(closeness) => @view.set_closeness(person, other, closeness)
  }
}

// A courtier who suspects the swap hedges, and speaks of the Baker first as an equal and then as a
// better. One who is sure of it speaks of each man as he really is.
fn Mind.grow_suspicious(edit self, owner: Person, truth: View) {
  @doubts += 1
  if @is_sure() {
    @view.copy_place(:baker, from: truth, of: :king)
    @view.copy_place(:king, from: truth, of: :baker)
    return
  }

  hedge: Standing = if @doubts == 1 { :level } else { :above }
  if @view.tie(:baker, owner).standing != :above { @view.place(:baker, hedge, owner) }
}

// Whether taking in the slips has undone one of them, or cost the courtier a rank that the request
// declares.
fn needs_room(before: View, after: View, sentence: Sentence, reactions: [Reaction]) -> Bool {
  reactions.any(reaction => not reaction.implication.holds_in(after)) or Slot.all.any(slot => {
    rank = declared_rank(sentence, slot)
    rank.holds_in(before) and not rank.holds_in(after)
  })
}

// Moves the listener and the object as little as will make all three ranks hold. If the request
// contradicts itself then nothing will, and nobody moves.
fn Mind.make_room(edit self, sentence: Sentence) {
  require sentence.request.speaker == :king
  claim moves_only_those_named(old self, self, sentence) and has_same_friends(old @view, @view)
  claim if has_no_usurper(old @view) and not names_a_usurper(sentence) { has_no_usurper(@view) }
  claim @view == old @view or ranks_agree(@view, sentence)
  claim if can_make_room(sentence) { ranks_agree(@view, sentence) }
  claim @view == old @view or moves_object_to_pronoun(old @view, @view, sentence)
  claim is_smallest_shift(old @view, @view, sentence) by {
    cases sentence.you.standing, sentence.verb.standing
  }

  claim making_room_sinks_nobody_far(old @view, @view, sentence)

  Request { listener, object, .. } = sentence.request
  if object == :king { return }
  var mind = copy self
  mind.believe(declared_rank(sentence, :you))
  mind.believe(declared_rank(sentence, :object))

  // Whoever is to be farther from the King gives way, so that neither is pushed into his level.
  standing = sentence.verb.standing
  mind.believe(
    if standing == sentence.object.standing {
      Implication { person: object, relation: :rank(standing), other: listener }
    } else {
      Implication { person: listener, relation: :rank(opposite(standing)), other: object }
    }
  )

  if Slot.all.all(slot => declared_rank(sentence, slot).holds_in(mind.view)) { self = mind }
}
