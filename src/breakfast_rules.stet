// What's proved of breakfast, and then the steps of those proofs.
part of breakfast

// Whether this is one of the sixty requests that a dialect's breakfast can have.
spec fn is_breakfast_request(request: Request) -> Bool {
  request.speaker is :queen | :dowager
    and request.listener is :king | :queen | :dowager
    and request.object is :king | :queen | :dowager | :baker
    and request.verb is :feed | :pay | :advise | :serenade | :praise
}

// Whether these are seven different requests of the sixty, in which both ladies speak.
spec fn is_fair_breakfast(talk: [Request]) -> Bool {
  talk.size == 7
    and (every request in talk { is_breakfast_request(request) })
    and (every a in 0..7 {
      every b in 0..a { talk[a] != talk[b] }
    })
    and (any request in talk { request.speaker == :queen })
    and (any request in talk { request.speaker == :dowager })
}

// A request's three endings compare every two of the people in it.
spec fn compares(request: Request, a: Person, b: Person) -> Bool {
  people = [request.speaker, request.listener, request.object]
  people.has(a) and people.has(b)
}

pub proof fn dialects_share_breakfast(seed: u32, a: Dialect, b: Dialect) {
  require is_possible(a) and is_possible(b)

  claim requests(seed, a) == requests(seed, b)
}

// What the tutor says of the four people who come into breakfast.
spec fn is_as_told(truth: View) -> Bool {
  truth.rank(:dowager) > truth.rank(:king)
    and truth.rank(:king) == truth.rank(:queen)
    and truth.rank(:queen) > truth.rank(:baker)
    and truth.are_close(:king, :queen)
    and not truth.are_close(:dowager, :king)
    and not truth.are_close(:dowager, :queen)
    and every person: Person { not truth.are_close(:baker, person) }
}

spec fn sound_alike(a: Dialect, b: Dialect, sentence: Sentence) -> Bool {
  every slot: Slot { a.suffix_in(sentence, slot) == b.suffix_in(sentence, slot) }
}

// Any guess at the dialect that fits breakfast has the right endings for every other sentence too.
pub proof fn breakfast_settles_the_dialect(
  seed: u32,
  truth: View,
  spoken: Dialect,
  guess: Dialect,
) {
  require is_as_told(truth) and is_possible(spoken) and is_possible(guess)
  require every request in requests(seed, spoken) {
    sound_alike(spoken, guess, inflect(truth, request))
  }

  claim every sentence: Sentence { sound_alike(spoken, guess, sentence) }

  prove every menu: List<Request> {
    if is_full_menu(menu) and is_permutation(requests(seed, spoken), menu) {
      every sentence: Sentence { sound_alike(spoken, guess, sentence) }
    }
  } by {
    menu_settles_the_dialect(menu, truth, spoken, guess)
  }
}

// ---- Steps

// Whether the lines are one of each course, in order, with their verbs as they have to be.
spec fn is_full_menu(menu: [Request]) -> Bool {
  menu.size == 7
    and (every at in 0..7 {
      is_breakfast_request(menu[at]) and Course.all[at].allows(menu[at])
    })
    and (every a in 0..5 {
      every b in 0..a { menu[a].verb != menu[b].verb }
    })
    and menu[5].verb != menu[6].verb
}

spec fn agree_on(
  a: Dialect,
  b: Dialect,
  paradigm: Paradigm,
  standing: Standing,
  closeness: Closeness,
) -> Bool {
  a.suffix(paradigm, Tie { standing, closeness }) == b.suffix(paradigm, Tie { standing, closeness })
}

spec fn agree_on_verb(a: Dialect, b: Dialect, verb: Verb, standing: Standing) -> Bool {
  tie = Tie { standing, closeness: :distant }
  a.suffix(a.verb_paradigm(verb), tie) == b.suffix(b.verb_paradigm(verb), tie)
}

proof fn menu_settles_the_dialect(menu: [Request], truth: View, spoken: Dialect, guess: Dialect) {
  require is_full_menu(menu) and is_as_told(truth) and is_possible(spoken) and is_possible(guess)
  require every request in menu { sound_alike(spoken, guess, inflect(truth, request)) }

  claim every sentence: Sentence { sound_alike(spoken, guess, sentence) }

  prove every at in 0..7 { sound_alike(spoken, guess, inflect(truth, menu[at])) } by { cases at }

  // "You" comes at all three ranks, and each of the five verbs looks up or down.
  prove agree_on(spoken, guess, :pronoun(:you), :above, :distant)
  prove agree_on(spoken, guess, :pronoun(:you), :level, :close)
  prove agree_on(spoken, guess, :pronoun(:you), :below, :distant)
  prove agree_on_verb(spoken, guess, menu[0].verb, :above)
  prove agree_on_verb(spoken, guess, menu[1].verb, :above)
  prove agree_on_verb(spoken, guess, menu[2].verb, :below)
  prove agree_on_verb(spoken, guess, menu[3].verb, :below)
  prove agree_on_verb(spoken, guess, menu[4].verb, :above)
    or agree_on_verb(spoken, guess, menu[4].verb, :below)

  // Those show which verb has the pronouns' tails, and the rest follows.
  prove spoken.kind is :numbered(_, irregular)
    and guess.kind is :numbered(_, guessed)
    and irregular == guessed
  prove spoken.turns_verbs == guess.turns_verbs
  prove spoken.turns_me == guess.turns_me and spoken.turns_third_person == guess.turns_third_person
  prove spoken.marks == guess.marks
}
