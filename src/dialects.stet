// Which ending says what, in the standard tongue or in a dialect of it.
//
// The rest of the game works with ties, which are always measured as in the standard tongue. A
// dialect comes in only where a word is spelled or read.
import random
import ./grammar { Pronoun, Request, Sentence, Slot, Verb }
import ./views { Tie, opposite }

pub type Vowel = a | e | i | o | u
pub type Tail = l | sh | th | nd | st | ri | mo | ya

// A word's ending, as it sounds.
pub data Suffix { vowel: Vowel, tail: Tail }

pub fn Suffix.spelling(self) -> Text { "{@vowel.name}{@tail.name}" }

pub fn Suffix.is_spelled(self, text: Str) -> Bool { text.strip_prefix(@vowel.name) == @tail.name }

// The marks for rank go above, level, below. Those for closeness go close, distant.
pub type Marks =
  | vowel_for_rank(vowels: [Vowel; 3], pronoun_tails: [Tail; 2], verb_tails: [Tail; 2])
  | tail_for_rank(vowels: [Vowel; 2], pronoun_tails: [Tail; 3], verb_tails: [Tail; 3])

// Every dialect but the standard tongue has the number that drew it, and one irregular verb.
pub type Kind = standard | numbered(number: u32, irregular: Verb)

pub data Dialect {
  kind: Kind,
  marks: Marks,
  // In a word that's turned, above and below change places.
  turns_me: Bool = false,
  turns_third_person: Bool = false,
  turns_verbs: Bool = false,
}

pub const standard = Dialect {
  kind: :standard,
  marks: :vowel_for_rank([:a, :e, :o], [:l, :sh], [:ri, :th]),
}

spec fn are_distinct<T: Exact>(marks: [T]) -> Bool {
  every a in 0..marks.size {
    every b in 0..a { marks[a] != marks[b] }
  }
}

// What a dialect can be: no vowel or tail has two uses, and one of five verbs is irregular.
pub spec fn is_possible(dialect: Dialect) -> Bool {
  dialect.kind is :numbered(_, :feed | :pay | :advise | :serenade | :praise)
    and match dialect.marks {
      :vowel_for_rank(vowels, [p, q], [x, y]) => are_distinct(vowels) and are_distinct([p, q, x, y])
      :tail_for_rank(vowels, [p, q, r], [x, y, z]) =>
        are_distinct(vowels) and are_distinct([p, q, r, x, y, z])
    }
}

const may_be_irregular: List<Verb> = [:feed, :pay, :advise, :serenade, :praise]

// Players come back to a dialect by its number, so these draws have to stay as they are, in order.
pub fn draw(number: u32) -> Dialect {
  claim is_possible(result) and result.kind is :numbered(drawn_by, _) and drawn_by == number

  var rng = random.new(number)
  vowels = rng.sample(Vowel.all, 3)
  tails = rng.sample(Tail.all, 6)
  marks: Marks = if rng.chance(0.5) {
    :vowel_for_rank([vowels[0], vowels[1], vowels[2]], [tails[0], tails[1]], [tails[2], tails[3]])
  } else {
    :tail_for_rank(
      [vowels[0], vowels[1]],
      [tails[0], tails[1], tails[2]],
      [tails[3], tails[4], tails[5]],
    )
  }

  Dialect {
    marks,
    turns_me: rng.chance(0.5),
    turns_third_person: rng.chance(0.5),
    turns_verbs: rng.chance(0.5),
    kind: :numbered(number, may_be_irregular[rng.below(may_be_irregular.size)]),
  }
}

// The kinds of word that can have different endings.
pub type Paradigm = pronoun(Pronoun) | regular_verb | irregular_verb

pub fn Dialect.verb_paradigm(self, verb: Verb) -> Paradigm {
  if @kind is :numbered(_, irregular) and irregular == verb {
    :irregular_verb
  } else {
    :regular_verb
  }
}

fn Dialect.paradigm(self, request: Request, slot: Slot) -> Paradigm {
  match slot {
    :you => :pronoun(:you)
    :object => :pronoun(request.object_pronoun())
    :verb => @verb_paradigm(request.verb)
  }
}

pub fn Dialect.is_turned(self, paradigm: Paradigm) -> Bool {
  match paradigm {
    :pronoun(:you) => false
    :pronoun(:me) => @turns_me
    :pronoun(:third_person) => @turns_third_person
    :regular_verb | :irregular_verb => @turns_verbs
  }
}

pub fn Dialect.suffix(self, paradigm: Paradigm, tie: Tie) -> Suffix {
  rank = Int(if @is_turned(paradigm) { opposite(tie.standing) } else { tie.standing })
  closeness = Int(tie.closeness)
  has_verb_tail = paradigm is :regular_verb
  match @marks {
    :vowel_for_rank(vowels, pronoun_tails, verb_tails) => Suffix {
      vowel: vowels[rank],
      tail: if has_verb_tail { verb_tails[closeness] } else { pronoun_tails[closeness] },
    }
    :tail_for_rank(vowels, pronoun_tails, verb_tails) => Suffix {
      vowel: vowels[closeness],
      tail: if has_verb_tail { verb_tails[rank] } else { pronoun_tails[rank] },
    }
  }
}

pub fn Dialect.suffix_in(self, sentence: Sentence, slot: Slot) -> Suffix {
  @suffix(@paradigm(sentence.request, slot), sentence.ending(slot))
}

// No ending of a word can be taken two ways.
pub proof fn endings_are_unambiguous(dialect: Dialect, paradigm: Paradigm, a: Tie, b: Tie) {
  require dialect == standard or is_possible(dialect)

  claim (dialect.suffix(paradigm, a) == dialect.suffix(paradigm, b)) == (a == b)
}

// Returns a word's six endings as in "-al": close and then distant, for above, level and below.
pub fn Dialect.endings(self, paradigm: Paradigm) -> List<Text> {
  Tie.all().map(tie => "-{@suffix(paradigm, tie).spelling()}")
}
