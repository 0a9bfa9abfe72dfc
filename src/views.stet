// A view is one account of who outranks whom, and who is close to whom. The truth is a view, and so
// is what each courtier believes.
import ./people { Person, head_count }

pub type Standing = above | level | below
pub type Closeness = close | distant

// Where one person stands in relation to another. Each word ending declares one of these.
pub data Tie { standing: Standing, closeness: Closeness }

pub fn Tie.all() -> List<Tie> {
  Standing.all.flat_map(standing => Closeness.all.map(closeness => Tie { standing, closeness }))
}

pub table opposite(standing: Standing) -> Standing {
  :above => :below
  :level => :level
  :below => :above
}

pub type View {
  ranks: [Int; head_count] = [0; head_count],
  friendships: [Bool; head_count * head_count] = [false; head_count * head_count],
}

// A new view has everyone level, and no friends.
pub fn View.new() -> View { View {} }

// Both orders of a pair have the same index, so friendship is always mutual.
fn pair_index(a: Person, b: Person) -> Int {
  min(Int(a), Int(b)) * head_count + max(Int(a), Int(b))
}

// A larger number outranks a smaller one.
pub fn View.rank(self, person: Person) -> Int { @ranks[Int(person)] }

pub fn View.are_close(self, a: Person, b: Person) -> Bool { @friendships[pair_index(a, b)] }

pub fn View.tie(self, person: Person, other: Person) -> Tie {
  claim (result.standing == :above) == (@rank(person) > @rank(other))
  claim (result.standing == :below) == (@rank(person) < @rank(other))
  claim (result.closeness == :close) == @are_close(person, other)

  Tie {
    standing: if @rank(person) == @rank(other) {
      :level
    } else if @rank(person) > @rank(other) {
      :above
    } else {
      :below
    },
    closeness: if @are_close(person, other) { :close } else { :distant },
  }
}

pub proof fn ties_are_mutual(view: View, a: Person, b: Person) {
  claim view.tie(a, b).standing == opposite(view.tie(b, a).standing)
  claim view.tie(a, b).closeness == view.tie(b, a).closeness
}

pub fn View.set_rank(edit self, person: Person, rank: Int) { @ranks[Int(person)] = rank }

pub fn View.set_closeness(edit self, a: Person, b: Person, closeness: Closeness) {
  claim @tie(a, b).closeness == closeness

  @friendships[pair_index(a, b)] = closeness == :close
}

// Moves `person` just above `other`, level with them or just below them.
pub fn View.place(edit self, person: Person, standing: Standing, other: Person) {
  require person != other
  claim @tie(person, other).standing == standing
  claim every rest: Person { rest == person or @rank(rest) == (old self).rank(rest) }

  step = match standing {
    :above => 1
    :level => 0
    :below => -1
  }

  @set_rank(person, @rank(other) + step)
}

// Gives both people the ranks that they have in another view, and the same closeness.
pub fn View.copy_tie(edit self, a: Person, b: Person, from: View) {
  @set_rank(a, from.rank(a))
  @set_rank(b, from.rank(b))
  @set_closeness(a, b, from.tie(a, b).closeness)
}

// Gives `person` the rank and the friends that `of` has in another view.
pub fn View.copy_place(edit self, person: Person, from: View, of: Person) {
  @set_rank(person, from.rank(of))
  for other in Person.all { @set_closeness(person, other, from.tie(of, other).closeness) }
}
