// A life on paper: the words that were bound, and all that follows from them alone. It has no
// stream and no clock, so it's quick to play through again.
import json { Json }
import ../words/vocabulary { Vocabulary }
import ./floods { Floods, Verdict, Water }
import ./growth { full_growth }
import ./joining { Move }
import ./life { Life }
import ./mineral { weight_of }
import ./planner { can_hatch_after, is_continued }
import ./tube { Letter }

pub const points_per_anchor = 50

pub data Binding { move: Move, is_hinted: Bool }
pub Binding is Json

pub type Course {
  pub readonly vocabulary: Vocabulary,
  pub readonly gem: Letter?,
  pub readonly life: Life,
  // There's one for each case but the first.
  pub readonly bindings: List<Binding> = [],
  // These are the floods that bindings bring, so in timed water they never come nearer.
  pub readonly floods: Floods,
  pub readonly points: Int = 0,
  pub readonly has_given_up: Bool = false,
}
  claim @bindings.size == @life.cases.size - 1
  claim every i, binding in @bindings { binding.move == @life.cases[i + 1] }

pub fn Course.new(vocabulary: Vocabulary, word: Str, water: Water, gem: Letter? = none) -> Course {
  Course { vocabulary, gem, life: Life(word), floods: Floods(water) }
}

pub fn Course.beginning(self) -> Course {
  Course(@vocabulary, @life.cases[0].word, @floods.water, gem: @gem)
}

pub fn Course.word(self) -> Str { @life.word() }
pub fn Course.length(self) -> Int { @life.length() }
pub fn Course.has_hatched(self) -> Bool { @life.growth >= full_growth }

pub fn Course.is_over(self) -> Bool {
  @has_hatched()
    or @floods.anchors <= 0
    or @has_given_up
    or not is_continued(@vocabulary, @word(), @length())
}

pub fn Course.allows(self, move: Move) -> Bool {
  claim result == (not @is_over() and move.is_legal(@word(), @length(), @vocabulary.words))

  not @is_over() and move.is_legal(@word(), @length(), @vocabulary.starting_with(move.word))
}

// In timed water, only the game knows how many anchors are left.
pub fn Course.score(self, anchors: Int? = none) -> Int {
  @points + (if @has_hatched() { (anchors else @floods.anchors) * points_per_anchor } else { 0 })
}

pub fn Course.is_dead_end(self, move: Move) -> Bool {
  not can_hatch_after(@life, move, @vocabulary)
}

pub fn Course.adds_gem(self, move: Move) -> Bool {
  @gem is some(gem) and move.added_to(@word()).bytes.has(gem)
}

// Adding letters makes the larva grow, but keeping them is what scores.
pub fn Course.points_for(self, move: Move, is_hinted: Bool = false) -> Int {
  require move.continues(@word())

  // Only a stone that's added can double the word, and several gems double it just once.
  spec kept = @word().size - move.shed
  spec is_doubled = any i in kept..move.word.size { @gem is some(gem) and move.word[i] == gem }
  spec is_new = every case in @life.cases { case.word != move.word }
  claim if is_hinted or not is_new {
    result == 0
  } else {
    result == weight_of(move.word) * kept * (if is_doubled { 2 } else { 1 })
  }

  if is_hinted or @life.has_worn(move.word) { return 0 }
  weight_of(move.word) * (@word().size - move.shed) * (if @adds_gem(move) { 2 } else { 1 })
}

// Whether binding this move would itself bring a flood that it's too light for.
pub fn Course.would_lose_anchor(self, move: Move) -> Bool {
  not @floods.water.is_timed and @floods.wait <= 1 and @life.is_too_light(move, @floods.demand)
}

// In untimed water a binding may bring a flood, whose verdict this returns.
pub fn Course.follow(edit self, binding: Binding) -> ignorable Verdict? {
  require @allows(binding.move)
  claim @bindings == old @bindings + [binding] and @life.cases == old @life.cases + [binding.move]
  claim @points == old @points + (old self).points_for(binding.move, is_hinted: binding.is_hinted)
  claim @life.growth == (old @life).growth_after(binding.move)
  claim identical(@vocabulary, old @vocabulary) and @gem == old @gem and not @has_given_up

  // A flood comes if it's due, unless the word has ended the life first.
  claim (result is not none)
    == (not @floods.water.is_timed
      and old @floods.wait <= 1
      and not @has_hatched()
      and is_continued(@vocabulary, @word(), @length()))
  claim (result == :torn) == (result is not none and weight_of(@word()) < old @floods.demand)
  claim @floods.anchors == old @floods.anchors - (if result == :torn { 1 } else { 0 })
  claim @floods.demand == old @floods.demand + (if result is none { 0 } else { 1 })
  claim @floods.water == old @floods.water

  move = binding.move
  @points += @points_for(move, is_hinted: binding.is_hinted)
  @life.wear(move)
  @bindings.push(binding)
  if @floods.water.is_timed or @is_over() {
    none
  } else {
    @floods.approach(1, weight_of(move.word))
  }
}

pub fn Course.give_up(edit self) { @has_given_up = true }
