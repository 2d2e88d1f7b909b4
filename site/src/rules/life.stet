// The cases that a larva has worn, and how far they've made it grow. The rules that follow from
// those alone are all here. A game has one Life, in its course, and the planner imagines others.
import ./growth { full_growth, instar_at }
import ./joining { Move }
import ./mineral { weight_of }

// The first case is the one that the larva was born with, and sheds nothing.
pub type Life { pub readonly cases: List<Move>, pub readonly growth: Int = 0 }
  claim @cases.size >= 1
  claim every i in 1..@cases.size { @cases[i].continues(@cases[i - 1].word) }

pub fn Life.new(word: Str) -> Life { Life { cases: [Move { shed: 0, word }] } }

pub fn Life.word(self) -> Str { @cases[@cases.size - 1].word }

// How many letters the next case has to have.
pub fn Life.length(self) -> Int { instar_at(@growth).length }

pub fn Life.has_worn(self, word: Str) -> Bool { @cases.any(case => case.word == word) }

// Wearing a word for a second time is allowed, but doesn't feed the larva.
pub fn Life.growth_after(self, move: Move) -> Int {
  // Other claims say how the larva grows by calling this, so here it's spelled out.
  spec is_new = every case in @cases { case.word != move.word }
  claim result == @growth + (if is_new { move.word.size - (@word().size - move.shed) } else { 0 })

  if @has_worn(move.word) { @growth } else { @growth + move.added_to(@word()).size }
}

pub fn Life.hatches_with(self, move: Move) -> Bool { @growth_after(move) >= full_growth }

// How much a move's word lacks of the weight that a flood demands. A word that hatches the larva
// meets no flood, and so lacks nothing.
pub fn Life.shortfall(self, move: Move, demand: Int) -> Int {
  lacking = demand - weight_of(move.word)
  if lacking <= 0 or @hatches_with(move) { 0 } else { lacking }
}

pub fn Life.is_too_light(self, move: Move, demand: Int) -> Bool { @shortfall(move, demand) > 0 }

// Whether `move` would come through a flood that `other` wouldn't.
pub fn Life.is_safer(self, move: Move, other: Move) -> Bool {
  demand = weight_of(other.word) + 1
  @is_too_light(other, demand) and not @is_too_light(move, demand)
}

pub fn Life.wear(edit self, move: Move) {
  require move.continues(@word())
  claim @cases == old @cases + [move] and @growth == (old self).growth_after(move)

  @growth = @growth_after(move)
  @cases.push(move)
}
