// The larva's tube: every case that it has been, and the loose stones that wait at its mouth.
import ./joining { Move }

pub type Letter = u8 where 'A' <= it <= 'Z'

pub type Tube {
  // Each case in turn. The first is the one that the larva was born with, and sheds nothing.
  pub readonly cases: List<Move>,
  pub readonly loose: Text = "",
}
  claim @cases.size >= 1
  // Every new case begins with an unchanged ending of the old one, at least two letters long.
  claim every i in 1..@cases.size { @cases[i].continues(@cases[i - 1].word) }

// The tube of a larva that has already been through these cases.
pub fn Tube.new(cases: [Move]) -> Tube {
  proved require cases.size >= 1
  proved require every i in 1..cases.size { cases[i].continues(cases[i - 1].word) }

  Tube { cases }
}

pub fn Tube.word(self) -> Str { @cases[@cases.size - 1].word }

pub fn Tube.hold(edit self, letter: Letter) { @loose.push(letter) }

pub fn Tube.let_go(edit self, index: Size) {
  require index < @loose.size

  @loose = "{@loose[..index]}{@loose[index + 1..]}"
}

// Lets go of all the loose stones but the first `count`.
pub fn Tube.keep_loose(edit self, count: Size) { @loose.truncate(min(count, @loose.size)) }

// Whether the loose stones are just the ones that this move adds.
pub fn Tube.is_ready_for(self, move: Move) -> Bool {
  move.continues(@word()) and move.added_to(@word()) == @loose
}

pub fn Tube.rebuild(edit self, move: Move) {
  require @is_ready_for(move)
  claim @word().bytes == (old @word()).bytes[move.shed..] + (old @loose).bytes
  claim @cases == old @cases + [move] and @loose.is_empty()

  @cases.push(move)
  @loose.clear()
}
