// Which letters are in the water. Where each stone has drifted to is the scene's business.
import ./tube { Letter }

pub const stone_count = 18

pub type Slot = Int where 0 <= it < stone_count

// The first slots carry the promised letters, and a stone that leaves one of them is replaced by
// its twin. So the promise survives any number of missed or wasted stones.
pub data Stream { promised: Text = "", others: [Letter; stone_count] = ['E'; stone_count] }

pub fn Stream.letter(self, slot: Slot) -> Letter {
  if slot < @promised.size { Letter(@promised[slot]) } else { @others[slot] }
}

pub fn Stream.has(self, letter: Letter) -> Bool {
  for slot in 0..stone_count {
    if @letter(slot) == letter { return true }
  }

  false
}
