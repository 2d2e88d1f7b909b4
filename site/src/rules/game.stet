// One life, from the first case to its ending. This adds floods, hints and a score to the larva.
import random { Rng }
import ../words/vocabulary { Vocabulary }
import ./dealer { Dealer }
import ./draft { Draft, read_draft }
import ./floods { Floods, Verdict, Water }
import ./growth { full_growth }
import ./joining { Move, least_kept }
import ./larva { Larva }
import ./mineral { weight_of }
import ./planner { Life }
import ./stream { Slot, stone_count }
import ./tube { Letter }

pub const points_per_anchor = 50
const rarest_letter: Letter = 'Q'

pub type Ending = hatched | swept_away | walled_in

pub type Game {
  pub readonly larva: Larva,
  pub readonly floods: Floods,
  // Reading the draft searches the vocabulary, so it's done once for each change.
  pub readonly draft: Draft = :bare,
  pub readonly is_hinted: Bool = false,
  // How many letters the player has asked to shed.
  pub readonly trim: Int = 0,
  case_points: Int = 0,
  dealer: Dealer,
  rng: Rng,
}

pub fn Game.new(vocabulary: Vocabulary, word: Str, water: Water, seed: Int) -> Game {
  var rng = random.new(seed)
  floods = Floods(water)
  proposed = Life([Move { shed: 0, word }]).propose(vocabulary, floods.demand, edit rng)
  var game = Game { larva: Larva(vocabulary, word, proposed), floods, dealer: Dealer(seed), rng }
  game.stir()
  game
}

pub fn Game.word(self) -> Str { @larva.tube.word() }
pub fn Game.loose(self) -> Str { @larva.tube.loose }
pub fn Game.weight(self) -> Int { weight_of(@word()) }

pub fn Game.hint(self) -> Move? {
  if @is_hinted { @larva.promise } else { none }
}

// The letters that the hint still needs. There are none if the loose stones have strayed from it.
pub fn Game.hinted_letters(self) -> Str {
  if @is_hinted { @larva.stream.promised.strip_prefix(@loose()) else "" } else { "" }
}

pub fn Game.ending(self) -> Ending? {
  // Nobody is told that they're stuck while there's a word to build.
  claim if result == :walled_in {
    every move: Move {
      not move.is_legal(@word(), @larva.length(), @larva.vocabulary.words)
    }
  }

  if @larva.growth >= full_growth { return :hatched }
  if @floods.anchors <= 0 { return :swept_away }
  if @larva.promise is none { :walled_in } else { none }
}

pub fn Game.is_over(self) -> Bool { @ending() is not none }

pub fn Game.score(self) -> Int {
  @case_points + (if @ending() == :hatched { @floods.anchors * points_per_anchor } else { 0 })
}

// Adding letters makes the larva grow, but keeping them is what scores.
pub fn Game.points_for(self, move: Move) -> Int {
  if @is_hinted or @larva.tube.has_been(move.word) { return 0 }
  weight_of(move.word) * (@word().size - move.shed)
}

pub fn Game.is_dead_end(self, move: Move) -> Bool {
  not Life(@larva.tube.cases).can_hatch_after(move, @larva.vocabulary)
}

// Whether binding this move would itself bring a flood that it's too light for.
pub fn Game.would_lose_anchor(self, move: Move) -> Bool {
  brings_flood = not @floods.water.is_timed and @floods.wait == 1
  brings_flood and weight_of(move.word) < @floods.demand and @larva.growth_after(move) < full_growth
}

// How many letters would fall off the tail, as the draft stands.
pub fn Game.shed(self) -> Int {
  match @draft {
    :ready(move) | :too_short(move) => move.shed
    :begun(shed, _) => shed
    :bare | :nonsense => @trim
  }
}

pub fn Game.set_trim(edit self, trim: Int) {
  @trim = trim.clamp(0, @word().size - least_kept)
  @reread()
}

// Returns false if the stone can't be taken. Otherwise its slot gets a new stone.
pub fn Game.catch_stone(edit self, slot: Slot) -> Bool {
  if @is_over() or not @larva.catch_stone(slot) { return false }
  @restock(slot)
  @reread()
  true
}

// Lets go of all the loose stones but the first `count`.
pub fn Game.keep_loose(edit self, count: Size) {
  @larva.keep_loose(count)
  @reread()
}

// Reveals the promised word, and lets go of any stones that aren't part of it.
pub fn Game.take_hint(edit self) {
  move = copy @larva.promise else return
  @is_hinted = true
  @trim = move.shed
  @keep_loose(@loose().common_prefix(@larva.stream.promised).size)
}

pub fn Game.restock(edit self, slot: Slot) {
  // A letter that was dealt to a promised slot would never be seen, and would miss its turn.
  if slot < @larva.stream.promised.size { return }
  letter = @dealer.deal(@larva)
  @larva.restock(slot, letter)
}

// Binds the draft if it's ready. In untimed water that may bring a flood, whose verdict it returns.
pub fn Game.bind(edit self) -> Verdict? {
  if @is_over() { return none }
  :ready(move) = copy @draft else return none

  // A flood may pass before the next case is built, so that's planned for the one after it.
  proposed =
    Life(@larva.tube.cases + [move]).propose(@larva.vocabulary, @floods.demand + 1, edit @rng)
  @case_points += @points_for(move)

  // allow(slow-guard): It's one scan of the vocabulary for each case, and catches a stale draft.
  @larva.bind(move, proposed)
  @is_hinted = false
  @set_trim(0)
  @stir()
  if @floods.water.is_timed or @is_over() { none } else { @floods.approach(1, @weight()) }
}

pub fn Game.pass_time(edit self, milliseconds: Int) -> Verdict? {
  if @is_over() or not @floods.water.is_timed { return none }
  @floods.approach(milliseconds, @weight())
}

fn Game.reread(edit self) { @draft = read_draft(@larva, @trim) }

// Deals every stone afresh. The old letters are wiped out first, or the dealer would count on
// common ones that were about to go, and leave them out.
fn Game.stir(edit self) {
  for slot in 0..stone_count { @larva.restock(slot, rarest_letter) }
  for slot in 0..stone_count { @restock(slot) }
}
