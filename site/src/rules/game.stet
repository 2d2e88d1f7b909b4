// One life, from the first case to its ending. This adds floods, hints and a score to the larva.
import random { Rng }
import ../words/vocabulary { Vocabulary }
import ./course { Binding, Course }
import ./dealer { Dealer }
import ./floods { Floods, Verdict, Water }
import ./growth { full_growth, instar_at }
import ./joining { Move }
import ./larva { Larva, mouth_capacity }
import ./mineral { mineral_of, weight_of }
import ./mouth { Mouth }
import ./planner { is_continued, propose }
import ./progress { Progress }
import ./stream { Slot, stone_count }
import ./tube { Letter }

const rarest_letter: Letter = 'Q'

pub type Ending = hatched | swept_away | walled_in | gave_up

pub type Game {
  pub readonly larva: Larva,
  pub readonly floods: Floods,
  pub readonly course: Course,
  pub readonly mouth: Mouth = Mouth(),
  pub readonly is_hinted: Bool = false,
  dealer: Dealer,
  rng: Rng,
}
  // The page offers Bind by the draft, so that must never be out of date.
  claim @mouth.is_up_to_date(@larva)
  claim @mouth.letters.bytes.starts_with(@larva.tube.loose.bytes)
  // The course is all that's saved, and all that par is worked out on, so the larva's copies must
  // never differ from it.
  claim @course.life.cases == @larva.tube.cases and @course.life.growth == @larva.growth
  claim identical(@course.vocabulary, @larva.vocabulary) and @course.floods.water == @floods.water
  claim @floods.water.is_timed or @course.floods == @floods

pub fn Game.new(vocabulary: Vocabulary, word: Str, water: Water, seed: Int) -> Game {
  claim result.word() == word and result.mouth.letters.is_empty()
  claim identical(result.larva.vocabulary, vocabulary)

  Game.resume(Course(vocabulary, word, water), none, seed)
}

// Takes up a course where it left off, with fresh gravel. A hint brings its own trim with it.
pub fn Game.resume(course: Course, hint: Move?, seed: Int) -> Game {
  claim identical(result.course, course) and result.floods == course.floods
  claim result.mouth.letters.is_empty() and result.is_hinted == (hint is not none)
  claim if hint is some(move)
      and move.is_legal(course.word(), course.length(), course.vocabulary.words) {
    result.hint() == hint and result.mouth.trim == move.shed
  }

  var rng = random.new(seed)
  proposed = if hint is not none {
    hint
  } else {
    propose(course.life, course.vocabulary, course.floods.demand, edit rng)
  }

  larva = Larva(course, proposed)
  var game = Game {
    larva,
    floods: course.floods,
    course,
    is_hinted: hint is not none,
    dealer: Dealer(seed),
    rng,
  }

  game.stir()
  if hint is some(move) { game.set_trim(move.shed) }
  game
}

pub fn Game.progress(self) -> Progress {
  Progress { bindings: @course.bindings, hint: @hint(), has_given_up: @course.has_given_up }
}

pub fn Game.word(self) -> Str { @larva.tube.word() }
pub fn Game.loose(self) -> Str { @larva.tube.loose }
pub fn Game.outlines(self) -> Str { @mouth.letters[@loose().size..] }
pub fn Game.has_outlines(self) -> Bool { @mouth.letters != @loose() }

// The letter of the outline that's to be filled next.
pub fn Game.awaited(self) -> u8? { @mouth.letters.bytes.get(@loose().size) }

pub fn Game.weight(self) -> Int { weight_of(@word()) }

pub fn Game.hint(self) -> Move? {
  if @is_hinted { @larva.promise } else { none }
}

// The letters that the hint still needs. There are none if the mouth's have strayed from it.
pub fn Game.hinted_letters(self) -> Str {
  if @is_hinted { @larva.stream.promised.strip_prefix(@mouth.letters) else "" } else { "" }
}

pub fn Game.ending(self) -> Ending? {
  // Nobody is told that they're stuck while there's a word to build.
  claim if result == :walled_in {
    every move: Move {
      not move.is_legal(@word(), @larva.length(), @larva.vocabulary.words)
    }
  }

  claim (result == :hatched) == (@larva.growth >= 48)
  claim (result == :swept_away) == (@larva.growth < 48 and @floods.anchors <= 0)
  claim if result is none { @larva.promise is not none }

  if @larva.growth >= full_growth { return :hatched }
  if @floods.anchors <= 0 { return :swept_away }
  if @larva.promise is none { return :walled_in }
  if @course.has_given_up { :gave_up } else { none }
}

pub fn Game.is_over(self) -> Bool { @ending() is not none }

pub fn Game.score(self) -> Int { @course.score(anchors: @floods.anchors) }
pub fn Game.points_for(self, move: Move) -> Int { @course.points_for(move, is_hinted: @is_hinted) }
pub fn Game.is_dead_end(self, move: Move) -> Bool { @course.is_dead_end(move) }

// Whether the next flood would tear this word loose.
pub fn Game.is_too_light(self, move: Move) -> Bool {
  @course.life.is_too_light(move, @floods.demand)
}

// Whether binding the draft would itself bring the flood that takes the last anchor.
pub fn Game.would_be_swept_away(self) -> Bool {
  :ready(move) = @mouth.draft else return false
  if @floods.anchors != 1 or not @course.would_lose_anchor(move) { return false }

  // A word that nothing continues walls the larva in before the flood can come.
  is_continued(@larva.vocabulary, move.word, instar_at(@course.life.growth_after(move)).length)
}

// How many letters would fall off the tail, as the draft stands.
pub fn Game.shed(self) -> Int {
  match @mouth.draft {
    :ready(move) | :too_short(move) => move.shed
    :begun(shed, _) => shed
    :bare | :nonsense => @mouth.trim
  }
}

pub fn Game.set_trim(edit self, trim: Int) {
  claim if 0 <= trim <= @word().size - 2 { @mouth.trim == trim }
  claim @mouth.letters == old @mouth.letters and @mouth.waiting is none
  claim identical(self, Game { ..old self, mouth: @mouth })

  @mouth.set_trim(@larva, trim)
}

// Puts an outline behind whatever is at the mouth. It returns false if there's no room.
pub fn Game.type_letter(edit self, letter: Letter) -> Bool {
  claim result == (not old @is_over() and old @mouth.letters.size < 8)
  claim @mouth.letters.bytes == (old @mouth.letters).bytes + if result { [letter] } else { [] }
  claim @mouth.has_overflowed == (old @mouth.letters.size == 8)
  claim @mouth.trim == old @mouth.trim and @mouth.waiting is none
  claim identical(self, Game { ..old self, mouth: @mouth })

  is_taken = not @is_over() and @mouth.letters.size < mouth_capacity
  if is_taken { @mouth.add_outline(@larva, letter) } else { @mouth.refuse_letter() }
  is_taken
}

// Fills the first outline, if the stone has its letter. That never changes what's being spelled.
pub fn Game.fill_outline(edit self, slot: Slot) -> Bool {
  claim result == (not old @is_over() and old @awaited() == old @larva.stream.letter(slot))
  claim @loose().bytes
    == (old @loose()).bytes + if result { [old @larva.stream.letter(slot)] } else { [] }
  claim identical(@mouth, old @mouth) and is_same_life(self, old self)

  if @is_over() or @awaited() != @larva.stream.letter(slot) { return false }
  if not @larva.catch_stone(slot) { panic("an outline keeps room for its stone") }
  @restock(slot)
  true
}

// Returns false if the stone can't be taken. Otherwise the outlines go, and its slot gets a new
// stone.
pub fn Game.catch_stone(edit self, slot: Slot) -> Bool {
  claim result == (not old @is_over() and (old @loose()).size < mouth_capacity)
  claim @loose().bytes
    == (old @loose()).bytes + if result { [old @larva.stream.letter(slot)] } else { [] }
  claim if result { not @has_outlines() } else { @mouth.letters == old @mouth.letters }
  claim is_same_life(self, old self)

  if @is_over() or not @larva.catch_stone(slot) { return false }
  @mouth.clear_outlines(@larva)
  @restock(slot)
  true
}

// Lets go of one loose stone or outline, and the others close up.
pub fn Game.let_go(edit self, index: Size) {
  require index < @mouth.letters.size
  claim @mouth.letters.bytes
    == (old @mouth.letters).bytes[..index] + (old @mouth.letters).bytes[index + 1..]
  claim if index < (old @loose()).size {
    @loose().bytes == (old @loose()).bytes[..index] + (old @loose()).bytes[index + 1..]
  } else {
    @loose() == old @loose()
  }

  claim is_same_life(self, old self)

  if index < @loose().size { @larva.let_go(index) }
  @mouth.let_go(@larva, index)
}

// Lets go of the outlines, and of all the loose stones but the first `count`.
pub fn Game.keep_loose(edit self, count: Size) {
  claim @loose().bytes == (old @loose()).bytes[..min(count, (old @loose()).size)]
  claim not @has_outlines() and is_same_life(self, old self)

  @larva.keep_loose(count)
  @mouth.clear_outlines(@larva)
}

// Reveals the promised word, or a safer one if the next flood calls for that, and lets go of the
// outlines and any stones that aren't part of it.
pub fn Game.take_hint(edit self) {
  claim @loose().bytes.is_prefix_of((old @loose()).bytes) and is_same_progress(self, old self)
  claim @hint() == @larva.promise and (@is_over() or not @has_outlines())
  claim is_kept_or_bettered(old @larva.promise, @larva.promise, self)
  claim old @is_over() or (old @progress()).leads_to(@progress(), old @course)

  // The harm to rule out is a hint that loses an anchor, when some word would win the game.
  claim if @hint() is some(hint)
      and weight_of(hint.word) < @floods.demand
      and @course.life.growth_after(hint) < 48 {
    every move: Move {
      if move.is_legal(@word(), @larva.length(), @larva.vocabulary.words) {
        @course.life.growth_after(move) < 48
      }
    }
  }

  // Catching the letters that glow finishes the hinted word.
  claim if @hint() is some(move) {
    move.word.bytes == @word().bytes[@mouth.trim..] + @loose().bytes + @hinted_letters().bytes
  }

  @weigh_promise()
  move = copy @larva.promise else return
  @is_hinted = true
  @set_trim(move.shed)
  @keep_loose(@loose().common_prefix(@larva.stream.promised).size)
}

// The promise was made when the case was built, and floods may have passed since then.
fn Game.weigh_promise(edit self) {
  claim @larva.tube == old @larva.tube and is_same_progress(self, old self)
  claim is_kept_or_bettered(old @larva.promise, @larva.promise, self)

  promise = copy @larva.promise else return
  if not @is_too_light(promise) { return }
  move = propose(@course.life, @course.vocabulary, @floods.demand, edit @rng) else return
  if @course.life.has_worn(move.word) or not @course.life.is_safer(move, promise) { return }

  // If the new word adds fewer letters, the slots that it frees need some of their own.
  slots = @larva.stream.promised.size
  @larva.promise_instead(move)
  for slot in 0..slots { @restock(slot) }
}

pub fn Game.restock(edit self, slot: Slot) {
  claim @larva.tube == old @larva.tube and is_same_life(self, old self)
  claim every other: Slot {
    other == slot or @larva.stream.letter(other) == (old @larva.stream).letter(other)
  }

  // A letter that was dealt to a promised slot would never be seen, and would miss its turn.
  if slot < @larva.stream.promised.size { return }
  letter = @dealer.deal(@larva)
  @larva.restock(slot, letter)
}

pub fn Game.wait_to_bind(edit self) {
  claim identical(self, Game { ..old self, mouth: @mouth })
  claim if @mouth.draft is :ready(move) { @mouth.waiting == move }

  @mouth.wait_to_bind()
}

// Binds the draft if it's ready and has no outlines. In untimed water that may bring a flood, whose
// verdict it returns.
pub fn Game.bind(edit self) -> Verdict? {
  spec can_bind = not old @is_over() and not old @has_outlines()

  // What was offered is bound, and nothing else ever is.
  claim match old @mouth.draft {
    :ready(move) if can_bind =>
      @larva.tube.cases == old @larva.tube.cases + [move] and @mouth.letters.is_empty()
    else => identical(self, old self)
  }

  // The other claims go by the game's own vocabulary and growth, so these mustn't slip either.
  claim identical(@larva.vocabulary, old @larva.vocabulary)
  claim if old @mouth.draft is :ready(move) and can_bind {
    is_worn = any case in old @larva.tube.cases { case.word == move.word }
    @larva.growth == old @larva.growth + (if is_worn { 0 } else { (old @loose()).size })
  }

  claim (old @progress()).leads_to(@progress(), old @course)
  claim if old @mouth.draft is :ready(move) and can_bind {
    @course.points == old @course.points + (old self).points_for(move)
  }

  // It's the new case that meets the flood.
  claim is_judged(result, @word(), old @floods, @floods)

  // Being swept away never comes as a surprise, and the warning is never a false alarm.
  claim if (old self).would_be_swept_away() returns is_foreseen {
    not can_bind or (@ending() == :swept_away) == is_foreseen
  }

  if @is_over() or @has_outlines() { return none }
  :ready(move) = copy @mouth.draft else return none
  verdict = @course.follow(Binding { move, is_hinted: @is_hinted })

  // A flood may pass before the next case is built, so that's planned for the one after it.
  proposed = propose(@course.life, @course.vocabulary, @floods.demand + 1, edit @rng)
  if not @floods.water.is_timed { @floods = @course.floods }

  // allow(slow-guard): It's only one scan of the vocabulary for each case.
  @larva.bind(move, @course.life.growth, proposed)
  prove @course.life.cases == @larva.tube.cases and @course.life.growth == @larva.growth
  @is_hinted = false
  @mouth = Mouth()
  @stir()
  verdict
}

pub fn Game.give_up(edit self) {
  claim @is_over()
    and @score() == old @score()
    and (old @progress()).leads_to(@progress(), old @course)
  claim if old @is_over() { identical(self, old self) }

  if not @is_over() { @course.give_up() }
}

pub fn Game.pass_time(edit self, milliseconds: Int) -> Verdict? {
  claim identical(self, Game { ..old self, floods: @floods })
  claim is_judged(result, @word(), old @floods, @floods)

  if @is_over() or not @floods.water.is_timed { return none }
  @floods.approach(milliseconds, @weight())
}

// An anchor goes only in a flood, and then exactly when the bound stones weigh less than it
// demands.
spec fn is_judged(verdict: Verdict?, case: Str, before: Floods, after: Floods) -> Bool {
  is_torn =
    verdict is not none and case.bytes.sum(letter => mineral_of(letter).weight) < before.demand
  (verdict == :torn) == is_torn
    and after.anchors == before.anchors - (if is_torn { 1 } else { 0 })
    and after.demand == before.demand + (if verdict is none { 0 } else { 1 })
}

// A promise gives way only if it's too light, and then only to one that's heavier or hatches.
spec fn is_kept_or_bettered(before: Move?, after: Move?, game: Game) -> Bool {
  after == before
    or before is some(light)
      and weight_of(light.word) < game.floods.demand
      and game.course.life.growth_after(light) < 48
      and after is some(better)
      and (weight_of(better.word) > weight_of(light.word)
        or game.course.life.growth_after(better) >= 48)
}

// Whether two games differ at most in their mouths, trim and unpromised gravel.
spec fn is_same_life(a: Game, b: Game) -> Bool {
  is_same_progress(a, b) and a.larva.promise == b.larva.promise and a.is_hinted == b.is_hinted
}

// The same, but the promise and the hint may differ too.
spec fn is_same_progress(a: Game, b: Game) -> Bool {
  a.larva.tube.cases == b.larva.tube.cases
    and a.larva.growth == b.larva.growth
    and identical(a.larva.vocabulary, b.larva.vocabulary)
    and a.floods == b.floods
    and identical(a.course, b.course)
}

// Deals every stone afresh. The old letters are wiped out first, or the dealer would count on
// common ones that were about to go, and leave them out.
fn Game.stir(edit self) {
  claim @larva.tube == old @larva.tube and is_same_life(self, old self)

  for slot in 0..stone_count { @larva.restock(slot, rarest_letter) }
  for slot in 0..stone_count { @restock(slot) }
}
