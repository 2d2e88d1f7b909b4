// One life, from the first case to its ending. This adds floods, hints and a score to the larva.
import random { Rng }
import ../words/vocabulary { Vocabulary }
import ./course { Binding, Course }
import ./dealer { Dealer }
import ./draft { Draft, is_true_draft, read_draft }
import ./floods { Floods, Verdict, Water }
import ./growth { full_growth, instar_at }
import ./joining { Move, least_kept }
import ./larva { Larva, most_loose }
import ./mineral { mineral_of, weight_of }
import ./planner { Life, is_continued }
import ./progress { Progress }
import ./stream { Slot, stone_count }
import ./tube { Letter }

const rarest_letter: Letter = 'Q'

pub type Ending = hatched | swept_away | walled_in | gave_up

pub type Game {
  pub readonly larva: Larva,
  pub readonly floods: Floods,
  pub readonly course: Course,
  // The loose stones' letters, and then the outlines: letters that were typed, and have no stone
  // yet.
  pub readonly mouth: Text = "",
  // Reading the draft searches the vocabulary, so it's done once for each change.
  pub readonly draft: Draft = :bare,
  // The word that the player has asked to bind once its outlines are filled. Their next step calls
  // that off.
  pub readonly waiting: Move? = none,
  // Whether a typed letter was refused behind the letters that are at the mouth now.
  pub readonly has_overflowed: Bool = false,
  pub readonly is_hinted: Bool = false,
  // How many letters the player has asked to shed.
  pub readonly trim: Size = 0,
  // How many letters the mouth had when Bind first had to wait, so long as they're all still there.
  entered_count: Size? = none,
  dealer: Dealer,
  rng: Rng,
}
  // The page offers Bind by the draft, so that must never be out of date.
  claim is_true_draft(
    @draft,
    @larva.tube.word(),
    @mouth,
    @trim,
    @larva.length(),
    @larva.vocabulary.words,
  )
  claim @mouth.bytes.starts_with(@larva.tube.loose.bytes) and @mouth.size <= most_loose
  // A refused letter casts no doubt on a word that's built afterward.
  claim if @has_overflowed { @mouth.size == most_loose }
  // A Bind that waits is never left to bind some other word.
  claim if @waiting is some(move) { @draft == :ready(move) }
  // The course is all that's saved, and all that par is worked out on, so it must never differ
  // from the game.
  claim @course.cases == @larva.tube.cases and @course.growth == @larva.growth
  claim identical(@course.vocabulary, @larva.vocabulary) and @course.floods.water == @floods.water
  claim @floods.water.is_timed or @course.floods == @floods

pub fn Game.new(vocabulary: Vocabulary, word: Str, water: Water, seed: Int) -> Game {
  claim result.word() == word and result.mouth.is_empty()
  claim identical(result.larva.vocabulary, vocabulary)

  Game.resume(Course(vocabulary, word, water), none, seed)
}

// Takes up a course where it left off, with fresh gravel. A hint brings its own trim with it.
pub fn Game.resume(course: Course, hint: Move?, seed: Int) -> Game {
  claim identical(result.course, course) and result.floods == course.floods
  claim result.mouth.is_empty() and result.is_hinted == (hint is not none)
  claim if hint is some(move)
      and move.is_legal(course.word(), course.length(), course.vocabulary.words) {
    result.hint() == hint and result.trim == move.shed
  }

  var rng = random.new(seed)
  proposed = if hint is not none {
    hint
  } else {
    Life(course.cases, course.growth).propose(course.vocabulary, course.floods.demand, edit rng)
  }

  larva = Larva(course, proposed)
  var game = Game {
    larva,
    floods: course.floods,
    course,
    is_hinted: hint is not none,
    dealer: Dealer(seed),
    rng,
  }

  game.stir()
  if hint is some(move) { game.set_trim(move.shed) }
  game
}

pub fn Game.progress(self) -> Progress {
  Progress { bindings: @course.bindings, hint: @hint(), has_given_up: @course.has_given_up }
}

pub fn Game.word(self) -> Str { @larva.tube.word() }
pub fn Game.loose(self) -> Str { @larva.tube.loose }
pub fn Game.outlines(self) -> Str { @mouth[@loose().size..] }
pub fn Game.has_outlines(self) -> Bool { @mouth != @loose() }

// The letter of the outline that's to be filled next.
pub fn Game.awaited(self) -> u8? { @mouth.bytes.get(@loose().size) }

pub fn Game.weight(self) -> Int { weight_of(@word()) }

pub fn Game.hint(self) -> Move? {
  if @is_hinted { @larva.promise } else { none }
}

// The letters that the hint still needs. There are none if the mouth's have strayed from it.
pub fn Game.hinted_letters(self) -> Str {
  if @is_hinted { @larva.stream.promised.strip_prefix(@mouth) else "" } else { "" }
}

pub fn Game.ending(self) -> Ending? {
  // Nobody is told that they're stuck while there's a word to build.
  claim if result == :walled_in {
    every move: Move {
      not move.is_legal(@word(), @larva.length(), @larva.vocabulary.words)
    }
  }

  claim (result == :hatched) == (@larva.growth >= 48)
  claim (result == :swept_away) == (@larva.growth < 48 and @floods.anchors <= 0)
  claim if result is none { @larva.promise is not none }

  if @larva.growth >= full_growth { return :hatched }
  if @floods.anchors <= 0 { return :swept_away }
  if @larva.promise is none { return :walled_in }
  if @course.has_given_up { :gave_up } else { none }
}

pub fn Game.is_over(self) -> Bool { @ending() is not none }

pub fn Game.score(self) -> Int { @course.score(anchors: @floods.anchors) }
pub fn Game.points_for(self, move: Move) -> Int { @course.points_for(move, is_hinted: @is_hinted) }
pub fn Game.is_dead_end(self, move: Move) -> Bool { @course.is_dead_end(move) }

// Whether the next flood would tear this word loose. One that hatches the larva meets no flood.
pub fn Game.is_too_light(self, move: Move) -> Bool {
  weight_of(move.word) < @floods.demand and @larva.growth_after(move) < full_growth
}

// Whether binding the draft would itself bring the flood that takes the last anchor.
pub fn Game.would_be_swept_away(self) -> Bool {
  :ready(move) = @draft else return false
  if @floods.anchors != 1 or not @course.would_lose_anchor(move) { return false }

  // A word that nothing continues walls the larva in before the flood can come.
  is_continued(@larva.vocabulary, move.word, instar_at(@larva.growth_after(move)).length)
}

// Whether letters have been typed behind a full mouth, or behind a word that was entered but never
// bound. Either way, the word on offer may not be one that the player meant.
pub fn Game.has_run_on(self) -> Bool {
  @has_overflowed or @entered_count is some(count) and count < @mouth.size
}

// How many letters would fall off the tail, as the draft stands.
pub fn Game.shed(self) -> Int {
  match @draft {
    :ready(move) | :too_short(move) => move.shed
    :begun(shed, _) => shed
    :bare | :nonsense => @trim
  }
}

pub fn Game.set_trim(edit self, trim: Int) {
  claim if 0 <= trim <= @word().size - 2 { @trim == trim }
  claim identical(self, Game { ..old self, trim: @trim, draft: @draft, waiting: none })

  @waiting = none
  @trim = trim.clamp(0, @word().size - least_kept)
  @draft = read_draft(@larva, @mouth, @trim)
}

// Puts an outline behind whatever is at the mouth. It returns false if there's no room.
pub fn Game.type_letter(edit self, letter: Letter) -> Bool {
  claim result == (not old @is_over() and old @mouth.size < 8)
  claim @mouth.bytes == (old @mouth).bytes + if result { [letter] } else { [] }
  claim @has_overflowed == (old @mouth.size == 8)
  claim identical(self, Game {
    ..old self,
    mouth: @mouth,
    draft: @draft,
    waiting: none,
    has_overflowed: @has_overflowed,
  })

  // Even a letter that's refused does this, or the rest of its word would be taken without it.
  @waiting = none
  @has_overflowed = @mouth.size >= most_loose
  if @is_over() or @has_overflowed { return false }
  @mouth.push(letter)
  @draft = read_draft(@larva, @mouth, @trim)
  true
}

// Fills the first outline, if the stone has its letter. That never changes what's being spelled.
pub fn Game.fill_outline(edit self, slot: Slot) -> Bool {
  claim result == (not old @is_over() and old @awaited() == old @larva.stream.letter(slot))
  claim @loose().bytes
    == (old @loose()).bytes + if result { [old @larva.stream.letter(slot)] } else { [] }
  claim @mouth == old @mouth and @draft == old @draft and @waiting == old @waiting
  claim is_same_life(self, old self)

  if @is_over() or @awaited() != @larva.stream.letter(slot) { return false }
  if not @larva.catch_stone(slot) { panic("an outline keeps room for its stone") }
  @restock(slot)
  true
}

// Returns false if the stone can't be taken. Otherwise the outlines go, and its slot gets a new
// stone.
pub fn Game.catch_stone(edit self, slot: Slot) -> Bool {
  claim result == (not old @is_over() and (old @loose()).size < most_loose)
  claim @loose().bytes
    == (old @loose()).bytes + if result { [old @larva.stream.letter(slot)] } else { [] }
  claim if result { not @has_outlines() } else { @mouth == old @mouth }
  claim is_same_life(self, old self)

  if @is_over() or not @larva.catch_stone(slot) { return false }
  @waiting = none
  @entered_count = none
  if @mouth != @larva.tube.loose { @has_overflowed = false }
  @mouth = @larva.tube.loose
  @draft = read_draft(@larva, @mouth, @trim)
  @restock(slot)
  true
}

// Lets go of one loose stone or outline, and the others close up.
pub fn Game.let_go(edit self, index: Size) {
  require index < @mouth.size
  claim @mouth.bytes == (old @mouth).bytes[..index] + (old @mouth).bytes[index + 1..]
  claim if index < (old @loose()).size {
    @loose().bytes == (old @loose()).bytes[..index] + (old @loose()).bytes[index + 1..]
  } else {
    @loose() == old @loose()
  }

  claim is_same_life(self, old self)

  mouth = "{@mouth[..index]}{@mouth[index + 1..]}"
  if index < @loose().size { @larva.let_go(index) }
  if @entered_count is some(count) and index < count { @entered_count = none }
  @waiting = none
  @has_overflowed = false
  @mouth = mouth
  @draft = read_draft(@larva, @mouth, @trim)
}

// Lets go of the outlines, and of all the loose stones but the first `count`.
pub fn Game.keep_loose(edit self, count: Size) {
  claim @loose().bytes == (old @loose()).bytes[..min(count, (old @loose()).size)]
  claim not @has_outlines() and is_same_life(self, old self)

  @larva.keep_loose(count)
  @waiting = none
  @entered_count = none
  if @mouth != @larva.tube.loose { @has_overflowed = false }
  @mouth = @larva.tube.loose
  @draft = read_draft(@larva, @mouth, @trim)
}

// Reveals the promised word, or a safer one if the next flood calls for that, and lets go of the
// outlines and any stones that aren't part of it.
pub fn Game.take_hint(edit self) {
  claim @loose().bytes.is_prefix_of((old @loose()).bytes) and is_same_progress(self, old self)
  claim @hint() == @larva.promise and (@is_over() or not @has_outlines())
  claim is_kept_or_bettered(old @larva.promise, @larva.promise, self)
  claim old @is_over() or (old @progress()).leads_to(@progress(), old @course)

  // The harm to rule out is a hint that loses an anchor, when some word would win the game.
  claim if @hint() is some(hint)
      and weight_of(hint.word) < @floods.demand
      and @larva.growth_after(hint) < 48 {
    every move: Move {
      if move.is_legal(@word(), @larva.length(), @larva.vocabulary.words) {
        @larva.growth_after(move) < 48
      }
    }
  }

  // Catching the letters that glow finishes the hinted word.
  claim if @hint() is some(move) {
    move.word.bytes == @word().bytes[@trim..] + @loose().bytes + @hinted_letters().bytes
  }

  @weigh_promise()
  move = copy @larva.promise else return
  @is_hinted = true
  @set_trim(move.shed)
  @keep_loose(@loose().common_prefix(@larva.stream.promised).size)
}

// The promise was made when the case was built, and floods may have passed since then.
fn Game.weigh_promise(edit self) {
  claim @larva.tube == old @larva.tube and is_same_progress(self, old self)
  claim is_kept_or_bettered(old @larva.promise, @larva.promise, self)

  promise = copy @larva.promise else return
  if not @is_too_light(promise) { return }
  move = Life(@larva.tube.cases, @larva.growth)
      .propose(@larva.vocabulary, @floods.demand, edit @rng)
    else return
  if @larva.tube.has_been(move.word) or not @course.is_safer(move, promise) { return }

  // If the new word adds fewer letters, the slots that it frees need some of their own.
  slots = @larva.stream.promised.size
  @larva.promise_instead(move)
  for slot in 0..slots { @restock(slot) }
}

pub fn Game.restock(edit self, slot: Slot) {
  claim @larva.tube == old @larva.tube and is_same_life(self, old self)
  claim every other: Slot {
    other == slot or @larva.stream.letter(other) == (old @larva.stream).letter(other)
  }

  // A letter that was dealt to a promised slot would never be seen, and would miss its turn.
  if slot < @larva.stream.promised.size { return }
  letter = @dealer.deal(@larva)
  @larva.restock(slot, letter)
}

pub fn Game.wait_to_bind(edit self) {
  claim identical(self, Game { ..old self, waiting: @waiting, entered_count: @entered_count })
  claim if @draft is :ready(move) { @waiting == move }

  :ready(move) = copy @draft else return
  @waiting = move
  if @entered_count is none { @entered_count = @mouth.size }
}

// Binds the draft if it's ready and has no outlines. In untimed water that may bring a flood, whose
// verdict it returns.
pub fn Game.bind(edit self) -> Verdict? {
  spec can_bind = not old @is_over() and not old @has_outlines()

  // What was offered is bound, and nothing else ever is.
  claim match old @draft {
    :ready(move) if can_bind =>
      @larva.tube.cases == old @larva.tube.cases + [move] and @mouth.is_empty()
    else => identical(self, old self)
  }

  // The other claims go by the game's own vocabulary and growth, so these mustn't slip either.
  claim identical(@larva.vocabulary, old @larva.vocabulary)
  claim if old @draft is :ready(move) and can_bind {
    is_worn = any case in old @larva.tube.cases { case.word == move.word }
    @larva.growth == old @larva.growth + (if is_worn { 0 } else { (old @loose()).size })
  }

  claim (old @progress()).leads_to(@progress(), old @course)
  claim if old @draft is :ready(move) and can_bind {
    @course.points == old @course.points + (old self).points_for(move)
  }

  // It's the new case that meets the flood.
  claim is_judged(result, @word(), old @floods, @floods)

  // Being swept away never comes as a surprise, and the warning is never a false alarm.
  claim if (old self).would_be_swept_away() returns is_foreseen {
    not can_bind or (@ending() == :swept_away) == is_foreseen
  }

  if @is_over() or @has_outlines() { return none }
  :ready(move) = copy @draft else return none

  // A flood may pass before the next case is built, so that's planned for the one after it.
  life = Life(@larva.tube.cases + [move], @larva.growth_after(move))
  proposed = life.propose(@larva.vocabulary, @floods.demand + 1, edit @rng)
  verdict = @course.follow(Binding { move, is_hinted: @is_hinted })
  if not @floods.water.is_timed { @floods = @course.floods }

  // allow(slow-guard): It's only one scan of the vocabulary for each case.
  @larva.bind(move, proposed)
  prove @course.cases == @larva.tube.cases and @course.growth == @larva.growth
  @is_hinted = false
  @trim = 0
  @waiting = none
  @entered_count = none
  @has_overflowed = false
  @mouth = ""
  @draft = :bare
  @stir()
  verdict
}

pub fn Game.give_up(edit self) {
  claim @is_over()
    and @score() == old @score()
    and (old @progress()).leads_to(@progress(), old @course)
  claim if old @is_over() { identical(self, old self) }

  if not @is_over() { @course.give_up() }
}

pub fn Game.pass_time(edit self, milliseconds: Int) -> Verdict? {
  claim identical(self, Game { ..old self, floods: @floods })
  claim is_judged(result, @word(), old @floods, @floods)

  if @is_over() or not @floods.water.is_timed { return none }
  @floods.approach(milliseconds, @weight())
}

// An anchor goes only in a flood, and then exactly when the bound stones weigh less than it
// demands.
spec fn is_judged(verdict: Verdict?, case: Str, before: Floods, after: Floods) -> Bool {
  is_torn =
    verdict is not none and case.bytes.sum(letter => mineral_of(letter).weight) < before.demand
  (verdict == :torn) == is_torn
    and after.anchors == before.anchors - (if is_torn { 1 } else { 0 })
    and after.demand == before.demand + (if verdict is none { 0 } else { 1 })
}

// A promise gives way only if it's too light, and then only to one that's heavier or hatches.
spec fn is_kept_or_bettered(before: Move?, after: Move?, game: Game) -> Bool {
  after == before
    or before is some(light)
      and weight_of(light.word) < game.floods.demand
      and game.larva.growth_after(light) < 48
      and after is some(better)
      and (weight_of(better.word) > weight_of(light.word) or game.larva.growth_after(better) >= 48)
}

// Whether two games differ at most in their mouths, trim and unpromised gravel.
spec fn is_same_life(a: Game, b: Game) -> Bool {
  is_same_progress(a, b) and a.larva.promise == b.larva.promise and a.is_hinted == b.is_hinted
}

// The same, but the promise and the hint may differ too.
spec fn is_same_progress(a: Game, b: Game) -> Bool {
  a.larva.tube.cases == b.larva.tube.cases
    and a.larva.growth == b.larva.growth
    and identical(a.larva.vocabulary, b.larva.vocabulary)
    and a.floods == b.floods
    and identical(a.course, b.course)
}

// Deals every stone afresh. The old letters are wiped out first, or the dealer would count on
// common ones that were about to go, and leave them out.
fn Game.stir(edit self) {
  claim @larva.tube == old @larva.tube and is_same_life(self, old self)

  for slot in 0..stone_count { @larva.restock(slot, rarest_letter) }
  for slot in 0..stone_count { @restock(slot) }
}
