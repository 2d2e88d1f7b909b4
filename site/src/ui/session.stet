// The game that's being played, its scene, and which screen they're on. Only this file can change
// them, and each function here keeps the game and the scene in step.
import time { Date }
import ../rules/course { Course }
import ../rules/floods { Verdict, Water }
import ../rules/game { Game }
import ../rules/stream { Slot }
import ../rules/tube { Letter }
import ../scene/masonry { Piece }
import ../scene/scene { Flood, Scene }
import ../scene/stage { Stage }
import ../words/english { built_in_words }
import ./dailies
import ./decisions
import ./diary { Entry }
import ./flood_clock { FloodClock, tick }
import ./notices
import ./records
import ./sounds

const first_word = "SCAR"
const later_words = ["SCAR", "MIST", "SPIN", "FLOW", "LAKE", "MOTH", "WAVE", "STEM", "RAIN", "TIDE"]

pub type Phase = title | playing | paused | results

pub type Choice = daily | water(Water)
pub data Daily { date: Date, par: Course }

// What the player can do toward the next case. Binding it may need a question, and so goes through
// decisions.stet.
pub type Step = key(Letter) | tap(Slot) | let_go(Size) | trim(Int) | hint | wait_to_bind

pub live vocabulary = built_in_words()
pub var phase = Phase.title
pub var game = Game(@vocabulary, first_word, :brook, new_seed())
pub var scene = Scene(@game, Stage {}, new_seed())

// Which daily the game is, if it's one. It keeps its date past midnight.
pub var daily: Daily? = none
pub var last_choice: Choice? = none

var has_played = false
var clock = FloodClock()

// The stones that are painted in the case spell the word, and then the loose letters.
tested claim @scene.masonry.pieces.map(piece => piece.letter)
  == @game.word().bytes + @game.loose().bytes

// The stream and the floods also wait while the player is being asked a question.
pub live is_running = @phase == :playing and not @game.is_over() and not decisions.make.running

pub live letters_in_view =
  @scene.drift.in_view().map(slot => "{Char(@game.larva.stream.letter(slot))}").sorted().join(" ")

fn new_seed() -> Int { Random.below(1_000_000_000) }

pub fn resize(stage: Stage) { @scene.resize(stage) }

pub fn advance(seconds: F64) {
  @scene.advance(seconds, @game)
  if not @is_running { return }
  for slot in @scene.drift.advance(seconds * @scene.current.speed()) { @game.restock(slot) }
  for _ in 0..@clock.advance(seconds) { show_news(@game.pass_time(tick.ms())) }
  fill_outlines()
}

pub fn start(water: Water) {
  word = if @has_played { later_words[Random.below(later_words.size)] } else { first_word }
  set_up(new_game(word, water))
  @has_played = true
  @last_choice = :water(water)
  resume()
}

pub fn take_up(entry: Entry, daily: Daily) {
  @last_choice = :daily
  set_up(Game.resume(entry.course, entry.progress.hint, new_seed()), daily: daily)
  if @game.is_over() { @phase = :results }
}

pub fn show_title() {
  set_up(new_game(first_word, @game.floods.water))
  @phase = :title
}

pub fn give_up() {
  if @daily is not none { return end_daily() }
  records.note_score(@game.floods.water, @game.score())
  show_title()
}

fn end_daily() {
  claim after Game.give_up() returned _ { dailies.save called }

  _ = dailies.catch_up()
  @game.give_up()
  dailies.save()
  @phase = :results
}

fn new_game(word: Str, water: Water) -> Game { Game(@vocabulary, word, water, new_seed()) }

fn set_up(take next: Game, take daily: Daily? = none) {
  @game = next
  @daily = daily
  @scene = Scene { ..Scene(@game, @scene.stage, new_seed()), current: @scene.current }
  @clock = FloodClock()
  notices.clear()
}

pub fn pause() {
  if @is_running { @phase = :paused }
}

pub fn resume() {
  @phase = :playing
  Window.focus("stream")
}

// The results wait until the ending has played out in the stream.
task show_results {
  run while @phase == :playing and @game.is_over()

  if @daily is none { records.note_score(@game.floods.water, @game.score()) }
  has_hatched = @game.ending() == :hatched
  sounds.play(if has_hatched { :hatched } else { :lost })
  await sleep(if has_hatched { 5s } else { 2500ms })
  @phase = :results
}

task pause_when_away {
  loop {
    await Window.wait_for(["blur", "visibilitychange"])
    pause()
  }
}

// Each of the player's steps comes through here, and puts an end to any notice.
pub fn take_step(step: Step) {
  notices.clear()
  match step {
    :key(letter) => type_letter(letter)
    :tap(slot) => tap_stone(slot)
    :let_go(index) => let_go(index)
    :trim(trim) => @game.set_trim(trim)
    :hint => take_hint()
    :wait_to_bind => @game.wait_to_bind()
  }
}

// Every typed letter starts as an outline, so none can overtake another. One that's in reach, with
// none ahead of it, is filled before it's ever painted.
fn type_letter(letter: Letter) {
  if @game.type_letter(letter) { fill_outlines() } else { refuse_letter() }
}

fn fill_outlines() {
  while @is_running {
    letter = @game.awaited() else return
    slot =
      @scene.drift.in_view().first_where(it => @game.larva.stream.letter(it) == letter) else return
    fill_outline(slot)
    if @game.mouth.waiting is not none and not @game.has_outlines() { decisions.make(:bind) }
  }
}

fn fill_outline(slot: Slot) {
  piece = piece_in_view(slot)
  if not @game.fill_outline(slot) { panic("only the awaited letter can fill an outline") }
  reel_in(slot, piece)
}

fn tap_stone(slot: Slot) {
  piece = piece_in_view(slot)
  if @game.catch_stone(slot) { reel_in(slot, piece) } else { refuse_letter() }
}

// This has to come before the catch, which deals the slot a new letter.
fn piece_in_view(slot: Slot) -> Piece {
  stone = @scene.drift.stones[slot]
  if not stone.is_in_view() { panic("only a stone that's in view can be caught") }

  letter = @game.larva.stream.letter(slot)
  Piece { letter, shape: stone.shape, at: stone.position(@scene.stage) }
}

fn reel_in(slot: Slot, take piece: Piece) {
  @scene.masonry.pieces.push(piece)
  @scene.drift.send_upstream(slot)
  sounds.play(:caught(@game.loose().size))
}

fn refuse_letter() {
  sounds.play(:refused)
  notices.say_mouth_is_full()
}

fn let_go(index: Size) {
  place = @game.word().size + index
  if index < @game.loose().size { @scene.masonry.release(place, place + 1) }
  @game.let_go(index)
}

fn take_hint() {
  claim after Game.take_hint() returned _ { dailies.save called }

  if dailies.catch_up() or @game.is_over() { return }
  @game.take_hint()
  dailies.save()
  @scene.masonry.release(@game.word().size + @game.loose().size, @scene.masonry.pieces.size)
}

// The binding's own news, if it has any, takes the place of the last notice.
pub fn cement() {
  claim after Game.bind() returned _ { dailies.save called }

  (shed, length) = (@game.shed(), @game.larva.length())
  verdict = @game.bind()
  dailies.save()
  @scene.masonry.shed(shed)
  @scene.drift.scatter()
  sounds.play(:bound)
  notices.clear()
  show_news(verdict, has_molted: @game.larva.length() > length)
}

fn show_news(flood: Verdict?, has_molted: Bool = false) {
  if flood is some(verdict) {
    @scene.flood = Flood { verdict }
    sounds.play(:flood)
  }

  notices.announce(flood, if has_molted { @game.larva.length() } else { none })
}
