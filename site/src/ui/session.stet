// The game that's being played and its scene. Each function here keeps the two in step.
import storage
import time { Date }
import widgets/dialog
import ../rules/course { Course }
import ../rules/day { par_of }
import ../rules/floods { Verdict, Water }
import ../rules/game { Game }
import ../rules/joining { Move }
import ../rules/stream { Slot }
import ../rules/tube { Letter }
import ../scene/masonry { Piece }
import ../scene/point { Point }
import ../scene/scene { Flood, Scene }
import ../scene/stage { Stage }
import ../words/english { built_in_words }
import ./diary { Entry }
import ./flood_clock { FloodClock, tick }
import ./notices
import ./records
import ./sounds

const first_word = "SCAR"
const later_words = ["SCAR", "MIST", "SPIN", "FLOW", "LAKE", "MOTH", "WAVE", "STEM", "RAIN", "TIDE"]

pub type Phase = title | playing | paused | results

pub type Choice = daily | water(Water)
pub data Daily { date: Date, par: Course }

pub live vocabulary = built_in_words()
pub var phase = Phase.title
pub var game = Game(@vocabulary, first_word, :brook, new_seed())
pub var scene = Scene(@game, Stage {}, new_seed())

// Which daily the game is, if it's one. It keeps its date past midnight.
pub var daily: Daily? = none
pub var last_choice: Choice? = none

var has_played = false
var clock = FloodClock()

// The stones that are painted in the case spell the word, and then the loose letters.
tested claim @scene.masonry.pieces.map(piece => piece.letter)
  == @game.word().bytes + @game.loose().bytes

// The stream and the floods also wait while the player is being asked whether to bind.
pub live is_running = @phase == :playing and not @game.is_over() and not bind.running

pub live letters_in_view =
  @scene.drift.in_view().map(slot => "{Char(@game.larva.stream.letter(slot))}").sorted().join(" ")

fn new_seed() -> Int { Random.below(1_000_000_000) }

pub fn resize(stage: Stage) { @scene.resize(stage) }

pub fn advance(seconds: F64) {
  @scene.advance(seconds, @game)
  if not @is_running { return }
  for slot in @scene.drift.advance(seconds * @scene.current.speed()) { @game.restock(slot) }
  for _ in 0..@clock.advance(seconds) { meet(@game.pass_time(tick.ms())) }
  fill_outlines()
}

pub fn start(water: Water) {
  word = if @has_played { later_words[Random.below(later_words.size)] } else { first_word }
  set_up(new_game(word, water))
  @has_played = true
  @last_choice = :water(water)
  resume()
}

// Begins the date's game, continues it, or shows its results.
pub fn open_daily(date: Date) {
  @last_choice = :daily
  take_up(diary.look_up(@vocabulary, date), Daily { date, par: par_of(@vocabulary, date) })
  if not @game.is_over() { resume() }
}

fn take_up(entry: Entry, daily: Daily) {
  set_up(Game.resume(entry.course, entry.progress.hint, new_seed()), daily: daily)
  if @game.is_over() { @phase = :results }
}

// Only a daily can be left, since it's all in the diary. But the title offers just today's.
pub action leave_for_now() {
  skip if running

  date = @daily?.date else return
  if date == diary.local_date() { return leave_daily(date) }
  is_sure = await dialog.confirm(
    "Leave this game for good?",
    detail: "Its day is over, so you can't come back to this game, and it can't be continued.",
    accept: "Leave for good",
    decline: "Keep this game",
    is_destructive: true,
  )
  if is_sure { leave_daily(date) }
}

fn leave_daily(date: Date) {
  claim if (old @daily)?.date != date { set_up never called }

  if @daily?.date == date { show_title() }
}

fn save() {
  if @daily is some(daily) { diary.save(daily.date, @game.progress()) }
}

// Takes up what another tab has played. It returns true if this one was behind.
fn catch_up() -> Bool {
  claim if old @daily is none { set_up never called }

  current = copy @daily else return false
  entry = diary.look_up(@vocabulary, current.date)
  if @game.is_over() or entry.progress.leads_to(@game.progress(), entry.course) { return false }
  take_up(entry, current)
  notices.say_caught_up(@game.word())
  true
}

// A question that's open was about the game as it stood before.
fn hear_other_tab() {
  if not catch_up() { return }
  bind.stop()
  ask_to_give_up.stop()
  leave_for_now.stop()
}

live other_tabs = storage.watch(diary.key_prefix, on.outside_change: hear_other_tab())

pub fn show_title() {
  set_up(new_game(first_word, @game.floods.water))
  @phase = :title
}

pub action ask_to_give_up() {
  skip if running

  is_sure = await dialog.confirm(
    "Give up this game?",
    detail: if @daily is none {
      "Your {@game.score()} points will count toward your best in the {@game.floods.water.name}."
    } else {
      "This is the day's only try. It will end with your {@game.score()} points."
    },
    accept: "End the game",
    decline: "Keep this game",
    is_destructive: true,
  )
  if is_sure { give_up() }
}

fn give_up() {
  if @daily is not none { return end_daily() }
  records.note_score(@game.floods.water, @game.score())
  show_title()
}

fn end_daily() {
  claim after Game.give_up() returned _ { save called }

  _ = catch_up()
  @game.give_up()
  save()
  @phase = :results
}

fn new_game(word: Str, water: Water) -> Game { Game(@vocabulary, word, water, new_seed()) }

fn set_up(take next: Game, take daily: Daily? = none) {
  @game = next
  @daily = daily
  @scene = Scene { ..Scene(@game, @scene.stage, new_seed()), current: @scene.current }
  @clock = FloodClock()
  notices.clear()
}

pub fn pause() {
  if @is_running { @phase = :paused }
}

pub fn resume() {
  @phase = :playing
  Window.focus("stream")
}

// The results wait until the ending has played out in the stream.
task show_results {
  run while @phase == :playing and @game.is_over()

  if @daily is none { records.note_score(@game.floods.water, @game.score()) }
  has_hatched = @game.ending() == :hatched
  sounds.play(if has_hatched { :hatched } else { :lost })
  await sleep(if has_hatched { 5s } else { 2500ms })
  @phase = :results
}

task pause_when_away {
  loop {
    await Window.wait_for(["blur", "visibilitychange"])
    pause()
  }
}

// A stone either fills the first outline, or was tapped, and then takes the outlines' place.
fn catch_stone(slot: Slot, is_tapped: Bool) {
  stone = @scene.drift.stones[slot]
  if not stone.is_in_view() { panic("only a stone that's in view can be caught") }

  letter = @game.larva.stream.letter(slot)
  if is_tapped {
    if not @game.catch_stone(slot) { return refuse_letter() }
    notices.clear()
  } else if not @game.fill_outline(slot) {
    panic("only the awaited letter can fill an outline")
  }

  @scene.masonry.pieces.push(Piece { letter, shape: stone.shape, at: stone.position(@scene.stage) })
  @scene.drift.send_upstream(slot)
  sounds.play(:caught(@game.loose().size))
}

// Every typed letter starts as an outline, so none can overtake another. One that's in reach, with
// none ahead of it, is filled before it's ever painted.
pub fn type_letter(letter: Letter) {
  if not @game.type_letter(letter) { return refuse_letter() }
  notices.clear()
  fill_outlines()
}

fn fill_outlines() {
  while @is_running {
    letter = @game.awaited() else return
    slot =
      @scene.drift.in_view().first_where(it => @game.larva.stream.letter(it) == letter) else return
    catch_stone(slot, is_tapped: false)
    if @game.mouth.waiting is not none and not @game.has_outlines() { bind() }
  }
}

// A touch catches a drifting stone, lets go of a loose one or an outline, or trims or restores one
// of the case's.
pub fn touch(point: Point) {
  if not @is_running { return }
  if @scene.drift.stone_at(point, @scene.stage) is some(slot) {
    return catch_stone(slot, is_tapped: true)
  }

  index = @scene.piece_at(point, @game) else return
  if index >= @game.word().size {
    let_go_of(index - @game.word().size)
  } else {
    set_trim(if index < @game.shed() { min(index, @game.mouth.trim) } else { index + 1 })
  }
}

pub fn let_go() {
  if not @game.mouth.letters.is_empty() { let_go_of(@game.mouth.letters.size - 1) }
}

pub fn trim_more() { set_trim(@game.shed() + 1) }
pub fn trim_less() { set_trim(@game.mouth.trim - 1) }

pub fn take_hint() {
  claim after Game.take_hint() returned _ { save called }

  if catch_up() or @game.is_over() { return }
  @game.take_hint()
  save()
  @scene.masonry.release(@game.word().size + @game.loose().size, @scene.masonry.pieces.size)
  notices.clear()
}

fn let_go_of(index: Size) {
  place = @game.word().size + index
  if index < @game.loose().size { @scene.masonry.release(place, place + 1) }
  @game.let_go(index)
  notices.clear()
}

fn set_trim(trim: Int) {
  @game.set_trim(trim)
  notices.clear()
}

// For a word with outlines, fill_outlines calls this again when the last is filled.
pub action bind() {
  skip if running

  if catch_up() { return }
  :ready(move) = copy @game.mouth.draft else return
  if @game.has_outlines() {
    @game.wait_to_bind()
    notices.clear()
    return
  }

  if question_about(move) is some((question, detail)) {
    is_sure = await dialog.confirm(
      question,
      detail: detail,
      accept: "Bind it anyway",
      decline: "Keep building",
      is_destructive: true,
    )
    if not is_sure or catch_up() { return }
  }

  cement(move.shed)
}

// What to ask before binding, with the reason. Only the gravest question is asked.
fn question_about(move: Move) -> (Text, Text)? {
  if @game.would_be_swept_away() {
    return (
      "Bind and be swept away?",
      "{move.word} is too light for the flood that it brings, and this is your last anchor.",
    )
  }

  if @game.is_dead_end(move) {
    return ("Bind a dead end?", "No words lead from {move.word} to hatching.")
  }

  reason = match try @game.mouth.doubt() {
    :refused_letter =>
      "A letter that you typed didn't fit at the mouth, so this may not be the word that you meant."
    :typed_on => "You typed on before your last word was bound, so two words may have run together."
  }

  ("Bind {move.word}?", reason)
}

fn cement(shed: Int) {
  claim after Game.bind() returned _ { save called }

  length = @game.larva.length()
  verdict = @game.bind()
  save()
  @scene.masonry.shed(shed)
  @scene.drift.scatter()
  sounds.play(:bound)
  notices.clear()
  meet(verdict, has_molted: @game.larva.length() > length)
}

fn meet(flood: Verdict?, has_molted: Bool = false) {
  if flood is some(verdict) {
    @scene.flood = Flood { verdict }
    sounds.play(:flood)
  }

  notices.announce(flood, if has_molted { @game.larva.length() } else { none })
}

fn refuse_letter() {
  sounds.play(:refused)
  notices.say_mouth_is_full()
}
