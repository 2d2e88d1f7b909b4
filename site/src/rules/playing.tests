// Steps that the tests of a Game share.
import random { Rng }
import ../words/english { built_in_words }
import ./course { Binding, Course }
import ./floods { Verdict, Water }
import ./game { Game }
import ./joining { Move }
import ./mineral { weight_of }
import ./planner { moves_from }
import ./stream { Slot, stone_count }
import ./tube { Letter }

const all_words = built_in_words()

// Lets stones drift by until the letter turns up, as a player would, and catches it.
fn wait_for(edit game: Game, letter: u8) {
  for turn in 0..stone_count * 20 {
    slot = turn % stone_count
    if game.larva.stream.letter(slot) == letter {
      expect game.catch_stone(slot)
      return
    }

    game.restock(slot)
  }

  panic("the letter never came")
}

pub fn catch_letters(edit game: Game, letters: Str) {
  for letter in letters.bytes { wait_for(edit game, letter) }
}

pub fn type_letters(edit game: Game, letters: Str) {
  for letter in letters.bytes { expect game.type_letter(Letter(letter)) }
}

// Lets stones drift by until one fills the first outline.
pub fn fill_next(edit game: Game) {
  for turn in 0..stone_count * 20 {
    if game.fill_outline(turn % stone_count) { return }
    game.restock(turn % stone_count)
  }

  panic("the letter never came")
}

pub fn build(edit game: Game, trim: Int, letters: Str) -> Verdict? {
  game.set_trim(trim)
  catch_letters(edit game, letters)
  game.bind()
}

// Goes on through these words, keeping as much of each case as it can.
pub fn course_through(take course: Course, words: Str) -> Course {
  for word in words.words() {
    moves = moves_from(course.vocabulary, course.word(), "", course.length())
    move = moves.first_where(it => it.word == word) else panic("that word isn't legal")
    course.follow(Binding { move, is_hinted: false })
  }

  course
}

fn light_move(game: Game, edit rng: Rng) -> Move {
  moves = moves_from(all_words, game.word(), "", game.larva.length())
  List.filled_by(20, _ => moves[rng.below(moves.size)]).sorted_by(move => weight_of(move.word))[0]
}

// Plays carelessly, and calls `check` after each step. It takes hints and strays from them, lets
// floods pass, and favors light words, so it's often in danger.
pub fn roam(water: Water, seed: Int, check: fn(Game)) {
  roam_from(Game(all_words, "SCAR", water, seed), seed, check)
}

pub fn roam_from(take game: Game, seed: Int, check: fn(Game)) {
  var rng = random.new(seed)
  for _ in 0..40 {
    if game.is_over() { return }
    if rng.below(2) == 0 { game.take_hint() }
    while (game.floods.anchors > 1 or game.weight() >= game.floods.demand) and rng.below(3) > 0 {
      _ = game.pass_time(game.floods.water.gap)
    }

    check(game)
    expect game.catch_stone(Slot(rng.below(stone_count)))
    check(game)
    game.let_go(0)

    own = light_move(game, edit rng)
    move = if rng.below(2) == 0 { own } else { copy game.hint() else own }
    game.set_trim(move.shed)
    for letter in move.word.bytes[game.word().size - move.shed..] {
      wait_for(edit game, letter)
      check(game)
    }

    _ = game.bind()
  }
}
