// Compares the warning about dead ends, the hints and the top words with a plain search. That's
// written from README.md, and calls none of the planner's code.
import random { Rng }
import ../words/english { built_in_words }
import ../words/vocabulary { Vocabulary }
import ./course { Course }
import ./game { Game }
import ./joining { Move }
import ./mineral { weight_of }
import ./playing { build }
import ./stream { Slot, stone_count }
import ./top_words { top_word }

// All that decides a larva's future. The worn words are sorted.
data Position { word: Text, growth: Int, worn: List<Text> }

fn plain_moves(from: Position, words: [Text]) -> List<Move> {
  length = 3 + [3, 10, 20, 33].count(molt => molt <= from.growth)
  var moves = List<Move>()
  for word in words {
    for kept in 2..=from.word.size {
      if word.size >= length and word.size > kept and from.word.ends_with(word[..kept]) {
        moves.push(Move { shed: from.word.size - kept, word })
      }
    }
  }

  moves
}

fn after(from: Position, move: Move) -> Position {
  if from.worn.has(move.word) { return Position { ..from, word: move.word } }
  added = move.word.size - (from.word.size - move.shed)
  Position {
    word: move.word,
    growth: from.growth + added,
    worn: (from.worn + [move.word]).sorted(),
  }
}

fn can_hatch(start: Position, words: [Text]) -> Bool {
  var seen = Set.of([start]), waiting: List<Position> = [start]
  while waiting.pop() is some(position) {
    if position.growth >= 48 { return true }
    for move in plain_moves(position, words) {
      next = after(position, move)
      if not seen.has(next) { waiting.push(next) }
      seen.add(next)
    }
  }

  false
}

// These words begin and end in only a few ways, so they form circles, and some overlap at more than
// one cut. There are about enough of them to hatch on, so both answers are common.
fn draw_words(edit rng: Rng) -> List<Text> {
  ends = ["AA", "AB", "BA", "CD", "EF"]
  List.filled_by(12, _ => {
    middle = "ABXYZ"[rng.below(5)..][..1].repeat([0, 1, 3, 4, 5, 6, 6][rng.below(7)])
    "{ends[rng.below(ends.size)]}{middle}{ends[rng.below(ends.size)]}"
  })
}

fn play(edit game: Game, move: Move) {
  _ = build(edit game, move.shed, move.word[game.word().size - move.shed..])
  expect game.word() == move.word
}

// Wanders through a drawn vocabulary, going back to a worn word about half the time that it can.
fn wander(seed: Int, check: fn(Game, Position, [Text])) {
  var rng = random.new(seed)
  words = draw_words(edit rng)
  var game = Game(Vocabulary(words), words[0], :brook, seed)
  var position = Position { word: words[0], growth: 0, worn: [words[0]] }
  for _ in 0..20 {
    moves = plain_moves(position, words)
    expect game.larva.growth == position.growth
    expect game.is_over() == (moves.is_empty() or position.growth >= 48)
    if game.is_over() { return }
    check(game, position, words)

    back = moves.filter(move => position.worn.has(move.word))
    choices = if back.is_empty() or rng.below(2) == 0 { moves } else { back }
    move = choices[rng.below(choices.size)]
    play(edit game, move)
    position = after(position, move)
  }
}

test "a move is called a dead end just when a plain search can't hatch from it" (seed: u32) {
  set_time_limit(120s)
  wander(seed, (game, position, words) => {
    for move in plain_moves(position, words) {
      expect game.is_dead_end(move) == not can_hatch(after(position, move), words)
    }
  })
}

fn hatches_by_hints(take game: Game) -> Bool {
  for _ in 0..150 {
    game.take_hint()
    play(edit game, copy game.hint() else return false)
    if game.is_over() { break }
  }

  game.ending() == :hatched
}

test "the hints lead to hatching wherever a plain search can get there" (seed: u32) {
  set_time_limit(120s)
  wander(seed, (game, position, words) => {
    if can_hatch(position, words) { expect hatches_by_hints(game) }
  })
}

// The new words that lead on to hatching.
fn good_moves(from: Position, words: [Text]) -> List<Move> {
  plain_moves(from, words)
    .filter(move => not from.worn.has(move.word) and can_hatch(after(from, move), words))
}

fn letters_in(game: Game) -> List<u8> {
  List.filled_by(stone_count, slot => game.larva.stream.letter(Slot(slot)))
}

// Lets floods pass until the larva is swept away, and asks for a hint after about half of them.
fn check_hints(take game: Game, position: Position, words: [Text], edit rng: Rng) {
  good = good_moves(position, words)
  while not game.is_over() {
    if rng.below(2) == 0 { check_hint(edit game, position, good) }
    (hint, letters) = (copy game.hint(), letters_in(game))
    expect game.pass_time(60_000) is not none
    expect game.hint() == hint and letters_in(game) == letters
  }
}

fn check_hint(edit game: Game, position: Position, good: [Move]) {
  before = copy game.larva.promise else panic("the game isn't over")
  game.take_hint()
  hint = copy game.hint() else panic("the game isn't over")
  if good.map(move => weight_of(move.word)).max() is some(heaviest) {
    enough = good.filter(
      move => weight_of(move.word) >= game.floods.demand or after(position, move).growth >= 48
    )
    best = if enough.is_empty() {
      good.filter(move => weight_of(move.word) == heaviest)
    } else {
      enough
    }

    expect best.has(hint) and (hint == before) == best.has(before)
  } else {
    expect hint == before
  }

  expect letters_in(game).starts_with(hint.word.bytes[game.word().size - hint.shed..])

  // The stones that the old hint has freed get letters of the vocabulary too.
  expect letters_in(game).all(letter => letter is 'A'..='F' | 'X'..='Z')
}

test "a hint is heavy enough or hatches, or else is the heaviest that leads on" (seed: u32) {
  set_time_limit(120s)
  var rng = random.new(seed)
  wander(seed, (game, position, words) => check_hints(game, position, words, edit rng))
}

// `needed` is what a word has to weigh to keep the anchors, which is 0 if it brings no flood.
fn plain_top_word(from: Position, words: [Text], gem: u8, needed: Int) -> (Text, Int)? {
  good = good_moves(from, words)
  safe = good.filter(move => weight_of(move.word) >= needed or after(from, move).growth >= 48)
  scored = (if safe.is_empty() { good } else { safe }).map(move => {
    kept = from.word.size - move.shed
    plain = weight_of(move.word) * kept
    (move.word, if move.word.bytes[kept..].has(gem) { plain + plain } else { plain })
  })

  most = try scored.map(it => it.1).max()
  scored.filter(it => it.1 == most).min()
}

test "the top word is the one that a plain search finds" (seed: u32, is_pool: Bool) {
  set_time_limit(120s)
  wander(seed, (game, position, words) => {
    var course =
      Course(game.larva.vocabulary, words[0], if is_pool { :pool } else { :brook }, gem: 'B')
    for binding in game.course.bindings {
      course.follow(binding)
      if course.floods.anchors == 0 { return }
    }

    bound = course.bindings.size
    needed = if is_pool and bound % 2 == 1 { 6 + bound / 2 } else { 0 }
    expect top_word(course).map(top => (top.move.word, top.points))
      == plain_top_word(position, words, 'B', needed)
  })
}

test "going back and forth between two words doesn't make them dead ends" {
  (area, rear) = (Move { shed: 2, word: "AREA" }, Move { shed: 1, word: "REAR" })
  var game = Game(built_in_words(), "SCAR", :brook, 1)
  for move in [area, rear, area, rear, area] {
    expect not game.is_dead_end(move)
    play(edit game, move)
  }
}
