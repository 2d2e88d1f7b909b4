import ../words/english { built_in_words }
import ./playing { build, catch_letters, fill_next, type_letters }

const all_words = built_in_words()

test "a case scores its weight for each letter that it kept" {
  var game = Game(all_words, "SCAR", :brook, 1)
  _ = build(edit game, 1, "E")
  expect game.word() == "CARE" and game.score() == 15
  _ = build(edit game, 0, "A")
  expect game.word() == "AREA" and game.score() == 27
  _ = build(edit game, 0, "R")
  _ = build(edit game, 0, "EA")
  expect game.word() == "AREA" and game.score() == 39
}

test "a flood is judged by the bound case, and an equal weight holds" {
  var game = Game(all_words, "SCAR", :brook, 1)
  _ = build(edit game, 0, "E")
  expect game.weight() == 6 and game.pass_time(59_999) is none
  expect game.pass_time(1) == :held
  catch_letters(edit game, "D")
  expect game.pass_time(60_000) == :torn and game.floods.anchors == 2
}

test "the third lost anchor ends the game, and nothing happens after that" {
  var game = Game(all_words, "SCAR", :torrent, 1)
  catch_letters(edit game, "E")
  for _ in 0..3 { expect game.pass_time(30_000) == :torn }
  expect game.ending() == :swept_away
  expect game.pass_time(30_000) is none and not game.catch_stone(0)
  _ = game.bind()
  expect game.word() == "SCAR"
}

test "in the pool, a flood follows every second case and ignores the clock" {
  var game = Game(all_words, "SCAR", :pool, 1)
  expect game.pass_time(9_999_999) is none
  expect build(edit game, 1, "E") is none
  expect build(edit game, 0, "A") == :torn
}

test "a word that nothing continues is foreseen, and ends the game" {
  var game = Game(all_words, "SCAR", :brook, 1)
  expect game.is_dead_end(Move { shed: 0, word: "SCARF" })
  _ = build(edit game, 0, "F")
  expect game.ending() == :walled_in
}

test "following the hints hatches the larva, and scores only for its anchors" (seed: u16) {
  set_time_limit(120s)
  var game = Game(all_words, "SCAR", :brook, seed)
  while not game.is_over() {
    game.take_hint()
    promised = copy game.larva.stream.promised
    catch_letters(edit game, promised)
    expect game.mouth.draft is :ready(move) and move == game.hint()
    _ = game.bind()
  }

  expect game.ending() == :hatched and game.word().size >= 7 and game.score() == 150
}

type Step =
  | grab(Slot)
  | grab_promised
  | let_go(u8)
  | trim(i8)
  | hint
  | drift(Slot)
  | bind
  | wait(u16)

// This keeps its own account of what was caught, and checks each new case against the brief.
test "no run of steps breaks the brief's rules" (seed: u8, steps: List<Step>) {
  set_time_limit(120s)
  var game = Game(all_words, "SCAR", :brook, seed), caught = ""
  for step in steps {
    before = copy game.word()
    match step {
      :grab(slot) => {
        letter = game.larva.stream.letter(slot)
        if game.catch_stone(slot) { caught.push(letter) }
      }
      :grab_promised => for slot in 0..game.larva.stream.promised.size {
        letter = game.larva.stream.letter(slot)
        if game.catch_stone(slot) { caught.push(letter) }
      }
      :let_go(count) => game.keep_loose(count)
      :trim(count) => game.set_trim(count)
      :hint => game.take_hint()
      :drift(slot) => game.restock(slot)
      :bind => _ = game.bind()
      :wait(milliseconds) => _ = game.pass_time(milliseconds)
    }

    if game.word() != before {
      kept = game.word().strip_suffix(caught) else panic("a letter was added without being caught")
      expect kept.size >= 2 and before.ends_with(kept) and all_words.has(game.word())
    }

    expect caught.starts_with(game.loose())
    caught = game.loose()
  }
}

test "after a flood or two, a hint for SCAR is heavy enough in every game" (seed: u16) {
  set_time_limit(120s)
  var game = Game(all_words, "SCAR", :torrent, seed)
  for needed in [7, 8] {
    expect game.pass_time(30_000) == :torn
    game.take_hint()
    expect game.hint() is some(move) and weight_of(move.word) >= needed
  }
}

test "when a hint changes to one that adds fewer letters, the freed stones are dealt afresh" {
  var shortened = 0
  for seed in 0..100 {
    var game = Game(all_words, "SCAR", :torrent, seed)
    before = game.larva.stream.promised.size
    _ = game.pass_time(30_000)
    game.take_hint()
    for slot in game.larva.stream.promised.size..before {
      expect game.larva.stream.letter(slot) != rarest_letter
      shortened += 1
    }
  }

  expect shortened > 0
}

test "outlines are part of the word at once, but it can't be bound until they're filled" {
  var game = Game(all_words, "SCAR", :pool, 1)
  catch_letters(edit game, "E")
  type_letters(edit game, "CROW")
  for outlines in ["CROW", "ROW", "OW", "W"] {
    expect game.outlines() == outlines
      and game.mouth.draft == :ready(Move { shed: 0, word: "SCARECROW" })
    _ = game.bind()
    expect game.word() == "SCAR"
    fill_next(edit game)
  }

  _ = game.bind()
  expect game.word() == "SCARECROW" and game.score() == 52 and game.mouth.letters == ""
}

type MouthStep = key(Letter) | fill(Slot) | fill_any | tap(Slot) | drop(u8) | hint

// This keeps its own account of the stones and the outlines, by the rules in README.md.
test "the mouth keeps its letters in order, whatever comes and goes" (
  seed: u8,
  steps: List<MouthStep>,
) {
  set_time_limit(120s)
  var game = Game(all_words, "SCAR", :pool, seed), stones = List<u8>(), outlines = List<u8>()
  for step in steps {
    stream = copy game.larva.stream
    match step {
      :key(letter) => {
        has_room = stones.size + outlines.size < 8
        expect game.type_letter(letter) == has_room
        if has_room { outlines.push(letter) }
      }
      :fill(_) | :fill_any => for slot in 0..stone_count {
        if step is :fill(only) and slot != only { continue }
        is_awaited = outlines.first() == game.larva.stream.letter(slot)
        expect game.fill_outline(slot) == is_awaited
        if is_awaited { stones.push(outlines.remove(0)) }
      }
      :tap(slot) => {
        outlines.clear()
        expect game.catch_stone(slot) == (stones.size < 8)
        if stones.size < 8 { stones.push(stream.letter(slot)) }
      }
      :drop(number) => if not game.mouth.letters.is_empty() {
        index = number % game.mouth.letters.size
        game.let_go(index)
        _ = if index < stones.size {
          stones.remove(index)
        } else {
          outlines.remove(index - stones.size)
        }
      }
      :hint => {
        outlines.clear()
        game.take_hint()
        while not game.larva.stream.promised.bytes.starts_with(stones) { _ = stones.pop() }
      }
    }

    expect game.loose().bytes == stones and game.outlines().bytes == outlines
  }
}
