import ../words/english { built_in_words }
import ./fairness { builds_from_stream }
import ./game { Game }
import ./playing { build, catch_letters, course_through, roam_from }

const scar = Course(built_in_words(), "SCAR", :pool, gem: 'E')

fn reloaded(game: Game, seed: Int) -> Game {
  saved = json.decode<Progress>(json.encode(game.progress()))
  Game.resume(saved.replay(scar) else panic("a real game was dropped"), saved.hint, seed)
}

fn expect_alike(a: Game, b: Game) {
  expect a.larva.tube.cases == b.larva.tube.cases and a.larva.growth == b.larva.growth
  expect a.floods == b.floods and a.score() == b.score() and a.ending() == b.ending()
  expect a.progress() == b.progress()
}

test "a game that's saved at any step goes on as it would have" {
  set_time_limit(120s)
  seed = each(0..12)
  roam_from(Game.resume(scar, none, seed), seed, game => {
    var unbroken = copy game, continued = reloaded(game, seed + 1)
    expect_alike(continued, unbroken)
    expect continued.loose().is_empty() and builds_from_stream(continued)

    if game.hint() is some(hint) {
      var hinted = copy continued
      hinted.take_hint()
      expect hinted.hint() == hint
      catch_letters(edit continued, copy continued.hinted_letters())
      expect continued.mouth.draft == :ready(hint) and continued.points_for(hint) == 0
      continued.keep_loose(0)
    }

    if game.mouth.draft is :ready(move) {
      expect build(edit continued, move.shed, game.loose()) == unbroken.bind()
    } else {
      continued.give_up()
      unbroken.give_up()
    }

    expect_alike(continued, unbroken)
    expect_alike(reloaded(unbroken, seed), unbroken)
  })
}

test "each step of a game leads to the later ones, and to no earlier one" {
  set_time_limit(120s)
  seed = each(0..12)
  var steps: List<Progress> = [no_progress]
  roam_from(Game.resume(scar, none, seed), seed, game => {
    if steps.last() != game.progress() { steps.push(game.progress()) }
  })

  steps.push(Progress { ..steps[steps.size - 1], has_given_up: true })
  expect_in_order(steps)
}

fn expect_in_order(steps: [Progress]) {
  for i, a in steps {
    course = Progress { ..no_progress, bindings: a.bindings }.replay(scar)
      else panic("a real game was dropped")
    for j, b in steps {
      expect a.leads_to(b, course) == (i <= j) and furthest(a, b, course) == steps[max(i, j)]
    }
  }
}

test "a hint moves on to a heavier one, and from any of those to a lighter one that hatches" {
  ingress = through(
    "AREAS EASELS ELSE SETUPS UPSIDE DEFINE INERT INERTIA TIARAS ASCRIBE BECKON BECKONING INGRESS"
  )
  hints = ["ESSENCE", "ESSAYISTS", "ESSENTIALS"].map(word => Move { shed: 4, word })
  expect_in_order(hints.map(hint => Progress { ..ingress, hint }))
}

fn through(words: Str) -> Progress {
  Progress { ..no_progress, bindings: course_through(scar, words).bindings }
}

fn then(take progress: Progress, shed: Size, word: Str) -> Progress {
  progress.bindings.push(Binding { move: Move { shed, word }, is_hinted: false })
  progress
}

test "where two tabs have parted ways, what's saved wins" {
  hinted = Progress { ..no_progress, hint: Move { shed: 0, word: "SCARE" } }
  for saved in [through("ARM"), hinted] {
    course = saved.replay(scar) else panic("a real game was dropped")
    expect furthest(saved, through("SCARE RENT"), course) == saved
  }
}

test "a saved game that breaks a rule isn't played" {
  swept_away = through("SCARE RENT RENTS TSAR AREA REAL")
  expect swept_away.replay(scar)?.points == 112
  for broken in [
    then(through("SCARE"), 3, "TENT"),
    then(through("SCARE"), 3, "RENTX"),
    then(through("SCARE"), 3, "rent"),
    then(through("SCARE"), 3, "REÑT"),
    then(through("SCARE"), 3, ""),
    then(through("SCARE"), 99, "RENT"),
    then(through("SCARE"), 4, "EAST"),
    then(through("SCARE RENT RENTS TSAR"), 2, "ARM"),
    then(swept_away, 0, "REALLY"),
    Progress { ..swept_away, has_given_up: true },
    Progress { ..swept_away, hint: Move { shed: 0, word: "REALLY" } },
    Progress { ..no_progress, hint: Move { shed: 0, word: "TENT" } },
    Progress { ..no_progress, hint: Move { shed: 0, word: "SCARF" } },
  ] {
    expect broken.replay(scar) is none
  }
}

test "a hint that's a dead end is kept where every word is one" {
  var game = Game.resume(course_through(scar, "SCARE REST STORK"), none, 1)
  game.take_hint()
  expect game.hint() is some(hint) and game.is_dead_end(hint)
  expect_alike(reloaded(game, 2), game)
}

test "giving up keeps the points so far, and nothing can be bound after it" {
  var game = Game.resume(scar, none, 1)
  _ = build(edit game, 0, "E")
  catch_letters(edit game, "D")
  game.give_up()
  _ = game.bind()
  expect game.ending() == :gave_up and game.word() == "SCARE" and game.score() == 48
}
