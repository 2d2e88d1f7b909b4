// What's saved of a daily: just what the player did. Everything else is worked out again from that.
import json { Json }
import ./course { Binding, Course }
import ./joining { Move }
import ./planner { moves_from }

pub data Progress { bindings: List<Binding>, hint: Move?, has_given_up: Bool }
pub Progress is Json { is_saved = true }

pub const no_progress = Progress { bindings: [], hint: none, has_given_up: false }

// Plays it through from the beginning. It's none if it breaks a rule.
pub fn Progress.replay(self, take course: Course) -> Course? {
  claim if result is some(played) {
    played.bindings == old course.bindings + @bindings
      and played.has_given_up == (old course.has_given_up or @has_given_up)
      and if @hint is some(move) {
        move.is_legal(played.word(), played.length(), played.vocabulary.words)
      }
  }

  for binding in @bindings {
    if not course.allows(binding.move) { return none }
    course.follow(binding)
  }

  if @hint is some(move) and not could_be_hint(course, move) { return none }
  if @has_given_up {
    if course.is_over() { return none }
    course.give_up()
  }

  course
}

// A hint is a dead end only where every word is.
fn could_be_hint(course: Course, hint: Move) -> Bool {
  if not course.allows(hint) { return false }
  not course.is_dead_end(hint)
    or moves_from(course.vocabulary, course.word(), "", course.length())
      .all(move => course.is_dead_end(move))
}

// Whether playing on from here could come to `later`, so that it takes back nothing. `course`
// is where these bindings lead.
pub fn Progress.leads_to(self, later: Progress, course: Course) -> Bool {
  // Every binding stands, and so does giving up.
  claim if result {
    later.bindings.size >= @bindings.size
      and (every i, binding in @bindings { later.bindings[i] == binding })
      and (not @has_given_up or later.has_given_up and later.bindings == @bindings)
  }

  // A hint still shows, or else the word that came after it is marked as hinted.
  claim if result and @hint is not none {
    if later.bindings.size == @bindings.size {
      later.hint is not none
    } else {
      later.bindings[@bindings.size].is_hinted
    }
  }

  if @has_given_up { return later == self }
  if not later.bindings.starts_with(@bindings) { return false }
  hint = @hint else return true
  if later.bindings.get(@bindings.size) is some(next) { return next.is_hinted }
  later.hint is some(other) and (other == hint or course.life.is_safer(other, hint))
}

// What a tab should go on from. It's ahead of what's saved only if the browser wouldn't save, and
// if the two have parted ways, the one that every tab can see wins. `course` is the saved game's.
pub fn furthest(saved: Progress, own: Progress, course: Course) -> Progress {
  claim saved.leads_to(result, course)
  claim if own.leads_to(saved, course) or saved.leads_to(own, course) {
    own.leads_to(result, course)
  }

  if saved.leads_to(own, course) { own } else { saved }
}

// What no single step takes back, no run of steps does.
pub proof fn leads_on(
  first: Progress,
  second: Progress,
  third: Progress,
  first_course: Course,
  second_course: Course,
) {
  require first.leads_to(second, first_course) and second.leads_to(third, second_course)
  require first.bindings != second.bindings or identical(first_course, second_course)
  claim first.leads_to(third, first_course)
}
