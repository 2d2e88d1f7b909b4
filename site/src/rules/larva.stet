// The larva, its tube and the stream that it builds from. Only this file can change them, so its
// claims hold whatever the rest of the game does.
import ../words/vocabulary { Vocabulary, longest_word }
import ./course { Course }
import ./growth { Instar, instar_at }
import ./joining { Move, first_legal_move, least_kept }
import ./stream { Slot, Stream }
import ./tube { Letter, Tube }

// How many letters the mouth holds, whether they're stones or outlines.
pub const mouth_capacity = longest_word - least_kept

// The course is the authority on the cases and the growth. A type's claims can speak only of its
// own fields, so the larva and its tube keep copies, which Game proves to be the same.
pub type Larva {
  pub readonly vocabulary: Vocabulary,
  pub readonly tube: Tube,
  pub readonly growth: Int,
  pub readonly stream: Stream,
  // The move whose letters the stream keeps in the water.
  pub readonly promise: Move?,
}
  // The stream supplies a legal continuation whenever the vocabulary contains one.
  claim is_fair(@promise, @tube.word(), instar_at(@growth).length, @vocabulary.words)
  claim @stream.promised == letters_for(@promise, @tube.word())

spec fn is_fair(promise: Move?, case: Str, length: Int, words: [Text]) -> Bool {
  match promise {
    some(move) => move.is_legal(case, length, words)
    none => every move: Move { not move.is_legal(case, length, words) }
  }
}

fn letters_for(promise: Move?, case: Str) -> Text {
  if promise is some(move) { move.added_to(case) } else { "" }
}

// The planner may propose anything, or nothing. Its choice stands only if it's legal.
fn fair_promise(proposed: Move?, case: Str, length: Int, words: [Text]) -> Move? {
  claim is_fair(result, case, length, words)

  if proposed is some(move) and move.is_legal(case, length, words) { return move }
  first_legal_move(case, length, words)
}

// The larva at the end of a course, with nothing at its mouth.
pub fn Larva.new(course: Course, proposed: Move?) -> Larva {
  claim result.tube.word() == course.word() and result.tube.loose.is_empty()

  promise = fair_promise(proposed, course.word(), course.length(), course.vocabulary.words)
  Larva {
    vocabulary: course.vocabulary,
    tube: Tube(course.life.cases),
    growth: course.life.growth,
    stream: Stream { promised: letters_for(promise, course.word()) },
    promise,
  }
}

pub fn Larva.instar(self) -> Instar { instar_at(@growth) }

// How many letters its next case has to have.
pub fn Larva.length(self) -> Int { @instar().length }

// This is the only way that a stone gets to the mouth. It returns false if the mouth is full.
pub fn Larva.catch_stone(edit self, slot: Slot) -> Bool {
  claim result == (old @tube.loose.size < mouth_capacity)
  claim if result {
    @tube.loose.bytes == (old @tube.loose).bytes + [old @stream.letter(slot)]
  }

  claim if not result { @tube.loose == old @tube.loose }
  claim identical(self, Larva { ..old self, tube: @tube }) and @tube.cases == old @tube.cases

  if @tube.loose.size >= mouth_capacity { return false }
  @tube.hold(@stream.letter(slot))
  true
}

pub fn Larva.let_go(edit self, index: Size) {
  require index < @tube.loose.size

  @tube.let_go(index)
}

// Lets go of all the loose stones but the first `count`.
pub fn Larva.keep_loose(edit self, count: Size) {
  claim @tube.loose.bytes.is_prefix_of((old @tube.loose).bytes) and @tube.cases == old @tube.cases

  @tube.keep_loose(count)
}

// Puts a new letter in a slot, unless that slot is keeping the promise.
pub fn Larva.restock(edit self, slot: Slot, letter: Letter) {
  claim @tube == old @tube

  @stream.others[slot] = letter
}

// Has the stream keep another move's letters in the water.
pub fn Larva.promise_instead(edit self, move: Move) {
  require move.is_legal(@tube.word(), @length(), @vocabulary.words)

  @stream.promised = move.added_to(@tube.word())
  @promise = move
}

pub fn Larva.can_bind(self, move: Move) -> Bool {
  claim result
    == (move.is_legal(@tube.word(), @length(), @vocabulary.words)
      and move.word.bytes == @tube.word().bytes[move.shed..] + @tube.loose.bytes)

  move.is_legal(@tube.word(), @length(), @vocabulary.words) and @tube.is_ready_for(move)
}

// Cements the loose stones and sheds the tail. `growth` is what the course makes it, and `proposed`
// is a suggestion for the next promise.
pub fn Larva.bind(edit self, move: Move, growth: Int, proposed: Move?) {
  require @can_bind(move)

  // Added letters come only from gravel that was caught, and each stone is used once.
  claim @tube.word().bytes == (old @tube.word()).bytes[move.shed..] + (old @tube.loose).bytes
  claim @tube.loose.is_empty()
  claim @tube.cases == old @tube.cases + [move] and @growth == growth
  claim @vocabulary.words.has(@tube.word()) and @tube.word().size >= old @length()

  promise = fair_promise(proposed, move.word, instar_at(growth).length, @vocabulary.words)
  @tube.rebuild(move)
  @growth = growth
  @stream.promised = letters_for(promise, move.word)
  @promise = promise
}
