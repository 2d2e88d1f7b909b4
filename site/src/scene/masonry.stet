// The stones of the case as they're drawn: flying in on silk, settling, and tumbling away.
import ../rules/game { Game }
import ./current { easing }
import ./point { Point }
import ./stage { Stage }

// The room that the larva's head and legs take, in stones.
const head_room = 1.5
pub const debris_seconds = 1.6

pub data Piece { letter: u8, shape: Int, at: Point, age: F64 = 0.0 }

// The line that the case lies along. `pitch` is the distance from one stone to the next.
pub data Row { tail: Point, pitch: F64 }

pub fn Row.along(self, stones: F64) -> Point { @tail + Point(stones * @pitch, 0.0) }
pub fn Row.place(self, index: Int) -> Point { @along(F64(index) + 0.5) }
pub fn Row.stone_radius(self) -> F64 { @pitch * 0.47 }

pub data Masonry {
  // The case's stones, and then the loose ones.
  pieces: List<Piece> = [],
  debris: List<Piece> = [],
  // These are in stones, and ease toward what the game says: the distance from the tail to the
  // head, how much of that is tube, and how far the whole is from the middle of the stage.
  span: F64,
  tube_length: F64,
  slide: F64 = 0.0,
}

// The stones and outlines that are there, and the empty places that the next case still has to
// fill.
pub fn place_count(game: Game) -> Int {
  filled = game.word().size + game.mouth.letters.size
  if game.is_over() { return filled }
  wanted = max(filled + game.hinted_letters().size, game.word().size + 1)
  max(wanted, game.shed() + game.larva.length())
}

pub fn Masonry.new(game: Game, stage: Stage) -> Masonry {
  var masonry = Masonry { span: F64(place_count(game)), tube_length: F64(game.word().size) }
  for i, letter in game.word().bytes {
    masonry.pieces.push(Piece { letter, shape: i, at: masonry.row(stage).place(i) })
  }

  masonry
}

pub fn Masonry.row(self, stage: Stage) -> Row {
  pitch = min(78.0 * stage.zoom(), stage.width / (@span + head_room + 0.7))
  x = stage.width / 2.0 + (@slide - (@span + head_room) / 2.0) * pitch
  Row { tail: Point(x, stage.bed() + 22.0 * stage.zoom() - pitch * 0.66), pitch }
}

pub fn Masonry.advance(edit self, seconds: F64, game: Game, stage: Stage) {
  @span += (F64(place_count(game)) - @span) * easing(8.0, seconds)
  @tube_length += (F64(game.word().size) - @tube_length) * easing(6.0, seconds)
  @slide -= @slide * easing(3.0, seconds)

  row = @row(stage)
  for i in 0..@pieces.size {
    edit piece = @pieces[i]
    piece.age += seconds

    // A stone is reeled in gently, and then holds tight to its place.
    piece.at += (row.place(i) - piece.at) * easing(3.0 + 24.0 * piece.age, seconds)
  }

  for edit piece in @debris {
    piece.age += seconds
    piece.at += Point(-330.0, -20.0 - F64(piece.shape % 7) * 14.0) * (piece.age * seconds)
  }

  @debris.retain(piece => piece.age < debris_seconds)
}

// This goes by the places in the row, so a double click can't drop a stone that's still flying in.
pub fn Masonry.piece_at(self, point: Point, stage: Stage, outline_count: Int) -> Int? {
  row = @row(stage)
  if (point.y - row.tail.y).abs() > row.pitch * 0.75 { return none }
  ((point.x - row.tail.x) / row.pitch).floor().to_int(0, @pieces.size + outline_count - 1)
}

// Gives the pieces from `from` up to `to` back to the stream.
pub fn Masonry.release(edit self, from: Int, to: Int) {
  @debris.append(@pieces[from..to].map(piece => Piece { ..piece, age: 0.0 }))
  @pieces.remove_range(from, to)
}

// Drops the tail, and leaves the rest of the case where it was on the stage.
pub fn Masonry.shed(edit self, count: Int) {
  @release(0, count)

  // After a quick run of words, these may not have caught up with the case yet.
  @span = max(1.0, @span - F64(count))
  @tube_length = max(1.0, @tube_length - F64(count))
  @slide += F64(count) / 2.0
}
