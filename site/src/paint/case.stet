// The larva in its case, with the stones that it's adding and shedding.
import browser
import ../rules/game { Game }
import ../scene/masonry { Masonry, Row, debris_seconds, place_count }
import ../scene/point { Point }
import ./brush { Pen, curve, faded, oval, placed }
import ./creature { paint_body, paint_head, paint_tube }
import ./stones { paint_empty_place, paint_outline, paint_stone }

const silk = "rgb(245 255 250 / 0.85)"

pub fn paint_case(pen: Pen, masonry: Masonry, row: Row, game: Game, seconds: F64) {
  placed(pen, row.tail, row.pitch, 0.0, () => {
    if game.ending() != :hatched {
      paint_body(pen, masonry.span, seconds)
      paint_head(pen, masonry.span, seconds)
    }

    paint_tube(pen, masonry.tube_length)
  })

  for i, letter in game.outlines().bytes {
    paint_outline(pen, letter, row.place(masonry.pieces.size + i), row.stone_radius())
  }

  first_empty = masonry.pieces.size + game.outlines().size
  for index in first_empty..place_count(game) {
    hinted = game.hinted_letters().get(index - first_empty)
    paint_empty_place(pen, row.place(index), row.stone_radius(), hinted)
  }

  paint_silk(pen, masonry, row, game)
  paint_pieces(pen, masonry, row, game, seconds)
  if game.shed() > 0 { paint_cut(pen, row.along(F64(game.shed())), row.pitch) }
}

pub fn paint_shadow(pen: Pen, masonry: Masonry, row: Row) {
  middle = masonry.span / 2.0 + 0.5
  placed(pen, row.tail, row.pitch, 0.0, () => {
    oval(pen, Point(middle, 0.68), middle + 0.5, 0.17, "rgb(3 18 24 / 0.55)")
  })
}

// Each anchor is a strand from the tube, wherever `shift` has taken that, to a pebble upstream.
pub fn paint_anchors(pen: Pen, masonry: Masonry, row: Row, count: Int, shift: Point) {
  for anchor in 0..count {
    knot = row.along(masonry.tube_length * (0.1 + 0.3 * F64(anchor))) + Point(0.0, row.pitch * 0.5)
    pebble = knot + Point(0.8, 0.48) * row.pitch
    oval(pen, pebble, row.pitch * 0.13, row.pitch * 0.08, "#8aa39a")
    for spread in [-0.14, 0.0, 0.14] {
      curve(pen, knot + shift + Point(spread * row.pitch, 0.0), pebble, pebble, 1.0, silk)
    }
  }
}

// A thread runs from the jaws to each stone that's being reeled in.
fn paint_silk(pen: Pen, masonry: Masonry, row: Row, game: Game) {
  jaws = row.along(masonry.span + 1.25)
  for piece in masonry.pieces[game.word().size..] {
    slack = (jaws + piece.at) / 2.0 + Point(0.0, -row.pitch)
    faded(pen, 1.5 - piece.age * 3.0, () => curve(pen, jaws, slack, piece.at, 1.5, silk))
  }
}

fn paint_cut(pen: Pen, at: Point, pitch: F64) {
  reach = Point(0.0, pitch * 0.95)
  pen.set_line_dash([5, 7])
  curve(pen, at - reach, at, at + reach, 3.0, "#ffe9ad")
  pen.set_line_dash(List<F64>())
}

fn paint_pieces(pen: Pen, masonry: Masonry, row: Row, game: Game, seconds: F64) {
  for i, piece in masonry.pieces {
    is_shed = i < game.shed()
    is_loose = i >= game.word().size
    wobble = if is_shed or is_loose { (seconds * 3.0 + F64(i) * 1.9).sin() * 0.13 } else { 0.0 }
    faded(pen, if is_shed { 0.45 } else { 1.0 }, () => {
      paint_stone(
        pen,
        piece.letter,
        piece.shape,
        piece.at,
        row.stone_radius(),
        wobble,
        game.course.gem,
      )
    })
  }

  for piece in masonry.debris {
    faded(pen, 1.0 - piece.age / debris_seconds, () => {
      paint_stone(
        pen,
        piece.letter,
        piece.shape,
        piece.at,
        row.stone_radius(),
        -piece.age * piece.age * 2.0,
        game.course.gem,
      )
    })
  }
}
