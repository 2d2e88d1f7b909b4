// The larva in its case, with the stones that it's adding and shedding.
import browser
import ../rules/game { Game }
import ../scene/masonry { Masonry, Row, debris_seconds }
import ../scene/point { Point }
import ./brush { Pen, faded, oval, placed }
import ./creature { paint_body, paint_head, paint_tube }
import ./stones { paint_stone }

pub fn paint_case(pen: Pen, masonry: Masonry, row: Row, game: Game, seconds: F64) {
  placed(pen, row.tail, row.pitch, 0.0, () => {
    middle = masonry.span / 2.0 + 0.5
    oval(pen, Point(middle, 0.68), middle + 0.5, 0.17, "rgb(3 18 24 / 0.55)")
    paint_body(pen, masonry.span, seconds)
    paint_head(pen, masonry.span, seconds)
    paint_tube(pen, masonry.tube_length)
  })

  paint_pieces(pen, masonry, row, game, seconds)
}

fn paint_pieces(pen: Pen, masonry: Masonry, row: Row, game: Game, seconds: F64) {
  for i, piece in masonry.pieces {
    is_shed = i < game.shed()
    is_loose = i >= game.word().size
    wobble = if is_shed or is_loose { (seconds * 3.0 + F64(i) * 1.9).sin() * 0.13 } else { 0.0 }
    faded(pen, if is_shed { 0.45 } else { 1.0 }, () => {
      paint_stone(pen, piece.letter, piece.shape, piece.at, row.stone_radius(), wobble)
    })
  }

  for piece in masonry.debris {
    faded(pen, 1.0 - piece.age / debris_seconds, () => {
      paint_stone(
        pen,
        piece.letter,
        piece.shape,
        piece.at,
        row.stone_radius(),
        -piece.age * piece.age * 2.0,
      )
    })
  }
}
