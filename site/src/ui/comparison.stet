// Each word that was bound, beside the top word that could have been bound instead.
import fields
import extra/data_table
import ../rules/top_words { Comparison }

data Row { number: Int, word: Text, points: Int, top_word: Text, top_points: Int? }
Row is fields.Fields

fn row_of(number: Int, comparison: Comparison) -> Row {
  Comparison { bound, top } = comparison
  Row {
    number,
    word: bound.move.word,
    points: bound.points,
    top_word: top?.move.word else "None",
    top_points: top?.points,
  }
}

pub view ComparisonTable(comparisons: List<Comparison>) {
  live rows = List.filled_by(comparisons.size, i => row_of(i, comparisons[i]))
  live columns = [
    data_table.column("word", "Your word", sortable: false),
    data_table.column("points", "Points", sortable: false),
    data_table.column("top_word", "Top word", sortable: false),
    data_table.column("top_points", "Points", sortable: false),
  ]

  live table = data_table.table(@rows, row => "{row.number}", @columns)

  <div class="comparison">
    <data_table.Table table={@table} label="Your words and the top words" cards={false}/>
    if @table.page_count > 1 { <data_table.Footer table={@table}/> }
  </div>
}
