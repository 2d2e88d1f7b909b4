// A run of cases as little stones, with the part that each one kept from the last underlined.
import ../rules/joining { Move }
import ../rules/mineral { mineral_of }

pub view Lineage(cases: [Move]) {
  <ol class="lineage">
    for number, case in cases key number {
      kept = if number == 0 { 0 } else { cases[number - 1].word.size - case.shed }
      <li>
        <span role="img" aria-label={case.word}>
          for i, letter in case.word.bytes key i {
            <b class={mineral_of(letter).name} class.kept={i < kept}>"{Char(letter)}"</b>
          }
        </span>
      </li>
    }
  </ol>
}
