// The first screen.
import ../rules/floods { Water }
import ../rules/joining { Move }
import ./lineage { Lineage }
import ./records { best_score }
import ./session

const example: List<Move> = [
  Move { shed: 0, word: "SCAR" },
  Move { shed: 1, word: "CARE" },
  Move { shed: 1, word: "AREA" },
]

fn describe(water: Water) -> Text {
  if water.is_timed {
    "A flood every {water.gap / 1000} seconds"
  } else {
    "No clock. A flood every {water.gap} cases"
  }
}

pub view Title() {
  var chosen = session.game.floods.water

  <div class="title">
    <h1>"The Caddis Case"</h1>
    <form on.submit={session.start(@chosen)}>
      <p class="lead">"You're a caddisfly larva, and your home is a word."</p>
      <div class="example"><Lineage cases={example}/></div>
      <ul>
        <li><b>"Catch"</b>" drifting letters by tapping or typing them."</li>
        <li><b>"Bind"</b>" a new word. The tail falls away, but two letters or more must stay."</li>
        <li><b>"Grow"</b>" into longer words, heavy enough for the floods, until you hatch."</li>
      </ul>
      <div class="waters" role="radiogroup" aria-label="Water">
        for water in Water.all {
          <label>
            <input
              type="radio"
              class="sr-only"
              name="water"
              checked={@chosen == water}
              on.change={@chosen = water}
            />
            <b>{water.title}</b>
            <small>{describe(water)}</small>
            if best_score(water) > 0 { <small class="best">"Best: {best_score(water)}"</small> }
          </label>
        }
      </div>
      <button class="primary" autofocus>"Begin"</button>
    </form>
  </div>
}
