// The first screen.
import zone
import ../rules/day { gem_of, word_of }
import ../rules/floods { Water }
import ../rules/joining { Move }
import ../rules/progress { no_progress }
import ./dailies
import ./diary { local_date }
import ./lineage { Lineage }
import ./records { best_score }
import ./session { Choice }
import ./today

const example: List<Move> = [
  Move { shed: 0, word: "SCAR" },
  Move { shed: 1, word: "CARE" },
  Move { shed: 1, word: "AREA" },
]

fn describe(water: Water) -> Text {
  if water.is_timed {
    "A flood every {water.gap / 1000} seconds"
  } else {
    "No clock. A flood every {water.gap} cases"
  }
}

live is_daily_begun = today.entry.progress != no_progress
live is_daily_over = today.entry.course.is_over()

pub view Title() {
  var chosen: Choice = session.last_choice
    else if @is_daily_begun { :daily } else { :water(:brook) }

  fn begin() {
    match @chosen {
      :daily => dailies.open(local_date())
      :water(water) => session.start(water)
    }
  }

  <div class="title">
    <h1>"The Caddis Case"</h1>
    <form on.submit={begin()}>
      <p class="lead">"You're a caddisfly larva, and your home is a word."</p>
      <div class="example"><Lineage cases={example}/></div>
      <ul>
        <li><b>"Catch"</b>" drifting letters by tapping or typing them."</li>
        <li><b>"Bind"</b>" a new word. The tail falls away, but two letters or more must stay."</li>
        <li><b>"Grow"</b>" into longer words, heavy enough for the floods, until you hatch."</li>
      </ul>
      <div class="waters" role="radiogroup" aria-label="Water">
        <Option choice={:daily} chosen={edit @chosen}><DailyStanding/></Option>
        for water in Water.all {
          <Option choice={:water(water)} chosen={edit @chosen}>
            <b>{water.title}</b>
            <small>{describe(water)}</small>
            if best_score(water) > 0 { <small class="best">"Best: {best_score(water)}"</small> }
          </Option>
        }
      </div>
      <button class="primary" autofocus>
        if @chosen != :daily or not @is_daily_begun {
          "Begin"
        } else if @is_daily_over {
          "See results"
        } else {
          "Continue"
        }
      </button>
    </form>
  </div>
}

view DailyStanding() {
  live day = zone.format("%-d %B", today.date.start_of_day())
  live points = today.entry.course.score()

  <b>"Daily"</b>
  <small>"{@day}: {word_of(today.date)}, gem {Char(gem_of(today.date))}"</small>
  if @is_daily_over {
    <small class="standing">"{@points} points, par {today.par}"</small>
  } else if @is_daily_begun {
    <small class="standing">"Continue from {@points} points"</small>
  }
  <small class="streak">"Streak: {today.streak}"</small>
}

view Option(choice: Choice, edit chosen: Choice, children: view()) {
  <label>
    <input
      type="radio"
      class="sr-only"
      name="water"
      checked={@chosen == choice}
      on.change={@chosen = choice}
    />
    children()
  </label>
}
