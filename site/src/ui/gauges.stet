// The figures in the sky: growth, score and the coming flood.
import icons { Icon }
import ../rules/floods { Floods, anchor_count }
import ../rules/growth { Instar, full_growth }
import ./commands { leave_enter_to_button }
import ./diary
import ./session
import ./sounds

pub view Gauges() {
  <header id="gauges">
    <GrowthGauge/>
    <div
      class="middle"
      on.mousedown={event.prevent_default()}
      on.keydown={leave_enter_to_button(event)}
    >
      <div class="panel score"><b>{session.game.score()}</b>" points"</div>
      <button
        class="panel"
        aria-label={if sounds.is_on { "Mute" } else { "Unmute" }}
        on.click={sounds.toggle()}
      >
        <Icon name={if sounds.is_on { icons.volume_2 } else { icons.volume_x }}/>
      </button>
      <button class="panel" aria-label="Pause and help" on.click={session.pause()}>
        <Icon name={icons.pause}/>
      </button>
    </div>
    <FloodGauge/>
    if session.daily is some(daily) and session.game.course.gem is some(gem) {
      <div class="panel daily">
        <span><Icon name={icons.diamond}/>"Gem "<b>"{Char(gem)}"</b></span>
        <span>"Par "<b>{daily.par.score()}</b></span>
      </div>
      if diary.is_unsaved(daily.date) {
        <div class="panel unsaved" role="alert">{diary.unsaved_warning}</div>
      }
    }
  </header>
}

view GrowthGauge() {
  live growth = min(session.game.larva.growth, full_growth)

  <section class="panel growth" aria-label="Growth">
    <h2>{session.game.larva.instar().title}</h2>
    <div class="bar">
      <div style.width="{100 * @growth / full_growth}%"></div>
      for instar in Instar.all[1..] { <i style.left="{100 * instar.begins_at / full_growth}%"></i> }
    </div>
    <p>"{(full_growth - @growth).with_noun("stone", "stones")} to hatching"</p>
  </section>
}

fn countdown(floods: Floods) -> Text {
  if floods.water.is_timed {
    "{floods.wait.ceil_div(1000)} s"
  } else {
    floods.wait.with_noun("case", "cases")
  }
}

view FloodGauge() {
  live floods = session.game.floods
  live weight = session.game.weight()

  <section class="panel flood" class.too-light={@weight < @floods.demand} aria-label="Flood">
    <h2>"Flood in {countdown(@floods)}"</h2>
    <span class="anchors" role="img" aria-label={@floods.anchors.with_noun("anchor", "anchors")}>
      for anchor in 0..anchor_count {
        <span class.lost={anchor >= @floods.anchors}><Icon name={icons.anchor}/></span>
      }
    </span>
    <div class="bar"><div style.width="{100.0 * @floods.nearness()}%"></div></div>
    <p>
      <Icon name={if @weight < @floods.demand { icons.triangle_alert } else { icons.check }}/>
      "Weighs {@weight}, needs {@floods.demand}"
    </p>
  </section>
}
