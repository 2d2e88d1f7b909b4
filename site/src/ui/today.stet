// How today's daily stands, for the title and the results.
import storage
import ../rules/day { par_of }
import ./diary { Entry, local_date }
import ./session

// Nothing tells a page that its date has changed, so it has to look.
const date_check = 1s

pub var date = local_date()
pub var entry: Entry = diary.look_up(session.vocabulary, @date)
pub var streak = 0
pub live par = par_of(session.vocabulary, @date).score()

fn look_again() {
  @date = local_date()
  @entry = diary.look_up(session.vocabulary, @date)
  @streak = diary.streak(session.vocabulary, @date)
}

live is_shown = session.phase is :title | :results
live other_tabs = storage.watch(diary.key_prefix, on.outside_change: if @is_shown { look_again() })

task follow_date {
  run while @is_shown
  restart on session.phase

  look_again()
  loop {
    if Window.is_visible() {
      await sleep(date_check)
    } else {
      await Window.wait_for(["visibilitychange"])
    }

    if local_date() != @date { look_again() }
  }
}
