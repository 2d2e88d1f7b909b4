// Keeps the daily that's on screen in step with the diary, which every tab shares.
import storage
import time { Date }
import ../rules/day { par_of }
import ./decisions
import ./diary
import ./notices
import ./session { Daily }

// Begins the date's game, continues it, or shows its results.
pub fn open(date: Date) {
  entry = diary.look_up(session.vocabulary, date)
  session.take_up(entry, Daily { date, par: par_of(session.vocabulary, date) })
  if not session.game.is_over() { session.resume() }
}

pub fn leave(date: Date) {
  claim if (old session.daily)?.date != date { session.set_up never called }

  if session.daily?.date == date { session.show_title() }
}

pub fn save() {
  if session.daily is some(daily) { diary.save(daily.date, session.game.progress()) }
}

// Takes up what another tab has played. It returns true if this one was behind.
pub fn catch_up() -> Bool {
  claim if old session.daily is none { session.set_up never called }

  daily = copy session.daily else return false
  entry = diary.look_up(session.vocabulary, daily.date)
  if session.game.is_over() or entry.progress.leads_to(session.game.progress(), entry.course) {
    return false
  }

  session.take_up(entry, daily)
  notices.say_caught_up(session.game.word())
  true
}

// A question that's open was about the game as it stood before.
fn hear_other_tab() {
  if catch_up() { decisions.make.stop() }
}

live other_tabs = storage.watch(diary.key_prefix, on.outside_change: hear_other_tab())
