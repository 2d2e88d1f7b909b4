// Each date's daily, which the browser keeps under a key of its own. So one that's damaged takes no
// other with it, and tabs on different dates don't write over each other.
import json
import locale
import time { Date }
import ../rules/course { Course }
import ../rules/day { daily_beginning }
import ../rules/progress { Progress, furthest, no_progress }
import ../words/vocabulary { Vocabulary }

pub const key_prefix = "daily/"
pub const unsaved_warning = "This game isn't being saved."

// What the browser wouldn't keep still lasts until the page is reloaded.
var unsaved = Map<Date, Progress>()

// A day's progress, and the course that it makes.
pub data Entry { progress: Progress, course: Course }

// A browser that can't tell its time zone goes by UTC.
pub fn local_date() -> Date {
  now = Clock.now()
  locale.local_date(now) else time.date(now)
}

pub fn is_unsaved(date: Date) -> Bool { @unsaved.has(date) }

fn read_saved(beginning: Course, date: Date) -> Entry? {
  progress = try json.try_decode<Progress>(try Storage.get(:local, "{key_prefix}{date}"))
  Entry { progress, course: try progress.replay(beginning) }
}

// A saved game that's unreadable or breaks the rules counts as none, and the next save replaces it.
pub fn look_up(vocabulary: Vocabulary, date: Date) -> Entry {
  beginning = daily_beginning(vocabulary, date)
  saved = read_saved(beginning, date) else Entry { progress: no_progress, course: beginning }
  progress = furthest(saved.progress, @unsaved.get(date) else return saved, saved.course)
  Entry {
    progress,
    course: progress.replay(beginning) else panic("a game that was played keeps the rules"),
  }
}

pub fn save(date: Date, progress: Progress) {
  if Storage.set(:local, "{key_prefix}{date}", json.encode(progress)) {
    _ = @unsaved.swap_remove(date)
  } else {
    @unsaved[date] = progress
  }
}

// The days in a row on which the daily hatched, up to today, or to yesterday while today's isn't
// over.
pub fn streak(vocabulary: Vocabulary, today: Date) -> Int {
  var count = 0
  var day = if look_up(vocabulary, today).course.is_over() { today } else { today.plus_days(-1) }
  while day is some(date) and look_up(vocabulary, date).course.has_hatched() {
    count += 1
    day = date.plus_days(-1)
  }

  count
}
