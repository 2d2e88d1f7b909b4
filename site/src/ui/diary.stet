// Today's date, by the device's clock.
import locale
import time { Date }

pub var today = local_date()

// A browser that can't tell its time zone goes by UTC.
fn local_date() -> Date {
  now = Clock.now()
  locale.local_date(now) else time.date(now)
}
