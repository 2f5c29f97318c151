// The reader's own date. The server doesn't know their time zone.
import locale
import time

pub var today: time.Date? = locale.local_date(Clock.now())

// A page may be left open overnight.
task follow_the_clock {
  loop {
    await sleep(1m)
    @today = locale.local_date(Clock.now())
  }
}
