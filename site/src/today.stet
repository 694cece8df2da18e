// The date on the player's own calendar, which moves on at midnight.
import locale
import time { Date }

pub var date = date_now()

fn date_now() -> Date {
  now = Clock.now()
  locale.local_date(now) else time.date(now)
}

task follow_clock {
  loop {
    await sleep(30s)
    @date = date_now()
  }
}
