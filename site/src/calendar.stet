// Today's date where the reader is, which keeps up if the page is left open overnight.
import locale
import ./rules/spans { Day }

pub var today = read_today()

// Defaults count from this, so that their dates don't slide at midnight.
pub var opened_on = read_today()

task follow_the_clock {
  loop {
    await sleep(1m)
    @today = read_today()
  }
}

fn read_today() -> Day {
  (locale.local_date(Clock.now()) else panic("the device has a time zone")).day_number()
}
