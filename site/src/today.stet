// Today's date, in the device's own time zone.
import time { Date }
import ./rules/days

pub var date = read_clock()
pub live number = days.number_of(@date)

// There's none if the device's date is before day 1.
pub live day = days.on(@date)

pub fn read_clock() -> Date { time.date(Clock.now() + 1m * Window.utc_offset_minutes()) }

// A timer that was set for midnight would be wrong once the device had slept, or its clock or its
// zone had changed.
task follow_clock {
  loop {
    await sleep(1s)
    @date = read_clock()
  }
}
