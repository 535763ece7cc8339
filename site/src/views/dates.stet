// Dates, as they are on the scrutineer's own device.
import locale
import time
import ../rules/meeting { Signature }

pub fn today() -> time.Date {
  locale.local_date(Clock.now()) else panic("the clock is out of range")
}

pub fn when_signed(signed: Signature) -> Text {
  day = locale.date(signed.day)
  if signed.time is some(hour) { "{day}, {locale.time(hour)}" } else { day }
}
