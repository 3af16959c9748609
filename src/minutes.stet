// The timetable counts whole minutes, and clients send and receive RFC 3339 times.

// A time, as minutes since the start of 1970 in UTC.
pub type Minute = Int

// The end of the year 9999, which is as far as RFC 3339 can write.
const end_of_calendar = 253_402_300_800

pub type WholeMinute = Moment
  where it.micros() % 60_000_000 == 0 and 0 <= it.seconds() < end_of_calendar,
    "must be a whole minute, in the years 1970 to 9999"

pub fn from_moment(moment: WholeMinute) -> Minute {
  claim to_moment(result) == moment

  moment.seconds() / 60
}

// The minute that's under way.
pub fn current(now: Moment) -> Minute {
  claim 60 * result <= now.seconds() < 60 * (result + 1)

  now.seconds().floor_div(60)
}

pub fn to_moment(minute: Minute) -> Moment { Moment.from_seconds(minute * 60) }
