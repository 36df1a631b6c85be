// Works out when the hall closes.
import time { TimeOfDay }
import zone { LocalTime, Zone }

// Returns the next time that the hall's clock shows `closes`, which may be after midnight. If the
// clocks skip that time, it's the earlier reading, so that nobody is still playing at the real one.
// If that has passed, it's when they change.
pub fn next_time(closes: TimeOfDay, local: Zone, now: Moment) -> Moment {
  var date = local.to_local(now).date
  loop {
    candidates: List<Moment> = match local.to_moment(LocalTime { date, time: closes }) {
      :unique(only) => [only]
      :skipped(earlier, _) => [earlier, local.next_change(earlier) else panic("the clocks change")]
      :ambiguous(first, second) => [first, second]
    }

    if candidates.first_where(moment => moment > now) is some(moment) { return moment }
    date = date.plus_days(1) else panic("the clock is before the year 9999 ends")
  }
}

// Such a closing was probably meant for tonight, as 10:00 is when it's typed at 19:00.
pub fn is_too_far(closes: Moment, local: Zone, now: Moment) -> Bool {
  local.to_local(closes).date > local.to_local(now).date and closes - now > 12h
}
