// Keeps the night's own time, in which check-ins, confirmations and rests are measured. Setting the
// computer's clock doesn't move it, and it stands still while the program is stopped or asleep.

// It has to be read this often, so that a much longer wait shows that the program wasn't running.
pub const tick = 1s
const longest_wait = 2s

// Closing follows the computer's clock, so by the night's time it may move between two readings.
pub data Reading { now: Moment, closes: Moment }

// A typed line came at `earliest`, or up to `doubt` later.
pub data Arrival { earliest: Reading, doubt: Duration }

pub type Stopwatch { now: Moment, last_read: MonotonicTime, closes_by_clock: Moment }

pub fn Stopwatch.start(closes_by_clock: Moment) -> Stopwatch {
  Stopwatch { now: Clock.now(), last_read: Clock.monotonic(), closes_by_clock }
}

pub fn Stopwatch.read(edit self) -> Reading {
  claim before Stopwatch.read_at(_, steady, clock) {
    (last Clock.monotonic returned latest and steady == latest)
      and (last Clock.now returned shown and clock == shown)
  }

  @read_at(Clock.monotonic(), Clock.now())
}

fn Stopwatch.read_at(edit self, steady: MonotonicTime, clock: Moment) -> Reading {
  // No more time is counted than has really passed, and none of a pause.
  claim if steady - old @last_read <= 2s {
    result.now == old @now + (steady - old @last_read)
  } else {
    result.now == old @now
  }

  claim result.closes == result.now + (@closes_by_clock - clock)
  claim @now == result.now and @last_read == steady and @closes_by_clock == old @closes_by_clock

  waited = steady - @last_read
  @last_read = steady
  if waited <= longest_wait { @now += waited }
  Reading { now: @now, closes: @now + (@closes_by_clock - clock) }
}
