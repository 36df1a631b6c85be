// Times the lines that are typed. A call on a file can stop every task until the disk answers, so a
// line that's read after one may have come at any time since it began.
import tasks
import ./stopwatch { Arrival, Reading, Stopwatch }

pub type Timekeeper {
  stopwatch: Stopwatch,
  last_reading: Reading,
  // While this is set, lines that have come since then may still be unread.
  unheard_since: Reading? = none,
  lines_timed: Int = 0,
}

pub shared port Watch = Timekeeper {
  read,
  time_line,
  fall_behind,
  is_behind,
  mark_caught_up,
  line_count,
}

pub fn Timekeeper.start(closes_by_clock: Moment) -> Timekeeper {
  var stopwatch = Stopwatch.start(closes_by_clock)
  last_reading = stopwatch.read()
  Timekeeper { stopwatch, last_reading }
}

fn Timekeeper.read(edit self) -> Reading {
  @last_reading = @stopwatch.read()
  @last_reading
}

fn Timekeeper.time_line(edit self) -> Arrival {
  latest = @read()
  earliest = @unheard_since else latest
  @lines_timed += 1
  Arrival { earliest, doubt: latest.now - earliest.now }
}

// Until `catch_up`, lines count from the last reading.
fn Timekeeper.fall_behind(edit self) { @unheard_since = @unheard_since else @last_reading }

fn Timekeeper.mark_caught_up(edit self) { @unheard_since = none }
fn Timekeeper.is_behind(self) -> Bool { @unheard_since is not none }
fn Timekeeper.line_count(self) -> Int { @lines_timed }

// Lets the reader time every line that's waiting, so that no deadline is passed ahead of one.
pub fn catch_up() {
  // A canceled sleep would give the reader no turn.
  tasks.uncanceled(forever, () => {
    // The reader may need several turns, and its first may not come until after this task's next.
    var quiet_turns = 0, count = Watch.line_count()
    while quiet_turns < 2 and tasks.sleep(0s) is :woke {
      quiet_turns = if Watch.line_count() == count { quiet_turns + 1 } else { 0 }
      count = Watch.line_count()
    }
  })

  // After a signal, the reader may take any number of turns to get to its last lines.
  if not tasks.is_canceled() { Watch.mark_caught_up() }
}
