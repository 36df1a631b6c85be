// Values that several modules' tests use.
import ./matches { Rules }

// The time that many minutes into the night.
pub fn minute(count: Int) -> Moment { Moment.epoch() + 1m * count }

// A night of three hours.
pub fn usual_rules(boards: Int = 1) -> Rules {
  Rules {
    boards,
    closes: minute(180),
    rest: 10m,
    check_in: 5m,
    confirm: 3m,
    singles: 30m,
    doubles: 40m,
  }
}
