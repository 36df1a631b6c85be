// A slow, plain club night to compare the real one with. It shares no code with it, keeps its
// state by player, and looks at everything once a minute.

pub type Status = waiting | called | playing | played | forfeited | disputed | carried_over

pub data Entry {
  sides: List<List<Text>>,
  status: Status = :waiting,
  has_waited_its_turn: Bool = false,
  board: Int = 0,
  due: Int = 0,
  claims: List<(Int, Int)?> = [none, none],  // each side's report, with the home points first
}

pub data Person {
  here: Bool = false,
  absent: Bool = false,
  away: Bool = false,
  free_at: Int = 0,
  points: Int = 0,
}

// Times are in minutes. The check-in takes 5, a confirmation 3, singles 30 and doubles 40.
pub data Club {
  entries: List<Entry>,
  boards: Int,
  rest: Int,
  closes: Int,
  now: Int = 0,
  people: Map<Text, Person> = Map(),
}

fn Entry.names(self) -> List<Text> { @sides[0] + @sides[1] }
pub fn Entry.is_on_board(self) -> Bool { @status is :called | :playing }
fn Club.person(self, name: Text) -> Person { @people.get(name) else Person {} }
fn Club.edit_person(edit self, name: Text) -> edit Person { @people.get_or_insert(name, Person {}) }

fn Club.entry_of(self, name: Text) -> Size? {
  @entries.find_where(entry => entry.is_on_board() and entry.names().has(name))
}

fn Club.is_too_long(self, entry: Entry) -> Bool {
  @now + 5 + (if entry.names().size == 2 { 30 } else { 40 }) > @closes
}

fn Club.end_play(edit self, index: Size, status: Status) {
  @entries[index].status = status
  free_at = @now + @rest
  for name in @entries[index].names() { @edit_person(name).free_at = free_at }
}

// Only singles points are kept, since they belong to one person.
fn Club.award(edit self, side: List<Text>, points: Int) {
  if side is [name] { @edit_person(name).points += points }
}

pub fn Club.here(edit self, name: Text) {
  @edit_person(name).absent = false
  @edit_person(name).away = false
  @edit_person(name).here = true
  index = @entry_of(name) else return
  if @entries[index].names().all(other => @person(other).here) { @entries[index].status = :playing }
}

pub fn Club.away(edit self, name: Text) {
  if @entry_of(name) is some(index) {
    if @entries[index].status is :playing { return }
    @entries[index].status = if @is_too_long(@entries[index]) { :carried_over } else { :waiting }
    @entries[index].has_waited_its_turn = true
  }

  @edit_person(name).away = true
  @edit_person(name).absent = false
}

pub fn Club.score(edit self, name: Text, own: Int, other: Int) {
  index = @entry_of(name) else return
  edit entry = @entries[index]
  if entry.status is not :playing { return }
  if entry.claims.all(report => report is none) { entry.due = @now + 3 }
  if entry.sides[0].has(name) {
    entry.claims[0] = (own, other)
  } else {
    entry.claims[1] = (other, own)
  }

  [some(first), some(second)] = copy entry.claims else return
  sides = copy entry.sides
  if first != second { return @end_play(index, :disputed) }
  @end_play(index, :played)
  @award(sides[0], 1 + (first.0 - first.1).sign())
  @award(sides[1], 1 + (first.1 - first.0).sign())
}

pub fn Club.next_minute(edit self) {
  @now += 1
  for index, entry in copy @entries {
    is_reported = entry.claims.any(report => report is not none)
    match entry.status {
      :waiting if @is_too_long(entry) => @entries[index].status = :carried_over
      :called if @now == entry.due => @give_up_on(index)
      :playing if is_reported and (@now == entry.due or @now == @closes) =>
        @end_play(index, :disputed)
      :playing if @now == @closes => @entries[index].status = :carried_over
      else => {}
    }
  }
}

fn Club.give_up_on(edit self, index: Size) {
  entry = @entries[index]
  whole_sides = entry.sides.filter(side => side.all(name => @person(name).here))
  @entries[index].status = if whole_sides.is_empty() { :carried_over } else { :forfeited }
  for side in whole_sides { @award(side, 2) }
  for name in entry.names() {
    if not @person(name).here { @edit_person(name).absent = true }
  }
}

fn Club.urgency(self, entry: Entry) -> (Bool, Bool, Int, Int) {
  names = entry.names()
  left =
    names.map(name => @entries.count(other => other.status is :waiting and other.names().has(name)))
  nobody_is_absent = names.all(name => not @person(name).absent)
  (nobody_is_absent, entry.has_waited_its_turn, left.max() else 0, left.sum() * 100 / left.size)
}

pub fn Club.fill_boards(edit self) {
  for board in 1..=@boards {
    if @entries.any(entry => entry.is_on_board() and entry.board == board) { continue }
    var best: Size? = none
    for index, entry in @entries {
      is_free = entry.names().all(name => @entry_of(name) is none and @person(name).free_at <= @now)
      if entry.status is not :waiting or not is_free { continue }
      if entry.names().any(name => @person(name).away) { continue }
      if best is some(other) and @urgency(@entries[other]) >= @urgency(entry) { continue }
      best = index
    }

    chosen = best else return
    @entries[chosen] = Entry { ..@entries[chosen], status: :called, board, due: @now + 5 }
    for name in @entries[chosen].names() { @edit_person(name).here = false }
  }
}
