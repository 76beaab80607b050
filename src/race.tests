import ./slope { Cell, Slope }

// These are pressed over and over, each for two ticks.
pub type Keys = [Steer?; 12]

// How a test's player steers.
//
// The dodges turn that way when the player's clock shows 1.00 in heat 3, and straighten at 1.50.
// On heap 3 in Tablespoon, the totals for the first three lines are 98.18, 98.05 and 99.97.
pub type Line =
  | no_steering
  | left_dodge
  | right_dodge
  | through_gates(ticks_between_keys: Int)
  | repeating(Keys)

// The turn to make before the next tick.
pub fn Line.turn(self, race: Race) -> Steer? {
  match self {
    :no_steering => none
    :left_dodge => dodge(race, :left)
    :right_dodge => dodge(race, :right)
    :through_gates(reaction) => {
      var rng = random.new(0)
      pilot = Pilot(Style { reaction, wobble: 0 }, race.hill.gates, edit rng)
      pilot.choose(race.player().run.skier, race.hill.gates, race.ticks)
    }
    :repeating(keys) => keys[race.ticks / 2 % keys.size]
  }
}

fn dodge(race: Race, way: Steer) -> Steer? {
  match (race.heat, race.player().run.time) {
    (3, 100) => way
    (3, 150) => :straighten
    else => none
  }
}

pub fn Line.steer(self, edit race: Race) {
  if @turn(race) is some(key) { race.steer(key) }
}

fn Race.play_heat(edit self, line: Line) {
  while not @is_heat_over() {
    line.steer(edit self)
    @tick()
    expect @ticks < 1200  // That's a minute.
  }
}

// A race that's over.
pub fn skied(line: Line, heap: u32 = 3, class: Class = :tablespoon) -> Race {
  var race = Race.new(heap, class)
  race.play_heat(line)
  while not race.is_over() {
    race.start_next_heat()
    race.play_heat(line)
  }

  race
}

// Rewrites the earlier heats, so that each entrant's total is the one that's given for it.
pub fn rig_totals(edit race: Race, total_of: fn(Racer) -> Hundredths) {
  for edit entrant in race.entrants {
    entrant.earlier_heats = List.filled(race.heat - 2, Score { time: 2000, misses: 1 })
    rest = total_of(entrant.racer) - entrant.total()
    entrant.earlier_heats.push(Score { time: rest, misses: 0 })
  }
}

// This isn't a rule. The rivals are good enough to beat a careful skier on many other heaps.
test "on heaps 1 and 2, a player who makes every gate wins, and one who goes straight comes last" {
  heap = u32(each(1, 2))
  (careful, idle) = (skied(:through_gates(1), heap), skied(:no_steering, heap))
  expect careful.player().scores().all(score => score.misses == 0)
  expect careful.place(careful.player()) == 1
  expect idle.place(idle.player()) == 4
}

test "a race buries gates and spills sugar off the table, and every gate is judged in every heat" {
  race = skied(:through_gates(3))
  slope = race.hill.slope
  expect race.hill.gates.any(gate => gate.is_buried) and slope.off_table > 0
  expect slope.piles.sum() + slope.off_table == Race.new(3).hill.slope.piles.sum()
  expect race.entrants.all(entrant => entrant.scores().size == 3)
  expect race.entrants.all(entrant => entrant.run.verdicts.size == race.hill.gates.size)
}

test "the next heat starts on the disturbed slope" {
  var race = Race.new(1)
  race.play_heat(:through_gates(3))
  left_behind = race.hill.slope.piles
  race.start_next_heat()
  for _ in 0..countdown_ticks { race.tick() }
  expect race.heat == 2 and race.hill.slope.piles == left_behind
  expect left_behind != race.hill.slope.spilled
}

test "the leader starts last, whoever was best in the last heat" {
  order = each([Racer.you, :mote, :pip, :clove], [Racer.clove, :pip, :mote, :you])
  var race = Race.new(1)
  race.play_heat(:no_steering)
  race.start_next_heat()
  race.play_heat(:no_steering)
  rig_totals(
    edit race,
    racer => 20_000 - (order.find(racer) else panic("everyone is in the order")),
  )

  race.start_next_heat()
  expect race.entrants.map(entrant => entrant.racer) == order
  expect race.entrants.map(entrant => race.place(entrant)) == [4, 3, 2, 1]
}

test "skiers start 0.7 seconds apart in the order that's shown, each with their own clock" {
  var race = Race.new(1)
  for heat in 1..=2 {
    if heat > 1 { race.start_next_heat() }
    for _ in 0..100 { race.tick() }
    expect race.entrants.map(entrant => entrant.run.time) == [300, 230, 160, 90]
    race.play_heat(:no_steering)
  }
}

test "slides run faster once everyone is down, and the heat waits for them" {
  var race = Race.new(each(u32(1), 2, 3))
  while not race.is_everyone_down() { race.tick() }
  var settled = copy race.hill, steps = 0
  while not settled.is_still() {
    settled.slide()
    steps += 1
  }

  expect steps > 4
  for _ in 0..steps.ceil_div(4) {
    expect not race.is_heat_over()
    race.tick()
  }

  expect race.is_heat_over() and race.hill.slope.piles == settled.slope.piles
}

test "penalties count toward a place, and a tie shares it" {
  var race = Race.new(1)
  for i, (time, misses) in [(2000, 1), (2199, 0), (2200, 0), (1900, 2)] {
    race.entrants[i].earlier_heats = [Score { time, misses }]
  }

  expect race.entrants.map(entrant => entrant.total()) == [2200, 2199, 2200, 2300]
  expect race.entrants.map(entrant => race.place(entrant)) == [2, 1, 2, 4]
}

test "the same heap and keys give the same race" {
  var first = Race.new(7), second = Race.new(7)
  first.play_heat(:through_gates(3))
  second.play_heat(:through_gates(3))
  expect first.hill.slope.piles == second.hill.slope.piles
  expect first.player().scores() == second.player().scores()
}

test "a heat ends whatever the player presses" (heap: u32, keys: Keys) {
  set_time_limit(120s)
  var race = Race.new(heap)
  while not race.is_heat_over() {
    Line.repeating(keys).steer(edit race)
    race.tick()
    expect race.ticks < 2400
  }

  expect race.player().run.verdicts.size == race.hill.gates.size
}

test "heap 3 with no steering always gives the same times, gates and spill" {
  race = skied(:no_steering)
  totals = race.entrants.map(entrant => (entrant.total(), entrant.racer)).sorted_by(pair => pair.0)
  expect totals == [(6197, :clove), (7285, :mote), (7716, :pip), (9818, :you)]
  expect race.hill.gates.count(gate => gate.is_buried) == 5 and race.hill.slope.off_table == 84
}

test "heap 3 with no steering has its own times, gates and spill in the other classes" {
  (class, expected, buried, fallen) = each(
    (Class.teaspoon, "Pip 7751, Clove 8456, Mote 9142, You 10389", 3, 92),
    (Class.ladle, "Clove 6247, Pip 6442, Mote 6545, You 10003", 4, 1234),
  )
  race = skied(:no_steering, class: class)
  order = race.entrants.sorted_by(entrant => entrant.total())
  expect order.map(entrant => "{entrant.racer.title} {entrant.total()}").join(", ") == expected
  expect race.hill.slope.off_table == fallen
  expect race.hill.gates.count(gate => gate.is_buried) == buried
}

test "every class has the same heap and gates" (heap: u32, class: Class) {
  (hill, usual) = (Race.new(heap, class).hill, Race.new(heap).hill)
  expect hill.slope.piles == usual.slope.piles and hill.gates == usual.gates
}

test "piles that no ski or slide reaches keep their grains all through a race" {
  var race = Race.new(3)
  cells = [Cell { column: 3, row: 0 }, Cell { column: 3, row: 1 }]
  expect cells.map(cell => race.hill.slope.height(cell)) == [734, 728]
  for heat in 1..=3 {
    if heat > 1 { race.start_next_heat() }
    race.play_heat(:no_steering)
    expect cells.map(cell => race.hill.slope.height(cell)) == [734, 728]
  }
}

// Makes on `slope` the turn that took a skier from `before` to the heading of `after`.
fn replay_turn(edit slope: Slope, before: Run, after: Run) {
  var skier = copy before.skier
  if skier.heading == after.skier.heading { return }
  steer = Steer.all.first_where(key => skier.heading.after(key) == after.skier.heading)
  skier.turn(steer else panic("no key makes that turn"), edit slope)
}

// A second slope gets the skiers' turns and the steps of the slides, and nothing else.
test "in every tick, only the turns and the slides move grains" (heap: u32, keys: Keys) {
  set_time_limit(120s)
  var race = Race.new(heap), bare = copy race.hill.slope
  while not race.is_heat_over() {
    player = race.player().run
    Line.repeating(keys).steer(edit race)
    replay_turn(edit bare, player, race.player().run)

    (runs, is_even) = (race.entrants.map(entrant => entrant.run), race.ticks % 2 == 0)
    race.tick()
    for i, entrant in race.entrants { replay_turn(edit bare, runs[i], entrant.run) }
    steps = if race.is_everyone_down() { 4 } else if is_even { 1 } else { 0 }
    for _ in 0..steps { _ = bare.slide() }
    expect race.hill.slope.piles == bare.piles
  }
}

test "a split is taken at every gate and finish, with the penalties so far" (
  heap: u32,
  class: Class,
  keys: Keys,
) {
  set_time_limit(120s)
  var race = Race.new(heap, class), expected = List<Hundredths>(), carried = 0
  for heat in 1..=2 {
    if heat > 1 { race.start_next_heat() }
    var lines = race.hill.gates.map(gate => Int(gate.row)) + [finish_row]
    while not race.is_heat_over() {
      Line.repeating(keys).steer(edit race)
      race.tick()
      run = race.player().run
      if lines.first() is some(row) and run.skier.cell().row >= row {
        _ = lines.remove(0)
        expected.push(carried + run.time + 200 * run.verdicts.count(verdict => verdict is :missed))
      }

      expect race.player().splits == expected
    }

    carried = race.player().total()
    expect expected.last() == carried
  }
}
