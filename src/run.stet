// One skier's trip from the start to the finish: its clock, and how each gate was judged.
import ./gates { Gate, Verdict, finish_row }
import ./hill { Hill }
import ./skier { Skier, Steer, cell_units, has_sprayed }
import ./slope { Column, length }

// Race times are in hundredths of a second, and are counted in ticks and not by the wall clock.
pub type Hundredths = Size

// One time less another.
pub type Gap = Int where -(1 << 56) <= it <= 1 << 56

pub const tick_time = 5
pub const miss_penalty = 200

// A skier gets further down in every tick, and reaches at most one gate in it.
const max_ticks = length * cell_units

pub data Score { time: Hundredths, misses: Size }
  where time <= tick_time * max_ticks and misses <= max_ticks

pub fn Score.with_penalties(self) -> Hundredths { @time + miss_penalty * @misses }

pub type Run {
  pub readonly skier: Skier,
  pub readonly ticks_to_start: Size,
  pub readonly time: Hundredths = 0,
  // One for each gate that the skier has reached, from the top.
  pub readonly verdicts: List<Verdict> = [],
}
  claim @time <= tick_time * @skier.y and @verdicts.size <= @skier.y
  claim every method except [tick] { @time == old @time and @verdicts == old @verdicts }

// The run has one verdict for each gate that the skier has reached, and no others.
pub spec fn Run.has_judged(self, gates: [Gate]) -> Bool {
  @verdicts.size <= gates.size
    and every i, gate in gates { (i < @verdicts.size) == (gate.row * cell_units <= @skier.y) }
}

pub fn Run.new(column: Column, ticks_to_start: Size) -> Run {
  Run { skier: Skier.new(column), ticks_to_start }
}

pub fn Run.seconds_to_start(self) -> Int { (@ticks_to_start * tick_time).ceil_div(100) }

pub fn Run.is_finished(self) -> Bool { @skier.cell().row >= finish_row }

pub fn Run.is_under_way(self) -> Bool { @ticks_to_start == 0 and not @is_finished() }

// No more ticks than this are left until the skier is down.
pub spec fn Run.way_to_go(self) -> Int {
  if @is_finished() { 0 } else { @ticks_to_start + finish_row * cell_units - @skier.y }
}

pub fn Run.score(self) -> Score {
  Score { time: @time, misses: @verdicts.count(verdict => verdict is :missed) }
}

pub fn Run.steer(edit self, steer: Steer, edit hill: Hill) {
  claim @score() == (old self).score() and @way_to_go() == (old self).way_to_go()
  claim if (old self).is_finished() { identical(self, old self) and identical(hill, old hill) }
  claim if (old self).has_judged((old hill).gates) { @has_judged(hill.gates) }
  claim if @skier.heading == old @skier.heading { identical(hill, old hill) }
  claim has_sprayed(old @skier, @skier.heading, (old hill).slope, hill.slope)

  if @is_under_way() { hill.turn(edit @skier, steer) }
}

// Whether a skier who goes evenly from one y to another in a tick has finished that far into it.
spec fn is_over_line(from: Int, to: Int, hundredths: Int) -> Bool {
  from * tick_time + (to - from) * hundredths >= finish_row * cell_units * tick_time
}

pub fn Run.tick(edit self, edit hill: Hill) {
  // Gliding moves no grain and no gate.
  claim identical(hill.slope, (old hill).slope) and hill.gates == (old hill).gates
  claim @skier.heading == old @skier.heading

  // The clock runs only between the start and the finish, and the skier keeps going down.
  claim if (old self).is_under_way() {
    @skier.y > old @skier.y and old @time < @time <= old @time + tick_time
  } else {
    @skier == old @skier and @score() == (old self).score()
  }

  claim if (old self).is_finished() {
    identical(self, old self) and identical(hill, old hill)
  } else {
    @way_to_go() < (old self).way_to_go()
  }

  // A tick counts in full, but for the last, which counts up to the first hundredth of a second at
  // which the skier is over the line.
  claim if (old self).is_under_way() and not @is_finished() { @time == old @time + tick_time }
  claim if (old self).is_under_way() and @is_finished() {
    is_over_line(old @skier.y, @skier.y, @time - old @time)
      and not is_over_line(old @skier.y, @skier.y, @time - old @time - 1)
  }

  // **A penalty is only for a gate that was missed,** and each gate is judged once.
  claim if (old self).is_under_way()
      and hill.gates.get(old @verdicts.size) is some(gate)
      and @skier.cell().row >= gate.row {
    @verdicts == old @verdicts + [gate.judge(@skier.cell().column)]
  } else {
    @verdicts == old @verdicts
  }

  // No gate is skipped, or judged from further down the slope.
  claim if (old self).has_judged(hill.gates) {
    @has_judged(hill.gates)
      and every i in old @verdicts.size..@verdicts.size { hill.gates[i].row == @skier.cell().row }
  }

  if @is_finished() { return }
  if @ticks_to_start > 0 {
    @ticks_to_start -= 1
    return
  }

  from = @skier.y
  hill.glide(edit @skier)

  // Of the last tick, only the part before the line counts.
  distance = @skier.y - from
  timed = min(distance, finish_row * cell_units - from)
  @time += (tick_time * timed).ceil_div(distance)

  if hill.gates.get(@verdicts.size) is some(next) and @skier.cell().row >= next.row {
    @verdicts.push(next.judge(@skier.cell().column))
  }
}
