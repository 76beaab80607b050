// A race: four skiers share one hill for three heats, and the lowest combined time wins.
import random { Rng }
import ./gates { finish_row }
import ./hill { Hill }
import ./pilot { Pilot, Style }
import ./run { Hundredths, Run, Score }
import ./skier { Steer }
import ./slope { Column }

pub const heat_count = 3

const countdown_ticks = 40
const ticks_between_starts = 14
const ticks_per_slide = 2

// Once everyone is down, the slides that are left play out faster, so that nobody waits long.
const hurried_slides_per_tick = 4

// They start the first heat in this order.
pub table Racer | title: Str | start: Column {
  pip           | "Pip"      | 11
  you           | "You"      | 13
  clove         | "Clove"    | 15
  mote          | "Mote"     | 17
}

// How good the rivals are, from the weakest field to the strongest.
pub table Class | title: Str {
  teaspoon      | "Teaspoon"
  tablespoon    | "Tablespoon"
  ladle         | "Ladle"
}

table style_of(racer: Racer, class: Class) -> Style? {
  :you   | _           => none
  :pip   | :teaspoon   => Style { reaction: 5, wobble: 2200 }
  :clove | :teaspoon   => Style { reaction: 6, wobble: 2000 }
  :mote  | :teaspoon   => Style { reaction: 7, wobble: 1800 }
  :pip   | :tablespoon => Style { reaction: 5, wobble: 1500 }
  :clove | :tablespoon => Style { reaction: 3, wobble: 1100 }
  :mote  | :tablespoon => Style { reaction: 6, wobble: 1900 }
  :pip   | :ladle      => Style { reaction: 2, wobble: 700 }
  :clove | :ladle      => Style { reaction: 2, wobble: 400 }
  :mote  | :ladle      => Style { reaction: 1, wobble: 1300 }
}

// All that a race depends on, apart from the player's steering.
pub data Contest { heap: u32, class: Class }

// A run that waits for its turn, in that position of the starting order.
fn Racer.run_from(self, position: Size) -> Run {
  require position < Racer.all.size

  Run.new(@start, countdown_ticks + position * ticks_between_starts)
}

fn Racer.pilot(self, class: Class, hill: Hill, edit rng: Rng) -> Pilot? {
  style_of(self, class).map(style => Pilot(style, hill.gates, edit rng))
}

pub type Entrant {
  pub readonly racer: Racer,
  pub readonly earlier_heats: List<Score>,
  pub readonly run: Run,
  // The combined time at each gate and each finish so far, in all the heats.
  pub readonly splits: List<Hundredths> = [],
  pilot: Pilot?,
}
  claim @earlier_heats.size < heat_count

// A score for each heat so far, including the one that's being run.
pub fn Entrant.scores(self) -> List<Score> { @earlier_heats + [@run.score()] }

pub fn Entrant.total(self) -> Hundredths {
  claim result == combined_time(self)

  @scores().sum(score => score.with_penalties())
}

// Every heat's time, plus two seconds for each missed gate.
spec fn combined_time(entrant: Entrant) -> Int {
  entrant.earlier_heats.sum(score => score.time + 200 * score.misses)
    + entrant.run.time
    + 200 * entrant.run.verdicts.count(verdict => verdict is :missed)
}

spec fn Entrant.has_planned(self, hill: Hill) -> Bool {
  if @pilot is some(pilot) { pilot.has_planned(hill.gates) }
}

// There's one split for each gate and each finish, so those of two races on a heap line up.
spec fn Entrant.has_every_split(self, gates: Int) -> Bool {
  @splits.size
    == @earlier_heats.size * (gates + 1)
      + @run.verdicts.size
      + if @run.is_finished() { 1 } else { 0 }
}

fn Entrant.tick(edit self, edit hill: Hill, tick: Size) {
  proved require @has_planned(hill) and @has_every_split(hill.gates.size)
  claim @has_every_split(hill.gates.size)

  // A split is the combined time when it's taken, with that gate's penalty, and never changes.
  claim @splits.starts_with(old @splits)
  claim every i in old @splits.size..@splits.size { @splits[i] == combined_time(self) }

  claim if (old @run).has_judged((old hill).gates) { @run.has_judged(hill.gates) }
  claim if @run.skier.heading == old @run.skier.heading { identical(hill.slope, (old hill).slope) }
  claim if (old @run).is_finished() {
    identical(@run, old @run) and identical(hill, old hill)
  } else {
    @run.way_to_go() < (old @run).way_to_go()
  }

  if @pilot is some(pilot) and pilot.choose(@run.skier, hill.gates, tick) is some(steer) {
    @run.steer(steer, edit hill)
  }

  (gates_reached, was_finished) = (@run.verdicts.size, @run.is_finished())
  @run.tick(edit hill)
  if @run.verdicts.size > gates_reached { @splits.push(@total()) }
  if @run.is_finished() and not was_finished { @splits.push(@total()) }
}

pub type Heat = Int where 1 <= it <= heat_count

pub type Race {
  pub readonly contest: Contest,
  pub readonly hill: Hill,
  // In the order that they start this heat.
  pub readonly entrants: List<Entrant>,
  pub readonly heat: Heat = 1,
  pub readonly ticks: Size = 0,
  rng: Rng,
}
  claim every method { @contest == old @contest }

  // The hill is never swapped, so the slope's count of its grains covers the whole race.
  claim every method { @hill.slope.spilled == old @hill.slope.spilled }
  claim every method except [steer, tick] { identical(@hill, old @hill) }

  // **Nothing is smoothed over.** Every move is a push or a fall, and a push takes a turn.
  claim every method {
    if has_nobody_turned(old @entrants, @entrants) {
      @hill.slope.pushes() == (old @hill).slope.pushes()
    }
  }

  // Nobody drops out, and everyone is scored for each heat and judged at each gate.
  claim @entrants.size == Racer.all.size
  claim every racer: Racer {
    any entrant in @entrants { entrant.racer == racer }
  }
  claim every entrant in @entrants { entrant.earlier_heats.size == @heat - 1 }
  claim every entrant in @entrants { entrant.run.has_judged(@hill.gates) }
  claim every entrant in @entrants { entrant.has_planned(@hill) }
  claim every entrant in @entrants { entrant.has_every_split(@hill.gates.size) }

pub fn Race.new(heap: u32, class: Class = :tablespoon) -> Race {
  claim result.contest == Contest { heap, class }

  var rng = random.new(heap)
  hill = Hill.spill(edit rng)
  entrants = Racer.all.map(racer => Entrant {
    racer,
    earlier_heats: [],
    run: racer.run_from(Int(racer)),
    pilot: racer.pilot(class, hill, edit rng),
  })

  prove every racer: Racer { entrants[Int(racer)].racer == racer }
  Race { contest: Contest { heap, class }, hill, entrants, rng }
}

pub fn Race.player(self) -> read Entrant {
  @entrants.first_where(entrant => entrant.racer is :you) else panic("the player is in every heat")
}

spec fn has_nobody_turned(before: [Entrant], after: [Entrant]) -> Bool {
  after.size == before.size
    and every i in 0..before.size { after[i].run.skier.heading == before[i].run.skier.heading }
}

pub spec fn Race.way_to_go(self) -> Int {
  claim result >= 0

  @entrants.sum(entrant => entrant.run.way_to_go())
}

pub fn Race.steer(edit self, steer: Steer) {
  // The keys steer nobody but the player, and change no score.
  claim every i, before in old @entrants {
    @entrants[i].racer == before.racer
      and combined_time(@entrants[i]) == combined_time(before)
      and (before.racer is :you or @entrants[i].run == before.run)
  }

  // No key holds anyone back, or keeps a heat going once everyone is down.
  claim @way_to_go() == (old self).way_to_go()
  claim if (old self).way_to_go() == 0 { identical(@hill, old @hill) }
  claim if has_nobody_turned(old @entrants, @entrants) { identical(@hill, old @hill) }

  // The prover can do without these steps, but only by a long search.
  prove if @way_to_go() == 0 { @is_everyone_down() }
  for done, edit entrant in @entrants {
    invariant every i in done..@entrants.size { identical(@entrants[i], (old @entrants)[i]) }

    if entrant.racer is :you { entrant.run.steer(steer, edit @hill) }
  }
}

pub fn Race.tick(edit self) {
  // Nothing that happens in this heat changes the score of an earlier one.
  claim @entrants.size == old @entrants.size
  claim every i, entrant in @entrants { entrant.earlier_heats == (old @entrants)[i].earlier_heats }

  // **Nothing is smoothed over.** Sugar that's at rest stays where it is until somebody turns.
  claim if (old @hill).slope.is_at_rest() and has_nobody_turned(old @entrants, @entrants) {
    identical(@hill.slope, old @hill.slope)
  }

  // **Every heat ends.** First the skiers get down, and then the hill settles.
  claim if (old self).way_to_go() > 0 {
    @way_to_go() < (old self).way_to_go()
  } else {
    @way_to_go() == 0 and (@is_heat_over() or @hill.unrest() < (old @hill).unrest())
  }

  for edit entrant in @entrants {
    invariant if (old self).is_everyone_down() { identical(@hill, old @hill) }

    entrant.tick(edit @hill, @ticks)
  }

  prove every i, before in old @entrants {
    if before.run.is_finished() {
      identical(@entrants[i].run, before.run)
    } else {
      @entrants[i].run.way_to_go() < before.run.way_to_go()
    }
  }

  prove if (old self).way_to_go() > 0 { @way_to_go() < (old self).way_to_go() }
  prove ((old self).way_to_go() == 0) == (old self).is_everyone_down()

  spec before_slides = @hill
  if @is_everyone_down() {
    for steps in 0..hurried_slides_per_tick {
      invariant steps == 0 or @hill.is_still() or @hill.unrest() < before_slides.unrest()

      @hill.slide()
    }
  } else if @ticks % ticks_per_slide == 0 {
    @hill.slide()
  }

  @ticks = Size.of(@ticks + 1) else out_of_ticks()
}

pub fn out_of_ticks() -> never { panic("a heat doesn't last a hundred million years") }

fn Race.is_everyone_down(self) -> Bool { @entrants.all(entrant => entrant.run.is_finished()) }

// A heat lasts until the last slide has stopped, so there's nothing to tidy up after it.
pub fn Race.is_heat_over(self) -> Bool {
  claim if result {
    @hill.slope.is_at_rest() and every entrant in @entrants {
      entrant.run.skier.cell().row >= finish_row and entrant.run.verdicts.size == @hill.gates.size
    }
  }

  @is_everyone_down() and @hill.is_still()
}

pub fn Race.is_over(self) -> Bool {
  // A winner has skied all three heats.
  claim result == (@is_heat_over() and @entrants.all(entrant => entrant.earlier_heats.size == 2))

  @heat == heat_count and @is_heat_over()
}

// The leader starts last, and so has nobody else's slides behind to ride.
pub fn Race.start_next_heat(edit self) {
  require @is_heat_over() and @heat < heat_count

  // **Nothing is smoothed over.**
  claim identical(@hill, old @hill)

  claim @heat == old @heat + 1 and not @is_heat_over()

  // Everyone keeps their time and their penalties.
  claim @entrants.size == old @entrants.size
  claim every before in old @entrants {
    any after in @entrants {
      after.racer == before.racer and combined_time(after) == combined_time(before)
    }
  }

  // The lower a skier's total, the later they start.
  claim every ahead in @entrants {
    every behind in @entrants {
      if combined_time(ahead) < combined_time(behind) {
        ahead.run.ticks_to_start > behind.run.ticks_to_start
      }
    }
  }

  @entrants.sort_by(entrant => -entrant.total())
  spec order = @entrants
  prove every i in 0..order.size {
    every earlier in 0..i { combined_time(order[earlier]) >= combined_time(order[i]) }
  }

  for position in 0..@entrants.size {
    invariant every i in 0..position {
      @entrants[i].run.ticks_to_start == countdown_ticks + i * ticks_between_starts
        and not @entrants[i].run.is_finished()
    }

    invariant every i in 0..order.size {
      @entrants[i].racer == order[i].racer
        and combined_time(@entrants[i]) == combined_time(order[i])
    }

    edit entrant = @entrants[position]
    entrant.earlier_heats.push(entrant.run.score())
    entrant.run = entrant.racer.run_from(position)
    entrant.pilot = entrant.racer.pilot(@contest.class, @hill, edit @rng)
  }

  // This step saves a long search.
  prove not @entrants[0].run.is_finished()
  @heat += 1
  @ticks = 0
}

// Skiers with the same total share a place.
pub fn Race.place(self, entrant: Entrant) -> Size {
  // **The lowest combined time wins.**
  claim result == 1 + @entrants.count(other => combined_time(other) < combined_time(entrant))

  1 + @entrants.count(other => other.total() < entrant.total())
}

// Those in first place. There's more than one only after a dead heat.
pub fn Race.winners(self) -> List<Racer> {
  claim every racer: Racer {
    result.has(racer) == any entrant in @entrants {
      entrant.racer == racer
        and every other in @entrants { combined_time(entrant) <= combined_time(other) }
    }
  }

  @entrants.filter(entrant => @place(entrant) == 1).map(entrant => entrant.racer)
}
