// Steers a computer skier. It has the same three keys as the player.
import random { Rng }
import ./gates { Gate }
import ./skier { Heading, Skier, Steer, cell_units }
import ./slope { width }

const slope_units = width * cell_units

pub data Style {
  // It presses a key at most once in this many ticks.
  reaction: Int,
  // How far from the middle of a gate it may aim by mistake, in thousandths of a cell.
  wobble: Size,
} where reaction > 0 and wobble <= slope_units

// An aim that's badly off may be beyond a wall.
type Aim = Int where -2 * slope_units <= it <= 3 * slope_units

// `aims` has the x that it means to cross at, for each gate.
pub type Pilot { style: Style, aims: List<Aim> }

pub spec fn Pilot.has_planned(self, gates: [Gate]) -> Bool { @aims.size == gates.size }

// Plans a line that leans toward the inside of each turn.
pub fn Pilot.new(style: Style, gates: [Gate], edit rng: Rng) -> Pilot {
  claim result.has_planned(gates)

  var aims = List<Aim>()
  for i, gate in gates {
    middle = (gate.left + gate.right + 1) * cell_units / 2
    lean = if gates.get(i + 1) is some(next) { (next.left - gate.left).sign() } else { 0 }
    aims.push(middle + lean * cell_units + rng.between(-style.wobble, style.wobble))
  }

  Pilot { style, aims }
}

// The coach's aim is never off, so any generator plans the same line. It mustn't be the race's,
// since drawing from that would change the rivals' later heats, which no key can do.
pub fn Pilot.coach(gates: [Gate]) -> Pilot {
  var rng = random.new(0)
  Pilot(Style { reaction: 2, wobble: 0 }, gates, edit rng)
}

// The heading that comes closest to its aim at the next gate that's still standing.
fn Pilot.best_heading(self, skier: Skier, gates: [Gate]) -> Heading {
  proved require @has_planned(gates)

  next = gates.find_where(gate => gate.row > skier.cell().row and not gate.is_buried)
    else return :straight

  // Looking a little past the gate stops it from swerving at the last moment.
  ahead = gates[next].row * cell_units - skier.y + cell_units / 2
  error = Heading.all.map(heading => {
    (across, down) = skier.stride(heading)
    (skier.x + ahead * across / down - @aims[next]).abs()
  })

  Heading.all[error.find_min_by(distance => distance) else panic("there are five headings")]
}

pub fn Pilot.choose(self, skier: Skier, gates: [Gate], tick: Size) -> Steer? {
  proved require @has_planned(gates)

  if tick % @style.reaction != 0 { return none }
  wanted = @best_heading(skier, gates)
  if wanted == skier.heading { return none }
  if wanted is :straight { return :straighten }
  if wanted.across < skier.heading.across { :left } else { :right }
}
