import ./hill { Hill }
import ./run { Run }

const steady = Style { reaction: 2, wobble: 0 }

test "it turns toward the next gate, and ignores one that's buried" {
  var rng = random.new(1)
  to_left = Gate { row: 10, left: 2, right: 6 }
  to_right = Gate { row: 20, left: 22, right: 26 }
  pilot = Pilot(steady, [to_left, to_right], edit rng)
  expect pilot.choose(Skier.new(14), [to_left, to_right], 0) == :left
  expect pilot.choose(Skier.new(14), [to_left, to_right], 1) is none
  expect pilot.choose(Skier.new(14), [Gate { ..to_left, is_buried: true }, to_right], 0) == :right
}

test "a steady skier can make every gate of a course" {
  var rng = random.new(each(0..10))
  var hill = Hill.spill(edit rng), run = Run.new(14, 0), tick = 0
  pilot = Pilot(steady, hill.gates, edit rng)
  while not run.is_finished() {
    if pilot.choose(run.skier, hill.gates, tick) is some(steer) { run.steer(steer, edit hill) }
    run.tick(edit hill)
    if tick % 2 == 0 { hill.slide() }
    tick += 1
  }

  expect run.verdicts.size == hill.gates.size and run.score().misses == 0
}
