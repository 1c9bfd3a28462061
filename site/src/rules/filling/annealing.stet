// Looks for sensors that leave few gaps, by simulated annealing. It changes sensors at random, and
// at first keeps many changes that open gaps, which is how it gets out of a dead end.
import random
import ../holders
import ../layout { Kind, Sensor }
import ./puzzle { Link, Puzzle }

// Effort is counted and not timed, so that a slow machine gives a plan the same sensors. A unit is
// one sensor, link or gap that's looked at. The values below trade waiting for gaps, and changing
// any of them can change the sensors that a plan gets.

// Each round starts afresh. On a large region, four do a little better than one that's as long.
const rounds = 4

// This is for one round, and keeps the slowest fill to about a second. On the common regions, half
// as much leaves more gaps, and twice as much closes no more.
const most_effort = 6_000_000

// A region with few choices is settled sooner. Without this limit on a round, it would take two or
// three times as long, and end with as many gaps.
const effort_for_choice = 50_000

// A rough price for the work that every step does, such as drawing its random numbers, so that a
// step which looks at little still counts.
const effort_of_step = 30

// The sensors that are added for now. `kinds` is by holder, and has the plan's own sensors too.
type Trial {
  added: List<Sensor> = [],
  kinds: List<Kind?>,
  channels_over_gap: List<Int>,
  open_gaps: Int,
  effort: Int = 0,
}

// One gap weighs as much as all the sensors that a cap can take.
fn Trial.cost(self) -> F64 { F64(@open_gaps) + F64(@added.size) / F64(holders.count) }

// The instrument can spare the sensors that this gives, and none is too close to another.
pub fn propose(puzzle: Puzzle) -> List<Sensor> {
  choices = choices_in(puzzle)
  if choices.is_empty() { return [] }
  widest = puzzle.links.flat_map(links => links.map(link => link.gaps.size)).max()
    else panic("a choice has a link")
  allowance = min(most_effort, effort_for_choice * choices.size)
  is_too_close = holders.all.map(one => holders.all.map(other => puzzle.are_too_close(one, other)))
  spares = Kind.all.map(kind => puzzle.plan.spare(kind))
  untouched = Trial {
    kinds: holders.all.map(holder => puzzle.plan.layout.kind_at(holder)),
    channels_over_gap: List.filled(puzzle.gap_count, 0),
    open_gaps: puzzle.gap_count,
  }

  var rng = random.new(0), best = List<Sensor>(), least_cost = untouched.cost()
  for _ in 0..rounds {
    var trial = copy untouched
    while trial.effort < allowance {
      // A round begins by putting up with the loss of about a quarter of a channel, and ends at
      // none.
      heat = F64(widest) / 4.0 * (1.0 - F64(trial.effort) / F64(allowance))
      tolerated = trial.cost() - heat * (1.0 - rng.float()).ln()
      sensor = choices[rng.below(choices.size)]
      changes =
        trial.changes_for(sensor, is_too_close[sensor.holder], spares[Int(sensor.kind)], edit rng)
      trial.effort += effort_of_step + trial.added.size
      for changed in changes { trial.toggle(changed, puzzle.links[changed.holder]) }
      if trial.cost() > tolerated {
        for changed in reverse changes { trial.toggle(changed, puzzle.links[changed.holder]) }
      } else if trial.cost() < least_cost {
        (best, least_cost) = (copy trial.added, trial.cost())
      }
    }
  }

  best
}

// The sensors that the plan has room for, each by itself.
fn choices_in(puzzle: Puzzle) -> List<Sensor> {
  Kind.all.flat_map(kind => {
    puzzle.room_for(kind, puzzle.plan.layout, holders.all).map(holder => Sensor { kind, holder })
  })
}

// A sensor that's in goes out. One that isn't goes in, after those that are in its way have gone.
fn Trial.changes_for(
  self,
  sensor: Sensor,
  is_too_close: [Bool],
  spare: Int,
  edit rng: random.Rng,
) -> List<Sensor> {
  if @kinds[sensor.holder] == sensor.kind { return [sensor] }

  // A holder is too close to itself, so this has any sensor that's in the same one.
  var changes = @added.filter(other => other.kind != sensor.kind and is_too_close[other.holder])
  alike = @added.filter(other => other.kind == sensor.kind)
  if alike.size >= spare { changes.push(alike[rng.below(alike.size)]) }
  changes.push(sensor)
  changes
}

// Puts a sensor into its holder if that's free, and otherwise takes it out.
fn Trial.toggle(edit self, sensor: Sensor, links: [Link]) {
  is_adding = @kinds[sensor.holder] is none
  @kinds[sensor.holder] = if is_adding { sensor.kind } else { none }
  if is_adding { @added.push(sensor) } else { @added.retain(other => other != sensor) }
  @effort += links.size
  for link in links {
    if @kinds[link.other] != sensor.kind.other() { continue }
    @effort += link.gaps.size
    for gap in link.gaps {
      if @channels_over_gap[gap] == 0 { @open_gaps -= 1 }
      @channels_over_gap[gap] += if is_adding { 1 } else { -1 }
      if @channels_over_gap[gap] == 0 { @open_gaps += 1 }
    }
  }
}
