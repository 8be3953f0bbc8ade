// Fits how quickly the well refills, from how far the water rose during recent rests.
//
// The model is that the water closes half of its distance from the water table in each half-life.
// The water table is fitted too, or a dry season would look like a well that refills ever more
// slowly.
//
// Rests of one length can't tell a quick well from a slow one with a higher water table. Taking it
// for slow would keep the rests long, and nothing would ever show the mistake. So the fit holds the
// water table near the highest water that it has seen lately. If that makes the well seem too
// quick, the shorter rests that follow show it.
import bytes { Bytes }
import ./pump { Depth }

// About a busy day's worth, so that they usually include a night's long rest.
const kept_sightings = 20

// The half-lives that are tried run from a minute to 17 hours, in steps of 4%. An octave is a
// factor of two.
const shortest_half_life = 60
const octaves = 10
const longest_half_life = shortest_half_life << octaves
const steps_per_octave = 16

// A recovery that lasted under a quarter of a half-life is too short to bear that half-life out.
const telling_recoveries_per_half_life = 4

// How firmly a fit holds to its guess. They matter most when the recoveries can't decide, as when
// every rest was long enough to refill the well. The unit is a squared metre of misfit.
const cost_per_squared_metre_from_survey = 0.1
const cost_per_squared_metre_from_highest = 0.05
const cost_per_squared_octave = 0.1

pub type HalfLife = Int where shortest_half_life <= it <= longest_half_life
pub data Fit { half_life: HalfLife, water_table: Depth }

type RecoverySeconds = Size where it >= 1
pub data Recovery { from: Depth, to: Depth, seconds: RecoverySeconds }

// A timed rest shows how the water rose. Any other rest, or a survey, only shows where it stood.
type Sighting = recovery(Recovery) | standing(Depth)

// What becomes of the fit after a rest that couldn't be timed.
pub type Verdict = unchanged | refitted(Fit) | dropped

// Where a fit starts from.
data Guess { half_life: HalfLife, water_table: F64, cost_per_squared_metre: F64 }

// What's assumed until there has been a rest to learn from.
const assumed_half_life: HalfLife = 30 * 60

pub type Refill {
  pub readonly fit: Fit? = none,

  // The newest is first.
  recent: [Sighting?; kept_sightings] = [none; kept_sightings],
}

pub Refill is Bytes

pub fn Refill.new() -> Refill { Refill {} }

pub fn Refill.half_life(self) -> HalfLife { @fit?.half_life else assumed_half_life }

// The first fit takes `surveyed_depth` as its guess at the water table.
pub fn Refill.learn(edit self, recovery: Recovery, surveyed_depth: Depth) -> Fit {
  if @fit is none {
    @remember(:standing(surveyed_depth))
    @remember(:recovery(recovery))
    @fit_near(surveyed_depth, cost_per_squared_metre_from_survey)
  } else {
    @remember(:recovery(recovery))
    @fit_near(@highest_water(), cost_per_squared_metre_from_highest)
  }
}

// Takes the depth after a rest that couldn't be timed. Resets may fall in every rest, so a fit
// can't wait for a timed one to be put right. It's made again as the old recoveries go, and dropped
// once none is long enough to bear it out.
pub fn Refill.note_untimed_rest(edit self, depth: Depth) -> Verdict {
  @remember(:standing(depth))
  has_room = @recent[kept_sightings - 1] is none
  if @fit is none or has_room { return :unchanged }

  long_enough = @half_life() / telling_recoveries_per_half_life
  if @recoveries().any(recovery => recovery.seconds >= long_enough) {
    :refitted(@fit_near(@highest_water(), cost_per_squared_metre_from_highest))
  } else {
    @fit = none
    :dropped
  }
}

fn Refill.remember(edit self, sighting: Sighting) {
  for at in reverse 1..kept_sightings { @recent[at] = @recent[at - 1] }
  @recent[0] = sighting
}

fn Refill.recoveries(self) -> List<Recovery> {
  @recent.filter_map(slot => if slot is some(:recovery(recovery)) { recovery } else { none })
}

fn Refill.highest_water(self) -> Depth {
  @recent.filter_map(slot => slot?.depth()).min() else panic("there's a sighting")
}

fn Sighting.depth(self) -> Depth {
  match self {
    :recovery(recovery) => recovery.to
    :standing(depth) => depth
  }
}

// Keeps the fit that best explains the recoveries, with `depth` as the guess at the water table.
fn Refill.fit_near(edit self, depth: Depth, cost_per_squared_metre: F64) -> Fit {
  recoveries = @recoveries()
  guess = Guess { half_life: @half_life(), water_table: metres(depth), cost_per_squared_metre }
  var best = Fit { half_life: guess.half_life, water_table: depth }, least_cost = F64.infinity()
  for step in 0..=octaves * steps_per_octave {
    half_life = F64(shortest_half_life) * F64(2).pow(F64(step) / F64(steps_per_octave))
    water_table = best_water_table(recoveries, half_life, guess)
    cost =
      misfit(recoveries, half_life, water_table) + cost_of_change(guess, half_life, water_table)
    if cost < least_cost {
      least_cost = cost
      best = Fit {
        half_life: half_life.round().to_int_clamped(shortest_half_life, longest_half_life),
        water_table: pump.nearest_depth(water_table),
      }
    }
  }

  @fit = best
  best
}

// For a given half-life the model is linear in the water table, so least squares gives it directly.
fn best_water_table(recoveries: [Recovery], half_life: F64, guess: Guess) -> F64 {
  var weight = guess.cost_per_squared_metre, sum = weight * guess.water_table
  for recovery in recoveries {
    left = recovery.share_left(half_life)
    sum += (1.0 - left) * (metres(recovery.to) - left * metres(recovery.from))
    weight += (1.0 - left).powi(2)
  }

  sum / weight
}

fn misfit(recoveries: [Recovery], half_life: F64, water_table: F64) -> F64 {
  var sum = 0.0
  for recovery in recoveries {
    drawdown = (metres(recovery.from) - water_table) * recovery.share_left(half_life)
    sum += (water_table + drawdown - metres(recovery.to)).powi(2)
  }

  sum
}

fn cost_of_change(guess: Guess, half_life: F64, water_table: F64) -> F64 {
  guess.cost_per_squared_metre * (water_table - guess.water_table).powi(2)
    + cost_per_squared_octave * (half_life / F64(guess.half_life)).log2().powi(2)
}

// The share of the drawdown that's left after this rest.
fn Recovery.share_left(self, half_life: F64) -> F64 { F64(0.5).pow(F64(@seconds) / half_life) }

fn metres(depth: Depth) -> F64 { F64(depth) / 100.0 }

// How a sighting is laid out in the record, where no seconds means that it wasn't timed.
data SavedSighting { from: Depth, to: Depth, seconds: Size }

Sighting is StandIn {
  fn stand_in(self) -> SavedSighting {
    match self {
      :recovery(Recovery { from, to, seconds }) => SavedSighting { from, to, seconds }
      :standing(depth) => SavedSighting { from: depth, to: depth, seconds: 0 }
    }
  }

  fn from_stand_in(take saved: SavedSighting) -> Sighting? {
    seconds = RecoverySeconds.of(saved.seconds) else return :standing(saved.to)
    :recovery(Recovery { from: saved.from, to: saved.to, seconds })
  }
}
