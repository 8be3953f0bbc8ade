// Fits how quickly the well refills, from how far the water rose during recent rests.
//
// The model is that the water closes half of its distance from the water table in each half-life.
// The water table is fitted too, or a dry season would look like a well that refills ever more
// slowly.
//
// Rests of one length can't tell a quick well from a slow one with a higher water table. Taking it
// for slow would keep the rests long, and nothing would ever show the mistake. So the fit holds the
// water table near the highest water that it has seen lately. If that makes the well seem too
// quick, the shorter rests that follow show it.
import bytes { Bytes }
import ./pump { Depth }

// About a busy day's worth, so that they usually include a night's long rest.
const kept_recoveries = 20

// The half-lives that are tried run from a minute to 17 hours, in steps of 4%.
const steps_per_doubling = 16
const doublings = 10

// How firmly a fit holds to its guess. They matter most when the recoveries can't decide, as when
// every rest was long enough to refill the well. The unit is a squared metre of misfit.
const cost_per_squared_metre_from_survey = 0.1
const cost_per_squared_metre_from_highest = 0.05
const cost_per_squared_doubling = 0.1

pub type HalfLife = Int where 60 <= it <= 60 << doublings
pub data Recovery { from: Depth, to: Depth, seconds: Size }
pub data Fit { half_life: HalfLife, water_table: Depth }

// Where a fit starts from.
data Guess { half_life: HalfLife, water_table: F64, cost_per_squared_metre: F64 }

// What's assumed until there has been a rest to learn from.
const assumed_half_life: HalfLife = 30 * 60

pub type Refill {
  pub readonly fit: Fit? = none,

  // The newest is first. One of no seconds only shows where the water stood.
  recent: [Recovery?; kept_recoveries] = [none; kept_recoveries],
}

pub Refill is Bytes

pub fn Refill.new() -> Refill { Refill {} }

pub fn Refill.half_life(self) -> HalfLife { @fit?.half_life else assumed_half_life }

// The first fit takes `surveyed_depth` as its guess at the water table.
pub fn Refill.learn(edit self, recovery: Recovery, surveyed_depth: Depth) -> Fit {
  if @fit is none { @remember(standing_at(surveyed_depth)) }
  @remember(recovery)
  if @fit is none { @refit(surveyed_depth, cost_per_squared_metre_from_survey) } else { @update() }
}

// Takes the depth after a rest that couldn't be timed, and returns the new fit if there is one.
// Resets may fall in every rest, so a fit can't wait for a timed one to be put right. It's made
// again as the old recoveries go, and dropped once none is long enough to bear it out.
pub fn Refill.note_untimed_rest(edit self, depth: Depth) -> Fit? {
  @remember(standing_at(depth))
  if @fit is none or @recent[kept_recoveries - 1] is none { return none }
  if @recent.any(slot => slot is some(recovery) and recovery.seconds >= @half_life() / 4) {
    return @update()
  }

  @fit = none
  none
}

fn Refill.update(edit self) -> Fit {
  highest = @recent.filter_map(slot => slot?.to).min() else panic("there's a recovery")
  @refit(highest, cost_per_squared_metre_from_highest)
}

// Finds the fit that best explains the recoveries, with `depth` as the guess at the water table.
fn Refill.refit(edit self, depth: Depth, cost_per_squared_metre: F64) -> Fit {
  guess = Guess { half_life: @half_life(), water_table: metres(depth), cost_per_squared_metre }
  var best = Fit { half_life: guess.half_life, water_table: depth }, least_cost = F64.infinity()
  for step in 0..=doublings * steps_per_doubling {
    half_life = 60.0 * F64(2).pow(F64(step) / F64(steps_per_doubling))
    water_table = @best_water_table(half_life, guess)
    cost = @misfit(half_life, water_table) + cost_of_change(guess, half_life, water_table)
    if cost < least_cost {
      least_cost = cost
      best = Fit {
        half_life: half_life.round().to_int_clamped(60, 60 << doublings),
        water_table: (100.0 * water_table).round().to_int_clamped(0, 10_200),
      }
    }
  }

  @fit = best
  best
}

fn standing_at(depth: Depth) -> Recovery { Recovery { from: depth, to: depth, seconds: 0 } }

fn Refill.remember(edit self, recovery: Recovery) {
  for at in reverse 1..kept_recoveries { @recent[at] = @recent[at - 1] }
  @recent[0] = recovery
}

// For a given half-life the model is linear in the water table, so least squares gives it directly.
fn Refill.best_water_table(self, half_life: F64, guess: Guess) -> F64 {
  var weight = guess.cost_per_squared_metre, sum = weight * guess.water_table
  for slot in @recent {
    recovery = slot else break
    left = recovery.share_left(half_life)
    sum += (1.0 - left) * (metres(recovery.to) - left * metres(recovery.from))
    weight += (1.0 - left).powi(2)
  }

  sum / weight
}

fn Refill.misfit(self, half_life: F64, water_table: F64) -> F64 {
  var sum = 0.0
  for slot in @recent {
    recovery = slot else break
    drawdown = (metres(recovery.from) - water_table) * recovery.share_left(half_life)
    sum += (water_table + drawdown - metres(recovery.to)).powi(2)
  }

  sum
}

fn cost_of_change(guess: Guess, half_life: F64, water_table: F64) -> F64 {
  guess.cost_per_squared_metre * (water_table - guess.water_table).powi(2)
    + cost_per_squared_doubling * (half_life / F64(guess.half_life)).log2().powi(2)
}

// The share of the drawdown that's left after this rest.
fn Recovery.share_left(self, half_life: F64) -> F64 { F64(0.5).pow(F64(@seconds) / half_life) }

fn metres(depth: Depth) -> F64 { F64(depth) / 100.0 }
