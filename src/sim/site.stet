// The simulated drive, pump, well and tank. The controller sees them only through its ports.
import random
import ../hardware { Drive, Float, Hertz, Reading, Speed, Watts }
import ../settings { Settings }
import ./fault { Fault, Kind, Offset }
import ./referee { Observed, Referee }
import ./schedule { Schedule }
import ./tank { Tank }
import ./well { Well }

// This pump at 50 Hz. Like a real one, it differs a little from its data sheet.
const shutoff_head = 109.0
const head_lost_per_flow_squared = 0.0174  // in metres, for a flow in litres a minute
const shutoff_watts = 800.0
const watts_per_flow = 10.6
const air_watts = 360.0

const outlet_height = 8.0
const pipe_litres_per_metre = 0.5
const leak_litres_per_second = 0.05
const ramp_hertz_per_second = 20
const weak_supply_hertz = 22
const dry_season_metres = 8.0
const drought_water_table = 75.0

// The pump starts to gulp air when the water is this close to its intake.
const vortex_metres = 0.2

// What the site is like, and what will go wrong there.
pub data SitePlan {
  settings: Settings = Settings {},
  water_table: F64 = 40.0,
  half_life: Duration = 45m,
  tank_litres: F64 = 5000.0,
  daily_demand: F64 = 20_000.0,

  // The power that this motor draws, as a multiple of what its data sheet says.
  load: F64 = 1.0,
  seed: Int = 1,
  faults: List<Fault> = [],
  resets: List<Offset> = [],
}

pub type Site {
  pub readonly plan: SitePlan,
  noise: random.Rng,
  referee: Referee,
  schedule: Schedule,
  pub readonly well: Well,
  pub readonly tank: Tank,

  // Seconds since midnight on the first day.
  pub readonly now: Int = 0,
  pub readonly hertz: Hertz = 0,
  pub readonly litres_delivered: F64 = 0.0,
  pub readonly seconds_dry: Int = 0,
  commanded: Speed? = none,
  watts: Watts = 0,

  // How far the water in the pipe has dropped below the outlet.
  empty_metres: F64 = 0.0,
}

pub fn Site.new(plan: SitePlan) -> Site {
  Site {
    plan,
    noise: random.new(plan.seed),
    referee: Referee.new(plan.settings.starts_per_hour, plan.settings.backspin_seconds),
    schedule: Schedule.new(plan.faults, plan.resets),
    well: Well.new(plan.water_table, plan.half_life),
    tank: Tank.new(plan.tank_litres),
  }
}

pub fn Site.has(self, kind: Kind) -> Bool { @schedule.has(kind) }

pub fn Site.is_reset_due(self) -> Bool { @schedule.is_reset_due }

pub Site is Drive {
  fn read(self) -> Reading? {
    if @has(:silent_drive) { none } else { Reading { hertz: @hertz, watts: @watts } }
  }

  fn command(edit self, speed: Speed?) {
    if not @has(:silent_drive) { @commanded = speed }
  }
}

pub Site is Float {
  fn is_tank_full(self) -> Bool { @tank.is_float_up }
}

pub fn Site.pass_second(edit self) {
  asked = @commanded.take()?.hertz else 0
  target = if @has(:weak_supply) { min(asked, weak_supply_hertz) } else { asked }
  @hertz = target.clamp(@hertz - ramp_hertz_per_second, @hertz + ramp_hertz_per_second)

  intake_depth = F64(@plan.settings.pump_metres)
  is_dry = target > 0 and @well.depth > intake_depth - vortex_metres * @noise.float()
  var litres = 0.0
  if target == 0 { @watts = 0 } else if is_dry { @spin_in_air() } else { litres = @pump() }

  @referee.watch(Observed {
    now: @now,
    is_powered: target > 0,
    hertz: @hertz,
    is_dry,
    was_tank_full: @tank.is_float_up,
  })

  if litres == 0.0 and @has(:leak) { litres = -@leak() }
  delivered = @fill_pipe(litres)
  @litres_delivered += delivered
  @well.pass_second(@water_table(), litres)
  @tank.pass_second(@now, delivered, @plan.daily_demand)
  @schedule.pass_second()
  @now += 1
}

fn Site.water_table(self) -> F64 {
  if @has(:drought) { return drought_water_table }
  @plan.water_table + if @has(:dry_season) { dry_season_metres } else { 0.0 }
}

// The height of the water in the pipe above the water in the well.
fn Site.lift(self) -> F64 { max(@well.depth + outlet_height - @empty_metres, 0.0) }

// The litres that fall back through a bad check valve in a second.
fn Site.leak(self) -> F64 { min(leak_litres_per_second, @lift() * pipe_litres_per_metre) }

// Adds water at the bottom of the pipe, or takes it away, and returns what comes out at the top.
fn Site.fill_pipe(edit self, litres: F64) -> F64 {
  room = @empty_metres * pipe_litres_per_metre
  @empty_metres = max(room - litres, 0.0) / pipe_litres_per_metre
  if @has(:closed_valve) { 0.0 } else { max(litres - room, 0.0) }
}

fn Site.spin_in_air(edit self) {
  @seconds_dry += 1
  @measure(air_watts * (F64(@hertz) / 50.0).powi(3), jitter: 0.1)
}

// Runs the pump for a second, and returns the litres that it lifted. By the affinity laws, its head
// goes with the square of its speed, and its power with the cube.
fn Site.pump(edit self) -> F64 {
  ratio = F64(@hertz) / 50.0
  spare_head = shutoff_head * ratio.powi(2) - @lift()
  is_moving = spare_head > 0.0 and (@empty_metres > 0.0 or not @has(:closed_valve))
  flow = if is_moving { (spare_head / head_lost_per_flow_squared).sqrt() } else { 0.0 }
  @measure(shutoff_watts * ratio.powi(3) + watts_per_flow * flow * ratio.powi(2), jitter: 0.01)
  flow / 60.0
}

fn Site.measure(edit self, watts: F64, jitter: F64) {
  measured = watts * @plan.load * (1.0 + jitter * (2.0 * @noise.float() - 1.0))
  @watts = measured.round().to_int(0, 10_000) else panic("the motor is within the meter's range")
}
