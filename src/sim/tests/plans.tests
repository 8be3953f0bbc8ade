// The sites that these tests run on, both fixed and generated.
import ../../settings { Settings }
import ../fault { Fault, Kind, Offset }
import ../site { SitePlan }

// The lowest pump, with the least water left above it.
pub const deepest = Settings { pump_metres: 70, margin_metres: 3 }

// A well that keeps up with the pump, and a tank that takes days to fill.
pub const ample = SitePlan { half_life: 5m, tank_litres: 1_000_000.0 }

// The pump outruns this well, and the tank is too large to fill.
pub const thirsty = SitePlan { tank_litres: 1_000_000.0 }

pub fn with_fault(fault: Fault) -> SitePlan { SitePlan { ..ample, faults: [fault] } }

// The first of these times is one period after the start.
pub fn regular_times(period: Duration, count: Int) -> List<Offset> {
  List.filled_by(count, i => period * (i + 1))
}

pub type Metres = Int where 35 <= it <= 70

// A water table that's at least 8 m above a pump at 60 m.
pub type HealthyMetres = Int where 35 <= it <= 52
type HalfLifeMinutes = Int where 1 <= it <= 720
pub type Percent = Int where 85 <= it <= 115
pub type QuickMinutes = Int where 1 <= it <= 5

// A site, less its water table, whose range depends on the test.
pub data Village {
  half_life: HalfLifeMinutes,
  spare_litres: u16,
  demand: u16,
  load: Percent,
  seed: Int,
}

pub fn Village.plan(self, water_table: Int) -> SitePlan {
  SitePlan {
    water_table: F64(water_table),
    half_life: 1m * @half_life,
    tank_litres: 500.0 + F64(@spare_litres),
    daily_demand: F64(@demand),
    load: F64(@load) / 100.0,
    seed: @seed,
  }
}

// Tries both the usual settings and these. The water table moves with the pump, so that it's as far
// above it as it would be above one at 60 m, but it's never higher than the command allows.
pub fn Village.installed(self, water_table: Int, drawn: Settings) -> SitePlan {
  settings = each(Settings {}, drawn)
  SitePlan { ..@plan(max(water_table + settings.pump_metres - 60, 35)), settings }
}

pub type Second = Int where 0 <= it < 6 * 3600

// A fault that begins in the first six hours, and is over in twelve.
pub data Mishap { kind: Kind, start: Second, length: Second }

pub type Mishaps = List<Mishap> where it.size <= 12
pub type Resets = List<Second> where it.size <= 24

pub fn add_mishaps(edit plan: SitePlan, mishaps: [Mishap], resets: [Second]) {
  for second in resets { plan.resets.push(1s * second) }
  for Mishap { kind, start, length } in mishaps {
    plan.faults.push(Fault { kind, start: 1s * start, length: 1s * length })
  }
}
