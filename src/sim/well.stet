// A simulated well. Depths are in metres below the ground.

// What the bore and the gravel around it hold.
const litres_per_metre = 100.0

pub type Well {
  pub readonly depth: F64,
  pub readonly deepest: F64,

  // The share of the way back to the water table that the water rises in a second.
  refill_rate: F64,
}

// The well starts out rested. It makes up half of any drawdown in `half_life`.
pub fn Well.new(water_table: F64, half_life: Duration) -> Well {
  Well {
    depth: water_table,
    deepest: water_table,
    refill_rate: 1.0 - F64(0.5).pow(1.0 / half_life.float_seconds()),
  }
}

// `litres_drawn` is negative when water falls back down the pipe.
pub fn Well.pass_second(edit self, water_table: F64, litres_drawn: F64) {
  @depth += litres_drawn / litres_per_metre + (water_table - @depth) * @refill_rate
  @deepest = max(@deepest, @depth)
}
