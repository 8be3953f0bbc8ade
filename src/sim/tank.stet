// A simulated tank, with its float switch and the village that draws from it.

// The percentage of a day's water that's drawn in each hour, from midnight.
const hourly_percent = [0, 0, 0, 0, 0, 4, 10, 12, 9, 5, 4, 4, 5, 4, 3, 4, 7, 11, 10, 5, 2, 1, 0, 0]

pub type Tank {
  capacity: F64,
  pub readonly litres: F64,
  pub readonly is_float_up: Bool = false,

  // What people came for and didn't get.
  pub readonly litres_short: F64 = 0.0,
}

pub fn Tank.new(capacity: F64) -> Tank { Tank { capacity, litres: capacity / 2.0 } }

pub fn Tank.pass_second(edit self, now: Int, litres_in: F64, daily_demand: F64) {
  wanted = daily_demand * F64(hourly_percent[now / 3600 % 24]) / 100.0 / 3600.0
  drawn = min(wanted, @litres + litres_in)
  @litres_short += wanted - drawn
  @litres = @litres + litres_in - drawn

  // The float hangs on a tether, so it tips up at the brim and only drops well below it.
  if @litres >= @capacity { @is_float_up = true }
  if @litres <= 0.75 * @capacity { @is_float_up = false }
}
