// What the installer tells the controller about its pump and well.

pub type PumpMetres = Int where 45 <= it <= 70
pub type MarginMetres = Int where 3 <= it <= 10
pub type StartLimit = Int where 2 <= it <= 20
pub type BackspinSeconds = Int where 60 <= it <= 30 * 60

// The defaults are what a controller goes by if it has never been set up.
pub data Settings {
  pump_metres: PumpMetres = 60,

  // This leaves room for the error in a depth, and for what's drawn before a run's first
  // measurement.
  margin_metres: MarginMetres = 4,
  starts_per_hour: StartLimit = 6,

  // Water that falls back down the pipe spins the pump backward, and a start then can snap its
  // shaft.
  backspin_seconds: BackspinSeconds = 120,
}

pub fn Settings.rest_metres(self) -> Int { @pump_metres - @margin_metres }
