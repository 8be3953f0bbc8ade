// What the installer tells the controller about its pump and well.

pub type StartLimit = Int where 2 <= it <= 20
pub type BackspinSeconds = Int where 60 <= it <= 30 * 60

// The defaults are what a controller goes by if it has never been set up.
pub data Settings {
  starts_per_hour: StartLimit = 6,

  // Water that falls back down the pipe spins the pump backward, and a start then can snap its
  // shaft.
  backspin_seconds: BackspinSeconds = 120,
}
