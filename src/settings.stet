// What the installer tells the controller about its pump and well.
import bytes { Bytes }
import ./checksum

pub type PumpMetres = Int where 45 <= it <= 70
pub type MarginMetres = Int where 3 <= it <= 10
pub type StartLimit = Int where 2 <= it <= 20
pub type BackspinSeconds = Int where 60 <= it <= 30 * 60

// The defaults are what a controller goes by if it has never been set up.
pub data Settings {
  pump_metres: PumpMetres = 60,

  // This leaves room for the error in a depth, and for what's drawn before a run's first
  // measurement.
  margin_metres: MarginMetres = 4,
  starts_per_hour: StartLimit = 6,

  // Water that falls back down the pipe spins the pump backward, and a start then can snap its
  // shaft.
  backspin_seconds: BackspinSeconds = 120,
}

pub Settings is Bytes { is_saved = true }

pub fn Settings.rest_metres(self) -> Int { @pump_metres - @margin_metres }

// How much higher the pump hangs than usual. A higher pump lifts more, so it draws the well further
// down before a depth is known, and an error in the power shifts that depth by more.
pub fn Settings.metres_raised(self) -> Size { max(Settings {}.pump_metres - @pump_metres, 0) }

// Whether there may be less room than usual for an error in a depth.
pub fn Settings.is_tight(self) -> Bool {
  @metres_raised() > 0 or @margin_metres < Settings {}.margin_metres
}

pub fn encode(settings: Settings) -> List<u8> { checksum.seal(bytes.encode(settings)) }

pub fn decode(encoded: [u8]) -> Settings? {
  bytes.try_decode<Settings>(try checksum.unseal(encoded))
}

test "settings read back" (settings: Settings) { expect decode(encode(settings)) == settings }

test "settings with a changed byte, or cut short, are refused" (settings: Settings, flipped: u8) {
  for at in 0..encode(settings).size {
    var encoded = encode(settings)
    expect decode(encoded[..at]) is none
    encoded[at] ^= max(flipped, 1)
    expect decode(encoded) is none
  }
}
