// What the controller is wired to. Nothing here reaches down the well.

pub type Hertz = Int where 0 <= it <= 60
pub type Watts = Int where 0 <= it <= 10_000

// The speeds that the drive can be asked for. None is below the motor's minimum.
pub table Speed | hertz: Hertz {
  hz30          | 30
  hz35          | 35
  hz40          | 40
  hz45          | 45
  hz50          | 50
}

claim every speed: Speed { speed.hertz >= 30 }

// What the drive measures at the motor.
pub data Reading { hertz: Hertz, watts: Watts }

// The variable-speed drive. It stops the motor by itself in any second that it gets no command.
pub port Drive {
  // Returns none if the drive doesn't answer.
  read() -> Reading?

  // None means to stop.
  command(speed: Speed?)
}

// The float switch in the tank.
pub port Float {
  is_tank_full() -> Bool
}
