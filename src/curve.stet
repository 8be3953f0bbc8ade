// The pump's normal power at each speed, and the survey that measures it.
import bytes { Bytes }
import ./hardware { Speed }
import ./pump { Deciwatts, Depth, Shutoff }

// A survey is thrown away if the depths that its speeds imply differ by more than this.
const tolerance: Depth = 500

pub type Curve {
  // In the order of `Speed.all`.
  pub readonly normal: [Deciwatts; 5],
  pub readonly shutoff: Shutoff,

  // Where the water stood when those powers were measured.
  pub readonly depth: Depth,
}

pub Curve is Bytes

// Returns none if this pump couldn't have given these powers from one depth, as when somebody
// closed a valve partway through.
pub fn Curve.of(normal: [Deciwatts; 5]) -> Curve? {
  // The slowest speed can't lift water to the tank, so it shows the power with no flow.
  shutoff = try pump.shutoff_from(:hz30, normal[Int(Speed.hz30)])

  // The less water is moving, the less an error in the power shifts the depth.
  gentlest = try Speed.all.first_where(speed => pump.is_lifting(speed, normal[Int(speed)], shutoff))
  depth = pump.depth(gentlest, normal[Int(gentlest)], shutoff)

  for speed in Speed.all {
    expected = min(depth, pump.reach(speed))
    if (pump.depth(speed, normal[Int(speed)], shutoff) - expected).abs() > tolerance { return none }
  }

  Curve { normal, shutoff, depth }
}

// Whether two surveys found the same motor, to within 2%.
pub fn Curve.agrees_with(self, other: Curve) -> Bool {
  50 * (@shutoff - other.shutoff).abs() <= @shutoff
}

// Whether this power at the slowest speed is within 1% of the normal, or half that if there's
// little room for error. A motor that's 1% heavier makes the water seem about a metre and a half
// higher than it is.
pub fn Curve.is_same_motor(self, slowest_power: Deciwatts, is_tight: Bool) -> Bool {
  normal = @normal[Int(Speed.hz30)]
  (slowest_power - normal).abs() <= normal / if is_tight { 200 } else { 100 }
}

// The water's depth, judged by how far the power has sagged from the normal at this speed. Going by
// the change cancels most of the difference between this pump and its data sheet.
pub fn Curve.depth_at(self, speed: Speed, power: Deciwatts) -> Depth {
  drawdown = pump.depth(speed, power, @shutoff) - pump.depth(speed, @normal[Int(speed)], @shutoff)
  (@depth + drawdown).clamp(0, pump.reach(:hz50))
}

// A survey steps down from full speed, since the pipe has to be full before the slow steps.
pub type Survey { normal: [Deciwatts; 5] = [0; 5] }

pub type SurveyStep = go_to(Speed) | learned(Curve) | rejected

pub fn Survey.new() -> Survey { Survey {} }

// The most that this motor's shutoff can be. It's none until the first step has been measured.
pub fn Survey.highest_shutoff(self) -> Shutoff? { pump.highest_shutoff(@normal[Int(Speed.hz50)]) }

pub fn Survey.add(edit self, speed: Speed, power: Deciwatts) -> SurveyStep {
  @normal[Int(speed)] = power
  if Speed.all.get(Int(speed) - 1) is some(slower) { return :go_to(slower) }
  if Curve.of(@normal) is some(curve) { :learned(curve) } else { :rejected }
}
