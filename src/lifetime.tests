import ./hardware { Reading, Watts }

const still = Sensed { is_tank_full: false, reading: Reading { hertz: 0, watts: 0 } }

// Resets the controller as soon as it has started the motor, for two hours.
fn starts_when_reset_at_once(first_save: SaveFate) -> List<Int> {
  var lifetime = Lifetime.new()
  for _ in 0..7200 {
    lifetime.pass_second(still, first_save, :fails_unwritten)
    if lifetime.is_powered { lifetime.reset(0, is_record_damaged: false) }
  }

  lifetime.starts
}

test "a lifetime sees the controller's starts, right up to the limit" {
  expect starts_when_reset_at_once(:works)[..7] == [121, 242, 363, 484, 605, 726, 3722]
}

test "there's no start without a save that's known to have worked" {
  expect starts_when_reset_at_once(each(:fails_unwritten, :fails_written, :fails_damaged)) == []
}

const dry = Sensed { is_tank_full: false, reading: Reading { hertz: 50, watts: 360 } }

fn Lifetime.wait_for_start(edit self) {
  while not @is_powered { @pass_second(still, :works, :works) }
}

test "a lifetime sees a stop for air, and the pump goes back to work when the rest ends" {
  var lifetime = Lifetime.new()
  lifetime.wait_for_start()
  lifetime.pass_second(dry, :works, :works)
  expect lifetime.last_stop == :air and lifetime.rest_end == 122 + 3600
  lifetime.wait_for_start()
  expect lifetime.starts == [121, 122 + 3600]
}

test "a rest outlasts a reset that comes just after the stop" {
  var lifetime = Lifetime.new()
  lifetime.wait_for_start()
  lifetime.pass_second(dry, :works, :works)
  lifetime.reset(0, is_record_damaged: false)
  lifetime.wait_for_start()
  expect lifetime.starts == [121, 122 + 3600]
}

test "if the save at a stop fails, the rest is saved in the first second that the memory works" {
  var lifetime = Lifetime.new()
  lifetime.wait_for_start()
  fate = each(SaveFate.fails_unwritten, SaveFate.fails_damaged)
  lifetime.pass_second(dry, fate, fate)
  for _ in 0..5 { lifetime.pass_second(still, fate, fate) }
  lifetime.pass_second(still, :works, :works)
  lifetime.reset(0, is_record_damaged: false)
  lifetime.wait_for_start()
  expect lifetime.starts == [121, 122 + 3600]
}

test "however long the controller has been up, a reset adds at most 15 minutes to a rest" {
  var lifetime = Lifetime.new()
  full = Sensed { ..still, is_tank_full: true }
  for _ in 0..each(0, 20_000) { lifetime.pass_second(full, :works, :works) }
  lifetime.wait_for_start()
  lifetime.pass_second(dry, :works, :works)

  end = lifetime.rest_end
  while lifetime.now < end {
    lifetime.pass_second(full, :works, :works)
    var rebooted = copy lifetime
    rebooted.reset(0, is_record_damaged: false)
    expect end <= rebooted.rest_end <= end + 15 * 60
  }
}

fn Lifetime.set_limit(edit self, starts_per_hour: Int) {
  @reset(0, is_record_damaged: false, Settings { starts_per_hour, backspin_seconds: 60 })
}

test "a limit that's raised or lowered counts the starts that came before it" {
  (before, after, next_start) = each((20, 2, 549 + 3601), (10, 11, 671), (20, 10, 61 + 3601))
  var lifetime = Lifetime.new()
  for _ in 0..10 {
    lifetime.set_limit(before)
    lifetime.wait_for_start()
  }

  lifetime.set_limit(after)
  lifetime.wait_for_start()
  expect lifetime.starts[8..] == [549, 610, next_start]
}

test "after damage the pump stays off for an hour, even if the limit is raised meanwhile" {
  var lifetime = Lifetime.new(Settings { starts_per_hour: 2 })
  lifetime.reset(0, is_record_damaged: true)
  for _ in 0..600 { lifetime.pass_second(still, :works, :works) }
  lifetime.switch_off(:works)
  lifetime.set_limit(20)
  lifetime.wait_for_start()
  expect lifetime.starts == [3601]
}

test "a clear leaves the rest after air, and ends the one after a motor that's too slow" {
  (sensed, next_start) = each((dry, 122 + 3600), (still, 124 + 121))
  var lifetime = Lifetime.new()
  lifetime.wait_for_start()
  while lifetime.is_powered { lifetime.pass_second(sensed, :works, :works) }
  lifetime.clear()
  lifetime.wait_for_start()
  expect lifetime.starts == [121, next_start]
}

type Step =
  | start
  | read(Sensed, seconds: u8, SaveFate)
  | follow_speed(Watts, seconds: u8, SaveFate)
  | reset(is_record_damaged: Bool, Settings?)
  | switch_off(SaveFate)
  | clear

type Steps = List<Step> where it.size <= 20

// The claims say nothing about a tick that panics.
test "no readings make the controller panic, or keep the pump off for over six hours" (
  steps: Steps,
) {
  var lifetime = Lifetime.new()
  lifetime.wait_for_start()
  for step in steps {
    match step {
      :start => lifetime.wait_for_start()
      :read(sensed, seconds, fate) => for _ in 0..seconds {
        lifetime.pass_second(sensed, fate, fate)
      }
      :follow_speed(watts, seconds, fate) => for _ in 0..seconds {
        reading = Reading { hertz: lifetime.controller.interlock.speed?.hertz else 0, watts }
        lifetime.pass_second(Sensed { is_tank_full: false, reading }, fate, fate)
      }
      :reset(is_record_damaged, settings) => lifetime.reset(0, is_record_damaged, settings)
      :switch_off(fate) => lifetime.switch_off(fate)
      :clear => lifetime.clear()
    }
  }

  began = lifetime.now
  lifetime.wait_for_start()
  expect lifetime.now - began <= 6 * 3600
}
