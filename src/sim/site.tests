import sim
import tasks

fn Site.run_for(edit self, speed: Speed?, seconds: Int) {
  for _ in 0..seconds {
    @commanded = speed
    @pass_second()
  }
}

const no_demand = SitePlan { daily_demand: 0.0, tank_litres: 10_000.0 }

test "at full speed the pump lifts about 60 litres a minute, for about 1,430 W" {
  var site = Site.new(no_demand)
  site.run_for(:hz50, 61)
  expect 58.0 < site.litres_delivered < 60.0
  expect 1400 < site.watts < 1450
}

test "at its minimum speed the pump can't lift water to the tank" {
  var site = Site.new(SitePlan { water_table: 35.0 })
  site.run_for(:hz30, 60)
  expect site.litres_delivered == 0.0
  expect 171 <= site.watts <= 175
}

test "the load sags as the water falls, and collapses when the pump draws air" {
  var site = Site.new(no_demand)
  site.run_for(:hz50, 1800)
  expect 51.0 < site.well.depth < 55.0 and 1340 < site.watts < 1390
  while site.seconds_dry == 0 { site.run_for(:hz50, 1) }
  expect site.well.depth > 59.7 and site.watts < 400
}

test "the pump draws air at the depth that it was set to hang at" {
  pump_metres = each(45, 70)
  settings = Settings { pump_metres }
  var site = Site.new(SitePlan { ..no_demand, settings, half_life: 12h })
  while site.seconds_dry == 0 { site.run_for(:hz50, 1) }
  expect (site.well.depth - F64(pump_metres)).abs() < 0.3
}

// This joins the simulated pump to the claim on `Controller.tick`.
test "in air, even the heaviest motor reads under 60% of the data sheet's no-flow power" {
  var site = Site.new(SitePlan { load: 1.15 })
  for hertz in 30..=50 {
    site.hertz = hertz
    for _ in 0..1000 {
      site.spin_in_air()
      expect F64(site.watts) < 480.0 * (F64(hertz) / 50.0).powi(3)
    }
  }
}

test "the well makes up half of its drawdown in one half-life" {
  var site = Site.new(no_demand)
  site.run_for(:hz50, 1800)
  drawdown = site.well.depth - 40.0
  site.run_for(none, 45 * 60)
  expect (site.well.depth - 40.0 - drawdown / 2.0).abs() < 0.001
}

test "the drive stops the motor when the commands stop" {
  var site = Site.new(no_demand)
  site.run_for(:hz50, 10)
  for _ in 0..3 { site.pass_second() }
  expect site.hertz == 0 and site.watts == 0
}

test "the float rises at the brim, and stays up until a quarter has been drawn" {
  var site = Site.new(SitePlan { tank_litres: 1000.0 })
  while not site.tank.is_float_up { site.run_for(:hz50, 1) }
  expect 1000.0 <= site.tank.litres < 1001.0
  while site.tank.is_float_up { site.run_for(none, 1) }
  expect 749.0 < site.tank.litres <= 750.0
}

test "what the tank can't supply in a day is counted as short" {
  var site = Site.new(SitePlan {})
  site.run_for(none, 86_400)
  expect (site.tank.litres_short - 17_500.0).abs() < 0.001
}

test "a leak drains the pipe, which the pump then refills at a higher load" {
  var site = Site.new(SitePlan { faults: [Fault { kind: :leak, start: 0s }] })
  site.run_for(none, 600)
  site.run_for(:hz50, 4)
  expect site.watts > 1580 and site.litres_delivered == 0.0
  site.run_for(:hz50, 30)
  expect site.watts < 1450 and site.litres_delivered > 0.0
}

// Whether the site panics in two minutes at full speed.
fn is_refused(plan: SitePlan) -> Bool {
  tasks.isolated(() => {
    var site = Site.new(plan)
    site.run_for(:hz50, 120)
    false
  }) catch _ {
    true
  }
}

// Every simulation relies on these panics.
test "the site tells its referee of dry running, a full tank and a slow motor" {
  sim.allow_panics(3)
  expect not is_refused(no_demand)
  expect is_refused(SitePlan { ..no_demand, water_table: 65.0 })
  expect is_refused(SitePlan { ..no_demand, tank_litres: 100.0 })
  expect is_refused(SitePlan { ..no_demand, faults: [Fault { kind: :weak_supply, start: 0s }] })
}

test "the site holds the pump to the limits that were set" {
  sim.allow_panics(1)
  (settings, is_allowed) = each(
    (Settings {}, true),
    (Settings { starts_per_hour: 2 }, false),
    (Settings { backspin_seconds: 180 }, false),
  )

  has_finished = tasks.isolated(() => {
    var site = Site.new(SitePlan { ..no_demand, settings })
    for _ in 0..3 {
      site.run_for(:hz50, 10)
      site.run_for(none, 150)
    }

    true
  }) catch _ {
    false
  }

  expect has_finished == is_allowed
}

// The slow model of the schedule.
fn Fault.is_active(self, now: Int) -> Bool {
  elapsed = now - @start.seconds()
  elapsed >= 0 and if @length is some(length) { elapsed < length.seconds() } else { true }
}

test "a fault lasts from its start, for its length" {
  fault = Fault { kind: :power_cut, start: 10s, length: 2s }
  expect [9, 10, 11, 12].map(now => fault.is_active(now)) == [false, true, true, false]
}

type HalfSeconds = Int where 0 <= it <= 40

test "a fault or a reset is there in just the seconds given, in any order and with any overlap" (
  times: List<(Kind, HalfSeconds, HalfSeconds?)>,
  resets: List<HalfSeconds>,
) {
  var plan = SitePlan {}
  for (kind, start, length) in times {
    plan.faults.push(Fault {
      kind,
      start: 500ms * start,
      length: length.map(n => Offset(500ms * n)),
    })
  }

  for reset in resets { plan.resets.push(500ms * reset) }
  var site = Site.new(plan)
  for now in 0..45 {
    for kind in Kind.all {
      expect site.has(kind) == plan.faults.any(fault => fault.kind == kind and fault.is_active(now))
    }

    expect site.is_reset_due() == resets.any(reset => reset / 2 == now)
    site.pass_second()
  }
}
