// The words that the command prints.
import ./curve { Curve }
import ./hardware { Speed }
import ./panel { Event, RunSummary }
import ./pump { Depth }
import ./reason { Reason }
import ./record { Record }
import ./refill { Fit }
import ./settings { Settings }
import ./sim/site { Site }

pub fn event_line(now: Int, event: Event) -> Text { "{timestamp(now)}  {describe(event)}" }

fn describe(event: Event) -> Text {
  match event {
    :started => "started"
    :stopped(run) => describe_stop(run)
    :surveyed(curve) => "learned the normal power: {normal_power(curve)}"
    :fitted(fit) => "the well refills {refill_rate(fit)}"
    :check_valve_leaks => "warning: the check valve leaks, since the pipe had drained"
    :check_valve_holds => "the check valve holds again"
    :resting(seconds) => "resting for {span(seconds)}"
    :held_by_start_limit(seconds, limit) =>
      "waiting {span(seconds)}: {limit} starts in the last hour"
    :start_not_saved => "not started: the record can't be saved, so the start couldn't be counted"
    :reset => "the controller was reset"
    :record_damaged => "the saved record is damaged, so a new one begins"
  }
}

fn describe_stop(run: RunSummary) -> Text {
  water = if run.depth is some(depth) { ", water at {metres(depth)}" } else { "" }
  pumped = "{litres(F64(run.millilitres) / 1000.0)} in {span(run.seconds)}"
  "stopped: {run.reason.description} ({pumped}{water})"
}

pub fn settings_summary(settings: Settings) -> List<Text> {
  [
    "The controller's settings",
    "  pump at       {settings.pump_metres} m",
    "  rests at      {settings.rest_metres()} m",
    "  starts        at most {settings.starts_per_hour} an hour",
    "  backspin      {span(settings.backspin_seconds)}",
  ]
}

pub fn record_summary(record: Record) -> List<Text> {
  known = record.knowledge
  unknown = "not learned yet"
  var lines: List<Text> = [
    "The controller's record, from all runs",
    "  pumped        about {litres(F64(known.millilitres) / 1000.0)}",
    "  normal power  {known.curve.map(normal_power) else unknown}",
    "  refills       {known.refill.fit.map(refill_rate) else unknown}",
    "  check valve   {if known.is_check_valve_leaking { "leaking" } else { "no leak seen" }}",
  ]

  if known.rest.pause is some(pause) {
    lines.push("  resting       {span(pause.seconds_left)} more: {pause.reason.description}")
  }

  for reason in Reason.all {
    count = known.stops[Int(reason)]
    if count > 0 {
      lines.push("  stopped       {count.with_noun("time", "times")}: {reason.description}")
    }
  }

  lines
}

// What really happened at the site, which the controller can't see.
pub fn site_summary(site: Site) -> List<Text> {
  [
    "The simulated site, after {span(site.now)}",
    "  delivered     {litres(site.litres_delivered)}",
    "  demand unmet  {litres(site.tank.litres_short)}",
    "  lowest water  {site.well.deepest.to_fixed(1)} m",
    "  ran dry for   {span(site.seconds_dry)}",
  ]
}

fn normal_power(curve: Curve) -> Text {
  watts = curve.normal.map(power => "{(power + 5) / 10}").join("/")
  "{watts} W at {Speed.all.map(speed => "{speed.hertz}").join("/")} Hz"
}

fn refill_rate(fit: Fit) -> Text {
  "halfway to {metres(fit.water_table)} in {span((fit.half_life + 30) / 60 * 60)}"
}

fn metres(depth: Depth) -> Text { "{(F64(depth) / 100.0).to_fixed(1)} m" }

fn litres(amount: F64) -> Text { "{amount.to_fixed(0).with_commas()} L" }

fn timestamp(now: Int) -> Text {
  clock = [now / 3600 % 24, now / 60 % 60, now % 60].map(part => part.zero_pad(2))
  "day {now / 86_400 + 1} {clock.join(":")}"
}

// Shows a length of time in its two largest units, leaving out the second if it's zero.
fn span(seconds: Int) -> Text {
  if seconds < 60 { return "{seconds} s" }
  if seconds < 3600 { return in_two_units(seconds / 60, "min", seconds % 60, "s") }
  if seconds < 86_400 {
    return in_two_units(seconds / 3600, "h", seconds / 60 % 60, "min")
  }

  in_two_units(seconds / 86_400, "d", seconds / 3600 % 24, "h")
}

fn in_two_units(large: Int, large_unit: Str, small: Int, small_unit: Str) -> Text {
  if small == 0 { "{large} {large_unit}" } else { "{large} {large_unit} {small} {small_unit}" }
}

test span {
  0      => "0 s"
  60     => "1 min"
  3599   => "59 min 59 s"
  5430   => "1 h 30 min"
  90_000 => "1 d 1 h"
}

expect timestamp(86_400 + 3723) == "day 2 01:02:03"
