// Wires the controller to a simulated site, and runs the two a second at a time.
import ../controller { Controller }
import ../hardware { Drive, Float }
import ../panel { Event, Panel }
import ./site { Site, SitePlan }

type Inbox { events: List<Event> = [] }

Inbox is Panel {
  fn show(edit self, event: Event) { @events.push(event) }
}

pub type Simulation {
  pub readonly site: Site,
  controller: Controller,
  inbox: Inbox = Inbox {},
  has_power: Bool = true,
}

// The caller provides the controller's memory.
pub fn Simulation.new(plan: SitePlan) -> Simulation {
  var inbox = Inbox {}
  controller = with Panel = edit inbox { Controller.boot(plan.settings) }
  Simulation { site: Site.new(plan), controller, inbox }
}

// Passes each event to `on_event`, with the site as it was at that moment.
pub fn Simulation.run_until(edit self, end: Int, on_event: fn(Site, Event)) {
  while @site.now < end {
    had_power = replace(edit @has_power, not @site.has(:power_cut))
    if @has_power {
      if not had_power or @site.is_reset_due() { @reset() }
      with Drive, Float = edit @site, Panel = edit @inbox { @controller.tick() }
    }

    @deliver_events(on_event)
    @site.pass_second()
  }
}

pub fn Simulation.switch_off(edit self, on_event: fn(Site, Event)) {
  if not @has_power { return }
  with Drive = edit @site, Panel = edit @inbox { @controller.switch_off() }
  @deliver_events(on_event)
}

// The controller loses all that it hasn't saved.
fn Simulation.reset(edit self) {
  @inbox.events.push(:reset)
  @controller = with Panel = edit @inbox { Controller.boot(@site.plan.settings) }
}

fn Simulation.deliver_events(edit self, on_event: fn(Site, Event)) {
  for event in @inbox.events { on_event(@site, event) }
  @inbox.events.clear()
}
