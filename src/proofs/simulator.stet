// Why a run never ends while a server could still get a plan.
//
// Whatever is left to do has an event on its way: an operation has its arrival, unless it hangs at
// a disk that's down, and an alarm has its wake. So once the events run out, each running server
// has nothing left to do on the working disks, and `is_never_stuck` says that it has a plan.
part of simulator

spec fn Simulation.pending(self, event: Event) -> Int {
  @events.items().count(scheduled => scheduled.event == event)
}

spec fn Simulation.can_send(self, server: Size, disk: Int) -> Bool {
  @door.links[server][disk] is :idle and @door.servers[server].has_request(disk)
}

spec fn Simulation.has_alarm_if_ready(self, server: Size) -> Bool {
  @hosts[server].alarm is not none or not @door.servers[server].can_start_ballot()
}

spec fn Simulation.is_moving(self, server: Size, disk: Size) -> Bool {
  server < @hosts.size
    and disk < @drives.size
    and not (@drives[disk].faults > 0 and @drives[disk].stalled.has(server))
}

// Whether something is waiting for this event. A boot stands for any call of `act`.
spec fn Simulation.awaits(self, event: Event) -> Bool {
  match event {
    :request_arrives(server, disk) =>
      @is_moving(server, disk) and @door.links[server][disk] is :request(_)
    :reply_arrives(server, disk) =>
      @is_moving(server, disk) and @door.links[server][disk] is :reply(_)
    :wake(server, alarm) => server < @hosts.size and @hosts[server].alarm == alarm
    :boot(server) => server < @hosts.size
      and @hosts[server].faults == 0
      and (not @has_alarm_if_ready(server)
        or any disk in 0..@drives.size { @can_send(server, disk) })
    :go_down(_) | :come_up(_) => false
  }
}

spec fn Simulation.neglects(self, event: Event) -> Bool { @awaits(event) and @pending(event) == 0 }

spec fn Simulation.neglects_nothing(self) -> Bool {
  every event: Event { not @neglects(event) }
}

// These events are no longer neglected, and no other has come to be.
spec fn attends_to(before: Simulation, after: Simulation, events: [Event]) -> Bool {
  every event: Event {
    if after.neglects(event) { before.neglects(event) and not events.has(event) }
  }
}

proof fn ends_with_plans(simulation: Simulation) {
  require simulation.neglects_nothing(), simulation.events.size == 0
  claim if 2 * simulation.drives.count(drive => drive.faults == 0) > simulation.drives.size {
    every server, host in simulation.hosts {
      if host.faults == 0 { has_announced(simulation.door.decisions, server) }
    }
  }

  if 2 * simulation.drives.count(drive => drive.faults == 0) > simulation.drives.size {
    prove every server, host in simulation.hosts {
      if host.faults == 0 { has_announced(simulation.door.decisions, server) }
    } by {
      prove not simulation.neglects(:boot(server))
      prove if host.alarm is some(alarm) { simulation.neglects(:wake(server, alarm)) }
      prove every disk, drive in simulation.drives {
        if drive.faults == 0 { simulation.door.is_quiet(server, disk) }
      } by {
        prove not simulation.neglects(:request_arrives(server, disk))
        prove not simulation.neglects(:reply_arrives(server, disk))
      }

      is_never_stuck(simulation.door, server, simulation.drives.map(drive => drive.faults == 0))
    }
  }
}

// How many faults the server or disk will be left with, once those that are scheduled have come and
// gone.
spec fn Simulation.lasting(self, target: Target) -> Int {
  now = match target {
    :server(server) => @hosts.get(server)?.faults else 0
    :disk(disk) => @drives.get(disk)?.faults else 0
  }

  now + @pending(:go_down(target)) - @pending(:come_up(target))
}

spec fn has_same_lasting_faults(before: Simulation, after: Simulation) -> Bool {
  every target: Target { after.lasting(target) == before.lasting(target) }
}
