// The machines that the nodes run on. They crash, stay down for outages, and restart.
part of simulator

const longest_downtime = 3s

// The machine that a node runs on.
type Machine {
  is_up: Bool = true,
  crashes_so_far: Int = 0,
  // A crash waits for the node's next step, which is where it can do harm. Crashes that come due
  // meanwhile merge with it, or a backlog of them would keep the node down long after the duration.
  is_crash_due: Bool = false,
  outage_end: Duration = 0s,  // The latest end of the outages that have begun.
}

fn Simulator.machine(edit self, node: Node) -> edit Machine {
  @machines.get_or_insert(node, Machine {})
}

fn Simulator.plan_crashes(edit self) {
  for _ in 0..@scenario.crashes {
    node: Node = if @rng.chance(0.5) {
      :house
    } else {
      :publisher(@rng.below(@scenario.publishers) + 1)
    }

    @add_within(@scenario.duration, :crash(node))
  }
}

// If the node is to crash in this step, returns how many of its effects happen first.
fn Simulator.choose_crash(edit self, node: Node, effect_count: Size) -> Int? {
  edit machine = @machine(node)
  if not machine.is_crash_due or effect_count == 0 { return none }
  machine.is_crash_due = false
  @rng.between(0, effect_count)
}

fn crash_point(done: Int, effect_count: Size, has_saved: Bool) -> CrashPoint {
  if done == 0 { return :before_acting }
  if done == effect_count { return :after_acting }
  if has_saved { :after_saving } else { :after_sending }
}

fn Simulator.crash(edit self, node: Node, point: CrashPoint) {
  edit machine = @machine(node)
  machine.is_up = false
  machine.crashes_so_far += 1
  @events.push(:crashed(node, point))
  @add_within(longest_downtime, :restart(node))
}

// A node that's down already has its restart on the agenda.
fn Simulator.begin_outage(edit self, node: Node, length: Duration) {
  edit machine = @machine(node)
  machine.outage_end = max(machine.outage_end, @agenda.now + length)
  if machine.is_up { @crash(node, :after_acting) }
}

// The house has nothing to do when it comes back, since the publishers will resend.
fn Simulator.restart(edit self, node: Node) {
  claim spares_all(old @disks, @disks)

  outage_left = @machine(node).outage_end - @agenda.now
  if outage_left > 0s {
    @agenda.add(outage_left, :restart(node))
    return
  }

  @machine(node).is_up = true
  @last_progress = @agenda.now
  @events.push(:restarted(node))
  :publisher(number) = node else return
  for subscriber in @disks.senders_at(number) {
    @run_publisher(subscriber, publisher.on_restart(subscriber, @outbox(subscriber)))
  }

  @recall_turned_away(node)
}
