// Runs the nodes' rules on simulated machines. It uses no real clock and no outside randomness, so
// a scenario, a seed and any script decide the whole run.
part progress

import random { Rng }
import ./agenda { Agenda }
import ./backlog { Backlog, Cancel, Instruction, Unused }
import ./disks { Disks, spares_all, spares_others }
import ./events { CrashPoint, Event, Message, Node }
import ./house { Account }
import ./messages { Reply, Request, Subscriber }
import ./network
import ./outbox { Outbox, Resolution, Update, can_update, is_updated }
import ./people
import ./publisher { Decision, Timer }
import ./scenario { Scenario }
import ./script { Line, Script }
import ./subscription { Subscription, judge }

const longest_downtime = 3s

// The longest that a subscriber or a clerk waits to try again, after a publisher has let them down.
const longest_retry = 5s

// Once the faults and the house's outages are over, sound nodes never resend for this long with
// nothing to show for it. So the simulator then lets their timers lapse, and the audit finds what
// was left undone.
const patience = 1m

// The machine that a node runs on.
type Machine {
  is_up: Bool = true,
  crashes_so_far: Int = 0,
  // A crash waits for the node's next step, which is where it can do harm. Crashes that come due
  // meanwhile merge with it, or a backlog of them would keep the node down long after the duration.
  is_crash_due: Bool = false,
  outage_end: Duration = 0s,  // The latest end of the outages that have begun.
}

// Something that's due to happen.
type Happening =
  // Its time has come. A Line in place would make a drawn run's agenda larger.
  | line(Frozen<Line>)
  | call(Subscriber)
  | cancel_call(Subscriber)
  | clerk_visit(Subscriber)
  | timer(Timer, crashes_so_far: Int)
  | arrival(Message)
  | crash(Node)
  | restart(Node)

type Simulator {
  scenario: Scenario,
  rng: Rng,
  is_scripted: Bool = false,
  backlog: Backlog = Backlog(),
  // The script's calls and visits that wait for each publisher to restart.
  turned_away: Map<Node, List<Happening>> = Map(),
  agenda: Agenda<Happening> = Agenda(),
  disks: Disks = Disks(),
  machines: Map<Node, Machine> = Map(),
  last_progress: Duration = 0s,                    // When a node last saved or restarted.
  beliefs: Map<Subscriber, Subscription> = Map(),  // What each subscriber thinks their record is.
  events: List<Event> = [],                        // Those that haven't been reported yet.
}

// What's left when a run is over.
pub data Ending { disks: Disks, unused: Map<Subscriber, List<Unused>> }

// Runs until nothing is left to happen, and reports each event with its time. It may use no
// port, so a real clock or outside randomness in a run wouldn't compile.
pub fn run<E>(
  scenario: Scenario,
  seed: Int,
  report: fn(Duration, Event) fails E,
  script: Script? = none,
) -> Ending uses nothing {
  var simulator = Simulator { scenario, rng: random.new(seed) }
  simulator.plan(script)
  while simulator.agenda.next() is some(happening) {
    simulator.handle(happening)
    for event in simulator.events { report(simulator.agenda.now, event) }
    simulator.events.clear()
  }

  Ending { unused: simulator.backlog.unused(), disks: take simulator.disks }
}

fn Simulator.plan(edit self, script: Script? = none) {
  if script is some(given) {
    agenda.check_reachable(given.end())  // Or it might resend for ages before it found out.
    @is_scripted = true
    for line in given.lines { @agenda.add(line.at, :line(Frozen.of(line))) }
  } else {
    for _ in 0..@scenario.changes {
      subscriber = Subscriber(@rng.below(@scenario.subscribers) + 1)
      @add_within(@scenario.duration, :call(subscriber))
    }
  }

  for _ in 0..@scenario.crashes {
    node: Node = if @rng.chance(0.5) {
      :house
    } else {
      :publisher(@rng.below(@scenario.publishers) + 1)
    }

    @add_within(@scenario.duration, :crash(node))
  }
}

fn Simulator.add_within(edit self, longest: Duration, take happening: Happening) {
  @agenda.add(@rng.between(0, longest.ms()) * 1ms, happening)
}

fn Simulator.handle(edit self, take happening: Happening) {
  // Whatever happens for one subscriber leaves every other outbox and account alone. A crash or a
  // restart leaves them all alone.
  claim match happening {
    :line(Line { action: :change(subscriber, _) | :decision(subscriber, _, _), .. }) => {
      spares_others(old @disks, @disks, subscriber)
    }
    :line(Line { action: :cancel(subscriber, _), .. }) | :cancel_call(subscriber) => {
      spares_others(old @disks, @disks, subscriber)
    }
    :call(subscriber) | :clerk_visit(subscriber) => spares_others(old @disks, @disks, subscriber)
    :timer(timer, _) => spares_others(old @disks, @disks, timer.subscriber)
    :arrival(message) => spares_others(old @disks, @disks, message.subscriber())
    :line(Line { action: :outage(_, _), .. }) | :crash(_) | :restart(_) =>
      spares_all(old @disks, @disks)
  }

  // A node that's working does its part at once, whoever else is held.
  claim match happening {
    :line(Line { action: :change(subscriber, _), .. }) | :call(subscriber) => {
      takes_call(old self, self, subscriber)
    }
    :line(Line { action: :decision(_, _, _) | :cancel(_, _) | :outage(_, _), .. }) => true
    :cancel_call(subscriber) => carries_out_cancel(old self, self, subscriber)
    :clerk_visit(subscriber) => releases_hold(old self, self, subscriber)
    :timer(timer, crashes_so_far) => resends(old self, self, timer, crashes_so_far)
    :arrival(:request(request)) => answers_request(old self, self, request)
    :arrival(:reply(reply)) => takes_verdict(old self, self, reply)
    :crash(_) | :restart(_) => true
  }

  match happening {
    :line(line) => @take_line(line)
    :call(subscriber) => @take_call(subscriber)
    :cancel_call(subscriber) => @take_cancel(subscriber)
    :clerk_visit(subscriber) => @visit(subscriber)
    :timer(timer, crashes_so_far) => @fire(timer, crashes_so_far)
    :arrival(message) => @deliver(message)
    :crash(node) => @machine(node).is_crash_due = true
    :restart(node) => @restart(node)
  }
}

fn Simulator.take_line(edit self, line: Line) {
  match line.action {
    :change(subscriber, change) => {
      @backlog.add_change(subscriber, change)
      @take_call(subscriber)
    }
    :decision(subscriber, number, resolution) => {
      decision = Instruction { at: line.at, line: line.number, resolution }
      @backlog.add_decision(subscriber, number, decision)
      if not @scenario.no_clerk { @visit(subscriber) }
    }
    :cancel(subscriber, number) => {
      @backlog.add_cancel(subscriber, Cancel { at: line.at, line: line.number, number })
      @take_cancel(subscriber)
    }
    :outage(node, length) => @begin_outage(node, length)
  }
}

// A node that's down already has its restart on the agenda.
fn Simulator.begin_outage(edit self, node: Node, length: Duration) {
  edit machine = @machine(node)
  machine.outage_end = max(machine.outage_end, @agenda.now + length)
  if machine.is_up { @crash(node, :after_acting) }
}

// A subscriber calls their publisher to make a change.
fn Simulator.take_call(edit self, subscriber: Subscriber) {
  claim takes_call(old self, self, subscriber)
  claim keeps_scripts_order(old self, self, subscriber)
  claim spares_others(old @disks, @disks, subscriber)

  @disks.enroll(@scenario.publisher_of(subscriber), subscriber)
  if @is_scripted { @make_scripted_change(subscriber) } else { @make_drawn_change(subscriber) }
}

// Whichever line the call was for, it makes the oldest change that's due. So calls that have to be
// made again can't get the changes out of order.
fn Simulator.make_scripted_change(edit self, subscriber: Subscriber) {
  change = @backlog.next_change(subscriber) else panic("each change that's due has one call")
  if @run_publisher(subscriber, publisher.on_change(subscriber, @outbox(subscriber), change)) {
    @backlog.remove_change(subscriber)
    @call_to_cancel(subscriber)
  } else {
    @wait_for_restart(subscriber, :call(subscriber))
  }
}

fn Simulator.wait_for_restart(edit self, subscriber: Subscriber, take happening: Happening) {
  @turned_away.get_or_insert(@node_of(subscriber), []).push(happening)
}

fn Simulator.make_drawn_change(edit self, subscriber: Subscriber) {
  believed = @beliefs.get(subscriber) else Subscription.not_started
  change = if @rng.below(100) < @scenario.mistakes {
    people.mistaken_change(believed, edit @rng)
  } else {
    people.sensible_change(believed, edit @rng)
  }

  if not @run_publisher(subscriber, publisher.on_change(subscriber, @outbox(subscriber), change)) {
    @add_within(longest_retry, :call(subscriber))
  } else if judge(believed, change) is :valid(record) {
    @beliefs[subscriber] = record
  }
}

// A subscriber calls about their oldest cancel that's due. If it has to wait for a hold, or for its
// change to be made, that save will have them call again.
fn Simulator.take_cancel(edit self, subscriber: Subscriber) {
  claim carries_out_cancel(old self, self, subscriber)
  claim uses_one_cancel(old self, self, subscriber)
  claim spares_others(old @disks, @disks, subscriber)

  cancel = @cancel_in_turn(subscriber) else return
  if cancel.number > @outbox(subscriber).made { return }
  effects = publisher.on_cancel(@outbox(subscriber), cancel.number)
  is_used = not effects.is_empty()
  if is_used and not @run_publisher(subscriber, effects) {
    @wait_for_restart(subscriber, :cancel_call(subscriber))
    return
  }

  @backlog.remove_cancel(subscriber, is_used)
  @call_to_cancel(subscriber)
  if not @scenario.no_clerk { @agenda.add(0s, :clerk_visit(subscriber)) }
}

// The cancel that has to be dealt with before a clerk may touch the subscriber's held change.
fn Simulator.cancel_in_turn(self, subscriber: Subscriber) -> Cancel? {
  outbox = @outbox(subscriber)
  if outbox.hold is none { return none }
  if @scenario.no_clerk { return @backlog.next_cancel(subscriber) }
  @backlog.cancel_in_turn(subscriber, outbox.queue[0].number)
}

fn Simulator.call_to_cancel(edit self, subscriber: Subscriber) {
  if @backlog.next_cancel(subscriber) is not none { @agenda.add(0s, :cancel_call(subscriber)) }
}

// A clerk comes to the publisher to look at a held change.
fn Simulator.visit(edit self, subscriber: Subscriber) {
  claim releases_hold(old self, self, subscriber)
  claim uses_one_decision(old self, self, subscriber)
  claim spares_others(old @disks, @disks, subscriber)

  outbox = @outbox(subscriber)
  reason = outbox.hold else return
  held = copy outbox.queue[0]
  if @is_scripted {
    @use_scripted_decision(subscriber, held.number)
  } else if not @resolve(subscriber, people.clerks_resolution(held.change, reason, edit @rng)) {
    @add_within(longest_retry, :clerk_visit(subscriber))
  }
}

// If no decision about the held change is due, the line that gives one will bring the clerk back.
// So will an earlier cancel, once it has been dealt with.
fn Simulator.use_scripted_decision(edit self, subscriber: Subscriber, held_number: Int) {
  if @backlog.cancel_in_turn(subscriber, held_number) is not none { return }
  decision = @backlog.next_decision(subscriber, held_number) else return
  if @resolve(subscriber, decision.resolution) {
    @backlog.remove_decision(subscriber, held_number)
  } else {
    @wait_for_restart(subscriber, :clerk_visit(subscriber))
  }
}

// Returns whether the publisher saved the clerk's decision.
fn Simulator.resolve(edit self, subscriber: Subscriber, take resolution: Resolution) -> Bool {
  decision = Decision { serial: @outbox(subscriber).serial, resolution }
  @run_publisher(subscriber, publisher.on_decision(subscriber, @outbox(subscriber), decision))
}

fn Simulator.fire(edit self, timer: Timer, crashes_so_far: Int) {
  claim resends(old self, self, timer, crashes_so_far)
  claim spares_others(old @disks, @disks, timer.subscriber)

  // A timer doesn't survive a crash.
  if crashes_so_far != @machine(@node_of(timer.subscriber)).crashes_so_far { return }
  is_overdue = @agenda.now > max(@scenario.duration, @last_progress) + patience
  if is_overdue and @agenda.now > @machine(:house).outage_end + patience { return }
  @run_publisher(timer.subscriber, publisher.on_timer(@outbox(timer.subscriber), timer))
}

fn Simulator.outbox(self, subscriber: Subscriber) -> read Outbox {
  @disks.outbox(@scenario.publisher_of(subscriber), subscriber)
}

fn Simulator.machine(edit self, node: Node) -> edit Machine {
  @machines.get_or_insert(node, Machine {})
}

fn Simulator.node_of(self, subscriber: Subscriber) -> Node {
  :publisher(@scenario.publisher_of(subscriber))
}

// Carries out a step's effects, as far as the publisher gets. Returns whether it saved anything.
fn Simulator.run_publisher(
  edit self,
  subscriber: Subscriber,
  effects: [publisher.Effect],
) -> ignorable Bool {
  proved require publisher.are_about(effects, subscriber, @outbox(subscriber))

  claim spares_others(old @disks, @disks, subscriber)
  claim if effects.all(effect => effect is not :save(_)) { identical(@disks, old @disks) }
  claim has_carried_out(old self, self, subscriber, effects, effects.size)
  claim tells_of_save(old self, self, subscriber, effects, result)

  node = @node_of(subscriber)
  if not @machine(node).is_up { return false }
  crash_after = @choose_crash(node, effects.size)
  var has_saved = false
  for at, effect in effects[..crash_after else effects.size] {
    invariant if at == 0 { identical(@disks, old @disks) }
    invariant has_carried_out(old self, self, subscriber, effects, at)
    invariant tells_of_save(old self, self, subscriber, effects, has_saved)

    match effect {
      :save(update) => {
        @save_outbox(subscriber, update)
        has_saved = true
      }
      :send(request) => @send(:request(request))
      :set_timer(timer) => @agenda.add(timer.wait, :timer(timer, @machine(node).crashes_so_far))
    }
  }

  if crash_after is some(done) { @crash(node, crash_point(done, effects.size, has_saved)) }
  has_saved
}

fn Simulator.save_outbox(edit self, subscriber: Subscriber, update: Update) {
  proved require can_update(@outbox(subscriber), update)

  @events.push(:publisher_saved(subscriber, update))
  if @disk_keeps_save(@node_of(subscriber), subscriber) {
    @disks.save_outbox(@scenario.publisher_of(subscriber), subscriber, update)
  }

  if update is :hold(_) and @is_scripted { @call_to_cancel(subscriber) }
  if update is :hold(_) and not @scenario.no_clerk {
    if @is_scripted {
      @agenda.add(0s, :clerk_visit(subscriber))
    } else {
      @add_within(@scenario.clerk_time, :clerk_visit(subscriber))
    }
  }
}

fn Simulator.run_house(edit self, request: Request) {
  claim answers_request(old self, self, request)
  claim spares_others(old @disks, @disks, request.subscriber)

  effects = house.receive(@disks.account(request.subscriber), request)
  crash_after = @choose_crash(:house, effects.size)
  var has_saved = false
  for at, effect in effects[..crash_after else effects.size] {
    invariant if (old self).is_working(:house) and at > 0 and effects[0] is :save(account) {
      @disks.account(request.subscriber) == account
    }

    invariant if at == 0 or effects is [:send(_)] { identical(@disks, old @disks) }
    invariant if at > 0 and effects[at - 1] is :send(reply) { @events.has(:sent(:reply(reply))) }

    match effect {
      :save(account) => {
        @events.push(:house_saved(request, account))
        if @disk_keeps_save(:house, request.subscriber) {
          @disks.save_account(request.subscriber, account)
        }

        has_saved = true
      }
      :send(reply) => @send(:reply(reply))
    }
  }

  if crash_after is some(done) { @crash(:house, crash_point(done, effects.size, has_saved)) }
}

// The protocol depends on honest disks. A dishonest one is here to show that the audit can fail.
fn Simulator.disk_keeps_save(edit self, node: Node, subscriber: Subscriber) -> Bool {
  @last_progress = @agenda.now
  is_dropped = @scenario.dropped_saves > 0
    and @scenario.has_faults_at(@agenda.now)
    and @rng.below(100) < @scenario.dropped_saves
  if is_dropped { @events.push(:save_dropped(node, subscriber)) }
  not is_dropped
}

// If the node is to crash in this step, returns how many of its effects happen first.
fn Simulator.choose_crash(edit self, node: Node, effect_count: Size) -> Int? {
  edit machine = @machine(node)
  if not machine.is_crash_due or effect_count == 0 { return none }
  machine.is_crash_due = false
  @rng.between(0, effect_count)
}

fn crash_point(done: Int, effect_count: Size, has_saved: Bool) -> CrashPoint {
  if done == 0 { return :before_acting }
  if done == effect_count { return :after_acting }
  if has_saved { :after_saving } else { :after_sending }
}

fn Simulator.crash(edit self, node: Node, point: CrashPoint) {
  edit machine = @machine(node)
  machine.is_up = false
  machine.crashes_so_far += 1
  @events.push(:crashed(node, point))
  @add_within(longest_downtime, :restart(node))
}

// The house has nothing to do when it comes back, since the publishers will resend.
fn Simulator.restart(edit self, node: Node) {
  claim spares_all(old @disks, @disks)

  outage_left = @machine(node).outage_end - @agenda.now
  if outage_left > 0s {
    @agenda.add(outage_left, :restart(node))
    return
  }

  @machine(node).is_up = true
  @last_progress = @agenda.now
  @events.push(:restarted(node))
  :publisher(number) = node else return
  for subscriber in @disks.senders_at(number) {
    @run_publisher(subscriber, publisher.on_restart(subscriber, @outbox(subscriber)))
  }

  waiting = @turned_away.swap_remove(node) else return
  for happening in take waiting { @agenda.add(0s, happening) }
}

fn Simulator.send(edit self, take message: Message) {
  // A request carries the oldest change of the subscriber that it names, and never a held one.
  proved require if message is :request(request) {
    publisher.carries(request, @outbox(request.subscriber))
  }

  claim @events.has(:sent(message))

  @events.push(:sent(message))
  trips = network.trips(@scenario, @agenda.now, edit @rng)
  if trips.is_empty() { @events.push(:lost(message)) }
  if trips.size > 1 { @events.push(:repeated(message)) }
  for trip in trips {
    if trip.delay is some(delay) { @events.push(:delayed(message, delay)) }
    @agenda.add(trip.takes, :arrival(message))
  }
}

fn Simulator.deliver(edit self, message: Message) {
  claim if message is :request(request) { answers_request(old self, self, request) }
  claim if message is :reply(reply) { takes_verdict(old self, self, reply) }
  claim spares_others(old @disks, @disks, message.subscriber())

  if not @machine(message.receiver(@scenario)).is_up {
    @events.push(:missed(message))
    return
  }

  @events.push(:received(message))
  match message {
    :request(request) => @run_house(request)
    :reply(reply) => {
      @run_publisher(reply.subscriber, publisher.on_reply(@outbox(reply.subscriber), reply))
    }
  }
}
