// Runs the nodes' rules on simulated machines. It uses no real clock and no outside randomness, so
// a scenario, a seed and any script decide the whole run.
part simulator/machines, simulator/steps
part simulator/visits, simulator/drawn, simulator/scripted
part simulator/progress

import random { Rng }
import ./agenda { Agenda }
import ./backlog { Backlog, ScriptedCancel, ScriptedDecision, UnusedLine }
import ./disks { Disks, spares_all, spares_others }
import ./events { CrashPoint, Event, Message, Node }
import ./house { Account }
import ./messages { Reply, Request, Subscriber }
import ./network
import ./outbox { Outbox, Resolution, Update, can_update, is_updated }
import ./people
import ./publisher { Decision, Timer }
import ./scenario { Scenario }
import ./script { Line, Script }
import ./subscription { Change, Reason, Subscription, judge }

// Something that's due to happen.
type Happening =
  // Its time has come. A Line in place would make a drawn run's agenda larger.
  | line(Frozen<Line>)
  | call(Subscriber)
  | cancel_call(Subscriber)
  | clerk_visit(Subscriber)
  | timer(Timer, crashes_so_far: Int)
  | arrival(Message)
  | crash(Node)
  | restart(Node)

type Simulator {
  scenario: Scenario,
  rng: Rng,
  is_scripted: Bool = false,
  backlog: Backlog = Backlog(),
  // The script's calls and visits that wait for each publisher to restart.
  turned_away: Map<Node, List<Happening>> = Map(),
  agenda: Agenda<Happening> = Agenda(),
  disks: Disks = Disks(),
  machines: Map<Node, Machine> = Map(),
  last_progress: Duration = 0s,                    // When a node last saved or restarted.
  beliefs: Map<Subscriber, Subscription> = Map(),  // What each subscriber thinks their record is.
  events: List<Event> = [],                        // Those that haven't been reported yet.
}
  // With no clerk, no decision waits for one.
  claim if @scenario.no_clerk { @backlog.has_no_decisions() }

// What's left when a run is over.
pub data Ending { disks: Disks, unused: Map<Subscriber, List<UnusedLine>> }

// Runs until nothing is left to happen, and reports each event with its time. It may use no
// port, so a real clock or outside randomness in a run wouldn't compile.
pub fn run<E>(
  scenario: Scenario,
  seed: Int,
  report: fn(Duration, Event) fails E,
  script: Script? = none,
) -> Ending uses nothing {
  var simulator = Simulator { scenario, rng: random.new(seed), is_scripted: script is not none }
  simulator.plan(script)
  while simulator.agenda.next() is some(happening) {
    simulator.handle(happening)
    for event in simulator.events { report(simulator.agenda.now, event) }
    simulator.events.clear()
  }

  Ending { unused: simulator.backlog.unused(), disks: take simulator.disks }
}

fn Simulator.plan(edit self, script: Script? = none) {
  if script is some(given) { @plan_lines(given) } else { @plan_drawn_calls() }
  @plan_crashes()
}

fn Simulator.add_within(edit self, longest: Duration, take happening: Happening) {
  @agenda.add(@rng.between(0, longest.ms()) * 1ms, happening)
}

fn Simulator.handle(edit self, take happening: Happening) {
  // Whatever happens for one subscriber leaves every other outbox and account alone. A crash or a
  // restart leaves them all alone.
  claim match happening {
    :line(Line { action: :change(subscriber, _) | :decision(subscriber, _, _), .. }) => {
      spares_others(old @disks, @disks, subscriber)
    }
    :line(Line { action: :cancel(subscriber, _), .. }) | :cancel_call(subscriber) => {
      spares_others(old @disks, @disks, subscriber)
    }
    :call(subscriber) | :clerk_visit(subscriber) => spares_others(old @disks, @disks, subscriber)
    :timer(timer, _) => spares_others(old @disks, @disks, timer.subscriber)
    :arrival(message) => spares_others(old @disks, @disks, message.subscriber())
    :line(Line { action: :outage(_, _), .. }) | :crash(_) | :restart(_) =>
      spares_all(old @disks, @disks)
  }

  // A node that's working does its part at once, whoever else is held.
  claim match happening {
    :line(Line { action: :change(subscriber, _), .. }) | :call(subscriber) => {
      takes_call(old self, self, subscriber)
    }
    :line(Line { action: :decision(_, _, _) | :cancel(_, _) | :outage(_, _), .. }) => true
    :cancel_call(subscriber) => carries_out_cancel(old self, self, subscriber)
    :clerk_visit(subscriber) => releases_hold(old self, self, subscriber)
    :timer(timer, crashes_so_far) => resends(old self, self, timer, crashes_so_far)
    :arrival(:request(request)) => answers_request(old self, self, request)
    :arrival(:reply(reply)) => takes_verdict(old self, self, reply)
    :crash(_) | :restart(_) => true
  }

  match happening {
    :line(line) => @take_line(line)
    :call(subscriber) => @take_call(subscriber)
    :cancel_call(subscriber) => @take_cancel(subscriber)
    :clerk_visit(subscriber) => @visit(subscriber)
    :timer(timer, crashes_so_far) => @fire(timer, crashes_so_far)
    :arrival(message) => @deliver(message)
    :crash(node) => @machine(node).is_crash_due = true
    :restart(node) => @restart(node)
  }
}

fn Simulator.outbox(self, subscriber: Subscriber) -> read Outbox {
  @disks.outbox(@scenario.publisher_of(subscriber), subscriber)
}

fn Simulator.node_of(self, subscriber: Subscriber) -> Node {
  :publisher(@scenario.publisher_of(subscriber))
}
