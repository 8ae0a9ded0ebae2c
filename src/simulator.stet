// Runs the nodes' rules on simulated machines. It uses no real clock and no outside randomness, so
// a scenario and a seed decide the whole run.
import random { Rng }
import ./agenda { Agenda }
import ./events { Event, Message }
import ./house { Account }
import ./messages { Request, Subscriber }
import ./network
import ./outbox { Outbox }
import ./people
import ./publisher { Decision, Timer }
import ./scenario { Scenario }
import ./subscription { Subscription, judge }

// What the nodes have saved. Their rules can see nothing else.
pub data Disks {
  outboxes: Map<Int, Map<Subscriber, Outbox>> = Map(),  // By publisher.
  accounts: Map<Subscriber, Account> = Map(),
}

// Something that's due to happen.
type Happening = call(Subscriber) | clerk_visit(Subscriber) | timer(Timer) | arrival(Message)

type Simulator {
  scenario: Scenario,
  rng: Rng,
  agenda: Agenda<Happening> = Agenda(),
  disks: Disks = Disks {},
  beliefs: Map<Subscriber, Subscription> = Map(),  // What each subscriber thinks their record is.
  events: List<Event> = [],                        // Those that haven't been reported yet.
}

// Runs until nothing is left to happen, and reports each event with its time.
pub fn run<E>(scenario: Scenario, seed: Int, report: fn(Duration, Event) fails E) -> Disks {
  var simulator = Simulator { scenario, rng: random.new(seed) }
  simulator.plan()
  while simulator.agenda.next() is some(happening) {
    simulator.handle(happening)
    for event in simulator.events { report(simulator.agenda.now, event) }
    simulator.events.clear()
  }

  simulator.disks
}

fn Simulator.plan(edit self) {
  for _ in 0..@scenario.changes {
    subscriber = Subscriber(@rng.below(@scenario.subscribers) + 1)
    @add_within(@scenario.duration, :call(subscriber))
  }
}

fn Simulator.add_within(edit self, longest: Duration, take happening: Happening) {
  @agenda.add(@rng.between(0, longest.ms()) * 1ms, happening)
}

fn Simulator.handle(edit self, take happening: Happening) {
  match happening {
    :call(subscriber) => @take_call(subscriber)
    :clerk_visit(subscriber) => @visit(subscriber)
    :timer(timer) => {
      @run_publisher(timer.subscriber, publisher.on_timer(@outbox(timer.subscriber), timer))
    }
    :arrival(message) => @deliver(message)
  }
}

// A subscriber calls their publisher to make a change.
fn Simulator.take_call(edit self, subscriber: Subscriber) {
  believed = @beliefs.get(subscriber) else Subscription.not_started
  change = if @rng.below(100) < @scenario.mistakes {
    people.mistaken_change(believed, edit @rng)
  } else {
    people.sensible_change(believed, edit @rng)
  }

  @run_publisher(subscriber, publisher.on_change(subscriber, @outbox(subscriber), change))
  if judge(believed, change) is :valid(record) { @beliefs[subscriber] = record }
}

// A clerk comes to the publisher to look at a held change.
fn Simulator.visit(edit self, subscriber: Subscriber) {
  outbox = @outbox(subscriber)
  reason = outbox.hold else return
  (serial, rejected) = (outbox.serial, copy outbox.queue[0].change)
  decision = Decision { serial, resolution: people.clerks_resolution(rejected, reason, edit @rng) }
  @run_publisher(subscriber, publisher.on_decision(subscriber, @outbox(subscriber), decision))
}

fn Simulator.outbox(edit self, subscriber: Subscriber) -> edit Outbox {
  @disks.outboxes
    .get_or_insert(@scenario.publisher_of(subscriber), Map())
    .get_or_insert(subscriber, Outbox())
}

fn Simulator.run_publisher(edit self, subscriber: Subscriber, effects: [publisher.Effect]) {
  for effect in effects {
    match effect {
      :save(update) => {
        @outbox(subscriber).apply(update)
        @events.push(:publisher_saved(subscriber, update))
        if update is :hold(_) and not @scenario.no_clerk {
          @add_within(@scenario.clerk_time, :clerk_visit(subscriber))
        }
      }
      :send(request) => @send(:request(request))
      :set_timer(timer) => @agenda.add(timer.wait, :timer(timer))
    }
  }
}

fn Simulator.run_house(edit self, request: Request) {
  effects = house.receive(@disks.accounts.get_or_insert(request.subscriber, Account {}), request)
  for effect in effects {
    match effect {
      :save(account) => {
        @disks.accounts[request.subscriber] = account
        @events.push(:house_saved(request, account))
      }
      :send(reply) => @send(:reply(reply))
    }
  }
}

fn Simulator.send(edit self, take message: Message) {
  @events.push(:sent(message))
  trips = network.trips(@scenario, @agenda.now, edit @rng)
  if trips.is_empty() { @events.push(:lost(message)) }
  if trips.size > 1 { @events.push(:repeated(message)) }
  for trip in trips {
    if trip.is_delayed { @events.push(:delayed(message, trip.takes)) }
    @agenda.add(trip.takes, :arrival(message))
  }
}

fn Simulator.deliver(edit self, message: Message) {
  @events.push(:received(message))
  match message {
    :request(request) => @run_house(request)
    :reply(reply) => {
      @run_publisher(reply.subscriber, publisher.on_reply(@outbox(reply.subscriber), reply))
    }
  }
}
