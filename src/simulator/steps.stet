// A node's steps. Its rules return effects, and this carries them out on its disk, its timers and
// the network.
part of simulator

// Once the faults and the house's outages are over, sound nodes never resend for this long with
// nothing to show for it. So the simulator then lets their timers lapse, and the audit finds what
// was left undone.
const patience = 1m

// Carries out a step's effects, as far as the publisher gets. Returns whether it saved anything.
fn Simulator.run_publisher(
  edit self,
  subscriber: Subscriber,
  effects: [publisher.Effect],
) -> ignorable Bool {
  proved require publisher.are_about(effects, subscriber, @outbox(subscriber))

  claim spares_others(old @disks, @disks, subscriber)
  claim if effects.all(effect => effect is not :save(_)) { identical(@disks, old @disks) }
  claim has_carried_out(old self, self, subscriber, effects, effects.size)
  claim tells_of_save(old self, self, subscriber, effects, result)

  node = @node_of(subscriber)
  if not @machine(node).is_up { return false }
  crash_after = @choose_crash(node, effects.size)
  var has_saved = false
  for at, effect in effects[..crash_after else effects.size] {
    invariant if at == 0 { identical(@disks, old @disks) }
    invariant has_carried_out(old self, self, subscriber, effects, at)
    invariant tells_of_save(old self, self, subscriber, effects, has_saved)

    match effect {
      :save(update) => {
        @save_outbox(subscriber, update)

        // Left until after the step, this would draw in another order, and alter what a seed gives.
        if update is :hold(_) { @announce_hold(subscriber) }
        has_saved = true
      }
      :send(request) => @send(:request(request))
      :set_timer(timer) => @agenda.add(timer.wait, :timer(timer, @machine(node).crashes_so_far))
    }
  }

  if crash_after is some(done) { @crash(node, crash_point(done, effects.size, has_saved)) }
  has_saved
}

fn Simulator.save_outbox(edit self, subscriber: Subscriber, update: Update) {
  proved require can_update(@outbox(subscriber), update)

  @events.push(:publisher_saved(subscriber, update))
  if @disk_keeps_save(@node_of(subscriber), subscriber) {
    @disks.save_outbox(@scenario.publisher_of(subscriber), subscriber, update)
  }
}

fn Simulator.run_house(edit self, request: Request) {
  claim answers_request(old self, self, request)
  claim spares_others(old @disks, @disks, request.subscriber)

  effects = house.receive(@disks.account(request.subscriber), request)
  crash_after = @choose_crash(:house, effects.size)
  var has_saved = false
  for at, effect in effects[..crash_after else effects.size] {
    invariant if (old self).is_working(:house) and at > 0 and effects[0] is :save(account) {
      @disks.account(request.subscriber) == account
    }

    invariant if at == 0 or effects is [:send(_)] { identical(@disks, old @disks) }
    invariant if at > 0 and effects[at - 1] is :send(reply) { @events.has(:sent(:reply(reply))) }

    match effect {
      :save(account) => {
        @events.push(:house_saved(request, account))
        if @disk_keeps_save(:house, request.subscriber) {
          @disks.save_account(request.subscriber, account)
        }

        has_saved = true
      }
      :send(reply) => @send(:reply(reply))
    }
  }

  if crash_after is some(done) { @crash(:house, crash_point(done, effects.size, has_saved)) }
}

// The protocol depends on honest disks. A dishonest one is here to show that the audit can fail.
fn Simulator.disk_keeps_save(edit self, node: Node, subscriber: Subscriber) -> Bool {
  @last_progress = @agenda.now
  is_dropped = @scenario.dropped_saves > 0
    and @scenario.has_faults_at(@agenda.now)
    and @rng.below(100) < @scenario.dropped_saves
  if is_dropped { @events.push(:save_dropped(node, subscriber)) }
  not is_dropped
}

fn Simulator.fire(edit self, timer: Timer, crashes_so_far: Int) {
  claim resends(old self, self, timer, crashes_so_far)
  claim spares_others(old @disks, @disks, timer.subscriber)

  // A timer doesn't survive a crash.
  if crashes_so_far != @machine(@node_of(timer.subscriber)).crashes_so_far { return }
  is_overdue = @agenda.now > max(@scenario.duration, @last_progress) + patience
  if is_overdue and @agenda.now > @machine(:house).outage_end + patience { return }
  @run_publisher(timer.subscriber, publisher.on_timer(@outbox(timer.subscriber), timer))
}

fn Simulator.send(edit self, take message: Message) {
  // A request carries the oldest change of the subscriber that it names, and never a held one.
  proved require if message is :request(request) {
    publisher.carries(request, @outbox(request.subscriber))
  }

  claim @events.has(:sent(message))

  @events.push(:sent(message))
  trips = network.trips(@scenario, @agenda.now, edit @rng)
  if trips.is_empty() { @events.push(:lost(message)) }
  if trips.size > 1 { @events.push(:repeated(message)) }
  for trip in trips {
    if trip.delay is some(delay) { @events.push(:delayed(message, delay)) }
    @agenda.add(trip.takes, :arrival(message))
  }
}

fn Simulator.deliver(edit self, message: Message) {
  claim if message is :request(request) { answers_request(old self, self, request) }
  claim if message is :reply(reply) { takes_verdict(old self, self, reply) }
  claim spares_others(old @disks, @disks, message.subscriber())

  if not @machine(message.receiver(@scenario)).is_up {
    @events.push(:missed(message))
    return
  }

  @events.push(:received(message))
  match message {
    :request(request) => @run_house(request)
    :reply(reply) => {
      @run_publisher(reply.subscriber, publisher.on_reply(@outbox(reply.subscriber), reply))
    }
  }
}
