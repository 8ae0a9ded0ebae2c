// What people do in a scripted run. Once a line's time has come, it waits in the backlog until the
// publisher has saved it.
part of simulator

fn Simulator.plan_lines(edit self, script: Script) {
  agenda.check_reachable(script.end())  // Or it might resend for ages before it found out.
  for line in script.lines { @agenda.add(line.at, :line(Frozen.of(line))) }
}

fn Simulator.take_line(edit self, line: Line) {
  match line.action {
    :change(subscriber, change) => {
      @backlog.add_change(subscriber, change)
      @take_call(subscriber)
    }
    :decision(subscriber, change_number, resolution) => {
      decision = ScriptedDecision { at: line.at, line_number: line.number, resolution }
      @hand_to_clerk(subscriber, change_number, decision)
    }
    :cancel(subscriber, change_number) => {
      cancel = ScriptedCancel { at: line.at, line_number: line.number, change_number }
      @backlog.add_cancel(subscriber, cancel)
      @take_cancel(subscriber)
    }
    :outage(node, length) => @begin_outage(node, length)
  }
}

// Whichever line the call was for, it makes the oldest change that's due. So calls that have to be
// made again can't get the changes out of order.
fn Simulator.make_scripted_change(edit self, subscriber: Subscriber) {
  change = @backlog.next_change(subscriber) else panic("each change that's due has one call")
  if @run_publisher(subscriber, publisher.on_change(subscriber, @outbox(subscriber), change)) {
    @backlog.remove_change(subscriber)
    @call_to_cancel(subscriber)
  } else {
    @wait_for_restart(subscriber, :call(subscriber))
  }
}

fn Simulator.call_to_cancel(edit self, subscriber: Subscriber) {
  if @backlog.next_cancel(subscriber) is not none { @agenda.add(0s, :cancel_call(subscriber)) }
}

// A subscriber calls about their oldest cancel that's due. If it has to wait for a hold, or for its
// change to be made, that save will have them call again.
fn Simulator.take_cancel(edit self, subscriber: Subscriber) {
  claim carries_out_cancel(old self, self, subscriber)
  claim uses_one_cancel(old self, self, subscriber)
  claim spares_others(old @disks, @disks, subscriber)

  outbox = @outbox(subscriber)
  if outbox.hold is none { return }
  cancel = @backlog.cancel_in_turn(subscriber, outbox.queue[0].number) else return
  if cancel.change_number > outbox.made { return }
  effects = publisher.on_cancel(outbox, cancel.change_number)
  if effects.is_empty() {
    @backlog.leave_unused(subscriber, :cancel, cancel.line_number)
  } else if not @run_publisher(subscriber, effects) {
    @wait_for_restart(subscriber, :cancel_call(subscriber))
    return
  }

  @backlog.remove_cancel(subscriber)
  @call_to_cancel(subscriber)
  @send_for_clerk(subscriber)
}

// If no decision about the held change is due, the line that gives one will bring the clerk back.
// So will an earlier cancel, once it has been dealt with.
fn Simulator.use_scripted_decision(edit self, subscriber: Subscriber, held_number: Int) {
  if @backlog.cancel_in_turn(subscriber, held_number) is not none { return }
  decision = @backlog.next_decision(subscriber, held_number) else return
  if @resolve(subscriber, decision.resolution) {
    @backlog.remove_decision(subscriber, held_number)
  } else {
    @wait_for_restart(subscriber, :clerk_visit(subscriber))
  }
}

fn Simulator.wait_for_restart(edit self, subscriber: Subscriber, take happening: Happening) {
  @turned_away.get_or_insert(@node_of(subscriber), []).push(happening)
}

fn Simulator.recall_turned_away(edit self, restarted: Node) {
  waiting = @turned_away.swap_remove(restarted) else return
  for happening in take waiting { @agenda.add(0s, happening) }
}
