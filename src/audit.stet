// Checks a run against the rules in NOTES.md, event by event.
//
// It keeps books of its own, and on purpose calls none of the nodes' rules and never works out
// a serial. Otherwise one slip could be in both the nodes and their audit.
part audit/ledger, audit/flow, audit/fidelity, audit/losses

import ./disks { Disks }
import ./events { Event, Node }
import ./house { Account }
import ./messages { Entry, Request, Serial, Subscriber }
import ./outbox { Resolution, Update }
import ./scenario { Scenario }
import ./script { Script }
import ./subscription { Change, Subscription }

pub table Rule | statement: Str {
  none_lost    | "no change is lost"
  only_once    | "no change takes effect twice"
  in_order     | "each subscriber's changes take effect in order"
  right_record | "the house accepts just the valid changes, and its records are right"
  held_up      | "a rejected change holds up its subscriber until a clerk acts"
  others_flow  | "everyone else's changes keep flowing"
}

pub data Violation { rule: Rule, subscriber: Subscriber, detail: Text }

pub type Audit {
  scenario: Scenario,
  wishes: Map<Subscriber, Wishes>?,  // A drawn run has none.
  ledgers: Map<Subscriber, Ledger> = Map(),
  // Each publisher's subscribers who may be waiting for it. A crash clears out those who aren't.
  served: Map<Node, Set<Subscriber>> = Map(),
  down: Set<Node> = Set(),
  duty: Duty? = none,
  at_stake: Loss? = none,  // What's lost if the latest save is dropped.
  first_losses: Map<Subscriber, Loss> = Map(),
}

pub fn Audit.new(scenario: Scenario, script: Script? = none) -> Audit {
  Audit { scenario, wishes: script.map(given => wishes_in(given)) }
}

// Fails at the first event that breaks a rule.
pub fn Audit.watch(edit self, now: Duration, event: Event) {
  @check_duty(now, event)
  @watch_nodes(now, event)
  @watch_disks(event)
  @watch_script(now, event)
  edit ledger = @ledger(event.subscriber() else return)
  match event {
    :publisher_saved(_, update) => ledger.publisher_saved(now, update) catch Violation(found) {
      fail @traced(found)
    }
    :house_saved(request, account) => ledger.judged(request, account)
    // No fault excuses a wrong save.
    :sent(_) | :lost(_) | :repeated(_) | :delayed(_, _) | :received(_) | :missed(_) => {}
    :save_dropped(_, _) | :crashed(_, _) | :restarted(_) => {}
  }

  ledger.watch_messages(now, event)
  @duty = ledger.advance(now, event)
}

// Compares the books with what's on the disks when the run is over.
pub fn Audit.finish(self, disks: Disks) {
  @finish_flow()
  {
    @finish_script()
    @finish_ledgers(disks)
  } catch Violation(found) {
    fail @traced(found)
  }
}

fn Audit.finish_ledgers(self, disks: Disks) {
  for subscriber, ledger in @ledgers {
    if ledger.owed.first() is some(entry)
        and (not ledger.is_held or @expects_clerk(subscriber, entry.number)) {
      fail Loss { number: entry.number }.violation(subscriber)
    }

    outbox = disks.outboxes.get(@scenario.publisher_of(subscriber))?.get(subscriber)
    ledger.check_left_over(outbox?.queue else Deque())

    if (disks.accounts.get(subscriber)?.record else Subscription.not_started) != ledger.record {
      fail ledger.violation(:right_record, "the house's disk ends with the wrong record")
    }
  }
}

fn Audit.ledger(edit self, subscriber: Subscriber) -> edit Ledger {
  @ledgers.get_or_insert(subscriber, Ledger { subscriber })
}
