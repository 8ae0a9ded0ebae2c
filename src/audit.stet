// Checks a run against the rules in NOTES.md, event by event.
//
// It keeps books of its own, and on purpose calls none of the nodes' rules and never works out
// a serial. Otherwise one slip could be in both the nodes and their audit.
part audit/ledger, audit/flow, audit/fidelity, audit/losses

import ./disks { Disks }
import ./events { Event, Node }
import ./house { Account }
import ./messages { Entry, Request, Serial, Subscriber }
import ./outbox { Resolution, Update }
import ./scenario { Scenario }
import ./script { Script }
import ./subscription { Change, Subscription }

pub table Rule | statement: Str {
  none_lost    | "no change is lost"
  only_once    | "no change takes effect twice"
  in_order     | "each subscriber's changes take effect in order"
  right_record | "the house accepts just the valid changes, and its records are right"
  held_up      | "a rejected change holds up its subscriber until a clerk acts"
  others_flow  | "everyone else's changes keep flowing"
}

pub data Violation { rule: Rule, subscriber: Subscriber, detail: Text }

pub type Audit {
  scenario: Scenario,
  wishes: Map<Subscriber, Wishes>?,  // A drawn run has none.
  ledgers: Map<Subscriber, Ledger> = Map(),
  // Each publisher's subscribers who may be waiting for it. A crash clears out those who aren't.
  served: Map<Node, Set<Subscriber>> = Map(),
  down: Set<Node> = Set(),
  duty: Duty? = none,
  losses: Losses = Losses {},
}

pub fn Audit.new(scenario: Scenario, script: Script? = none) -> Audit {
  Audit { scenario, wishes: script.map(given => wishes_in(given)) }
}

// Fails at the first event that breaks a rule. If it breaks several, the first check to fail gives
// the report. `Losses.explain` says why only some findings go through it, here and in `finish`.
pub fn Audit.watch(edit self, now: Duration, event: Event) {
  // The duty that the last event left has to be checked before this one leaves another.
  @check_duty(now, event)
  @watch_nodes(now, event)

  // The script is compared with the ledger as it stands before the event is entered.
  @watch_script(now, event)

  subscriber = event.subscriber() else return
  edit ledger = @ledgers.get_or_insert(subscriber, Ledger { subscriber })
  match event {
    :publisher_saved(_, update) => {
      @losses.at_stake = ledger.publisher_saved(now, update) catch Violation(found) {
        fail @losses.explain(found)
      }
    }
    :house_saved(request, account) => @losses.at_stake = ledger.house_saved(request, account)
    :save_dropped(_, _) => {
      ledger.has_disk_lied = true
      @losses.drop_latest_save(subscriber)
    }
    // These leave the books alone, so no fault excuses a wrong save.
    :sent(_) | :lost(_) | :repeated(_) | :delayed(_, _) | :received(_) | :missed(_) => {}
    :crashed(_, _) | :restarted(_) => {}
  }

  @duty = ledger.follow(now, event)
}

// Compares the books with the script and the disks when the run is over.
pub fn Audit.finish(self, disks: Disks) {
  @finish_flow()
  {
    @finish_script()
    @finish_ledgers(disks)
  } catch Violation(found) {
    fail @losses.explain(found)
  }
}

fn Audit.finish_ledgers(self, disks: Disks) {
  for subscriber, ledger in @ledgers {
    if ledger.owed.first() is some(entry)
        and (not ledger.is_held or @expects_clerk(subscriber, entry.number)) {
      fail never_took_effect(subscriber, entry.number)
    }

    outbox = disks.outboxes.get(@scenario.publisher_of(subscriber))?.get(subscriber)
    ledger.check_left_over(outbox?.queue else Deque())

    if (disks.accounts.get(subscriber)?.record else Subscription.not_started) != ledger.record {
      fail ledger.violation(:right_record, "the house's disk ends with the wrong record")
    }
  }
}
