# Subscription Change Outbox

Simulated publishers relay a magazine's subscription starts, suspensions and address changes to a
fulfillment house. The network loses, delays and repeats messages, and the nodes crash. Each run is
audited against the rules in [NOTES.md](NOTES.md), and the same options always give the same run.

## Running it
Build it with `stet build`, which writes tmp/main.

    $ tmp/main
    seed        1
    changes     200 made, 192 applied, 8 withdrawn, 0 waiting
    rejections  26 in all, 18 corrected, 8 withdrawn
    flow        143 applied while another subscriber was held
    messages    741 sent, 143 lost, 59 repeated, 64 delayed, 37 found their node down
    crashes     14 at publishers, 6 at the house (1 between saving and replying)

    ok  no change is lost
    ok  no change takes effect twice
    ok  each subscriber's changes take effect in order
    ok  the house accepts just the valid changes, and its records are right
    ok  a rejected change holds up its subscriber until a clerk acts
    ok  everyone else's changes keep flowing

| To | Run |
|-|-|
| audit a thousand seeds | `tmp/main --runs 1000` |
| read what happened to one subscriber | `tmp/main --follow 2` |
| see everyone else finish while rejected changes stay held | `tmp/main --no-clerk` |
| see who is stuck, and why | `tmp/main --no-clerk --records` |
| make things much worse | `tmp/main --loss 70 --repeats 50 --delays 50 --crashes 200` |
| see the audit fail, because the disks lie | `tmp/main --dropped-saves 2` |
| list the options | `tmp/main --help` |

It exits with 0 if every rule held, 1 if one broke, and 2 for options that it can't use. A million
changes take about 3 seconds and 200 MB, or 15 seconds and 650 MB with a million subscribers.

Here a change is rejected and corrected, and the house crashes before it can acknowledge the
correction:

    $ tmp/main --seed 3810 --subscribers 1 --changes 2 --duration 3s --crashes 1 --mistakes 40 --trace
       0.334  subscriber 1    publisher 1  saves change #1 (move to "606 Ash St")
       0.334  subscriber 1    publisher 1  sends request 1 (change #1)
       0.341  subscriber 1    house        gets request 1 (change #1)
       0.341  subscriber 1    house        rejects change #1 (move to "606 Ash St"): the subscription never started
       0.341  subscriber 1    house        sends reply 1 (rejected)
       0.346  subscriber 1    publisher 1  gets reply 1 (rejected)
       0.346  subscriber 1    publisher 1  holds the rejected change for a clerk
       2.711  subscriber 1    publisher 1  saves change #2 (move to "881 Birch St")
       3.200  subscriber 1    clerk        corrects the held change to (start at "606 Ash St")
       3.200  subscriber 1    publisher 1  sends request 2 (change #1)
       3.239  subscriber 1    house        gets request 2 (change #1)
       3.239  subscriber 1    house        applies change #1 (start at "606 Ash St"): now active at "606 Ash St"
       3.239                  house        CRASHES after saving, before it can reply
       3.368                  house        restarts with what it saved
       3.450  subscriber 1    publisher 1  sends request 2 (change #1)
       3.468  subscriber 1    house        gets request 2 (change #1)
       3.468  subscriber 1    house        sends reply 2 (applied)
       3.503  subscriber 1    publisher 1  gets reply 2 (applied)
       3.503  subscriber 1    publisher 1  takes the applied change out of the outbox
    ...

## How it works
- A publisher saves each change in its subscriber's outbox. It sends only the oldest, as a
  **request** with a serial number, and resends it after 250 ms, then twice as long each time, up
  to 8 s.
- The house judges a request only if it has that subscriber's next serial. It saves the record, the
  serial and the verdict in one write, and then sends a **reply**. A repeat gets the saved verdict.
- A rejection puts a hold on that one outbox. A clerk's correction goes out under a new serial, so
  late copies of the rejected request and its reply do nothing.

The nodes' rules are in src/publisher.stet, src/outbox.stet, src/house.stet and
src/subscription.stet. They see only what's saved, and return a list of effects, which
src/simulator.stet may cut short with a crash. What they save is in src/disks.stet. src/audit.stet
checks a run with books of its own, and in src/flow.stet it follows each change from node to node.

## What's proved
**The protocol.** src/protocol.stet runs those same rules and disks for any number of subscribers
and publishers on one network. It allows any loss, delay and repetition of messages, and crashes
before, between or after a step's effects. It assumes that a save is atomic and durable, and that
messages aren't altered. For every such run, and for each subscriber, whatever the others do:

- The changes that have taken effect are the subscriber's first changes, as the clerk left them, in
  order, with none skipped or repeated. If the outbox is empty, they're all of them.
- Each of them was valid, and the house's record is exactly what they lead to. So nothing gets past
  an invalid change until a clerk corrects or withdraws it.
- Only an invalid change is held, and only a held change can be corrected or withdrawn.
- An outbox with changes and no hold always has a timer set to send the oldest. One request and one
  reply that get through are then enough to settle that change, or to hold it if it's invalid.

That proof has no clock, so it doesn't say when a timer fires or a message gets through.

**The simulator's steps.** These are proved of the code that the command runs, one step at a time:

- A step for one subscriber leaves everyone else's outbox and record alone. A crash or a restart
  changes nobody's.
- Each request that's sent carries the oldest change in the outbox of the subscriber that it names,
  and that outbox isn't held.
- Whoever else is held, a node does its part within the step, if it's up, isn't about to crash and
  has an honest disk. The house judges the next request against that subscriber's record, and
  answers it or a repeat of it. A publisher adds one change to a caller's outbox, saves the verdict
  that it's waiting for, and lifts a hold when a clerk visits. It resends when a timer fires, unless
  it has crashed since, or the run has given up after a minute with no progress.

These stop at the simulator's agenda. That timers, arrivals and visits are put on it, and come off
it on time, is only tested.

**The rules by themselves.** The house accepts exactly the valid changes, and gives a true reason
for each rejection. It never mails to a blank address, and never ends a suspension without a start.
A timer that sends a request asks for another, 250 ms to 8 s later, to send it again. The outboxes
that the disks list for a restart are exactly those with a request to send.

The compiler also checks that the simulator uses no real clock and no outside randomness.

## What's checked on every run
The audit checks the six rules above, with all the subscribers and publishers together. For the
last one, it checks each wait that NOTES.md lists under "keep flowing". It can't see a call or a
clerk's visit that's turned away, it doesn't time a message's trip, and it accepts any resend that
comes within 8 s.

## What's only tested
- That a whole run is the same, event for event, with and without other subscribers' holds. This
  covers waits that the audit and the proofs can't see.
- That the simulator as a whole behaves like the proved protocol: its agenda, its network, its
  crashes, and the timers that it sets after a restart.
- That a subscriber who's turned away calls again, and that each message arrives on time.
- That a request has just one timer, that the wait between resends doubles, and that runs repeat.
- The audit itself, and the printed report. The tests give the audit wrong runs to catch, and check
  that with lying disks it fails just the runs that did harm.
