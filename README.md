# Subscription Change Outbox

Simulated publishers relay a magazine's subscription starts, suspensions and address changes to a
fulfillment house. The network loses, delays and repeats messages, and the nodes crash. Each run is
audited against the rules in [NOTES.md](NOTES.md), and the same options always give the same run.

## Running it
Build it with `stet build`, which writes tmp/main.

    $ tmp/main
    seed        1
    changes     200 made, 192 applied, 8 withdrawn, 0 waiting
    rejections  26 in all, 18 corrected, 8 withdrawn
    flow        143 applied while another subscriber was held
    messages    741 sent, 143 lost, 59 repeated, 64 delayed, 37 found their node down
    crashes     14 at publishers, 6 at the house (1 between saving and replying)

    ok  no change is lost
    ok  no change takes effect twice
    ok  each subscriber's changes take effect in order
    ok  the house accepts just the valid changes, and its records are right
    ok  a rejected change holds up its subscriber until a clerk acts
    ok  everyone else's changes keep flowing

| To | Run |
|-|-|
| audit a thousand seeds | `tmp/main --runs 1000` |
| read what happened to one subscriber | `tmp/main --follow 2` |
| see everyone else finish while rejected changes stay held | `tmp/main --no-clerk` |
| see who is stuck, and why | `tmp/main --no-clerk --records` |
| run your own changes | `tmp/main --script day.txt --records` |
| make things much worse | `tmp/main --loss 70 --repeats 50 --delays 50 --crashes 200` |
| see the audit fail, because the disks lie | `tmp/main --dropped-saves 2` |
| list the options | `tmp/main --help` |

It exits with 0 if every rule held, 1 if one broke, and 2 for options or a script that it can't
use. A million changes take about 3 seconds and 200 MB, or 15 seconds and 650 MB with a million
subscribers.

A large drawn run needs a longer `--duration` to meet the faults. They stop when it's over, so with
`--changes 1000000` and the default 2 minutes, nearly every change crosses a sound network.

Here a change is rejected and corrected, and the house crashes before it can acknowledge the
correction:

    $ tmp/main --seed 3810 --subscribers 1 --changes 2 --duration 3s --crashes 1 --mistakes 40 --trace
       0.334  subscriber 1    publisher 1  saves change #1 (move to "606 Ash St")
       0.334  subscriber 1    publisher 1  sends request 1 (change #1)
       0.341  subscriber 1    house        gets request 1 (change #1)
       0.341  subscriber 1    house        rejects change #1 (move to "606 Ash St"): the subscription never started
       0.341  subscriber 1    house        sends reply 1 (rejected)
       0.346  subscriber 1    publisher 1  gets reply 1 (rejected)
       0.346  subscriber 1    publisher 1  holds the rejected change for a clerk
       2.711  subscriber 1    publisher 1  saves change #2 (move to "881 Birch St")
       3.200  subscriber 1    clerk        corrects the held change to (start at "606 Ash St")
       3.200  subscriber 1    publisher 1  sends request 2 (change #1)
       3.239  subscriber 1    house        gets request 2 (change #1)
       3.239  subscriber 1    house        applies change #1 (start at "606 Ash St"): now active at "606 Ash St"
       3.239                  house        CRASHES after saving, before it can reply
       3.368                  house        restarts with what it saved
       3.450  subscriber 1    publisher 1  sends request 2 (change #1)
       3.468  subscriber 1    house        gets request 2 (change #1)
       3.468  subscriber 1    house        sends reply 2 (applied)
       3.503  subscriber 1    publisher 1  gets reply 2 (applied)
       3.503  subscriber 1    publisher 1  takes the applied change out of the outbox
    ...

## Running your own changes
`--script FILE` takes the changes and the clerk's decisions from a file, and adds cancels and
outages:

    TIME SUBSCRIBER CHANGE
    TIME SUBSCRIBER cancel #K
    TIME clerk SUBSCRIBER #K correct CHANGE
    TIME clerk SUBSCRIBER #K withdraw
    TIME down house LENGTH
    TIME down publisher N LENGTH

CHANGE is `start ADDRESS`, `suspend` or `move ADDRESS`, and an address is the rest of the line,
trimmed. TIME, from the run's beginning, and LENGTH are written as for `--duration`. Spaces or tabs
separate words. Blank lines, and lines that begin with `#`, are skipped. Lines are taken in order of
time, and ties in the file's order.

- Subscribers are any numbers from 1. Each one's changes are #1, #2 and so on.
- A decision is carried out once its time has come, change #K is held and the publisher is up. If a
  correction is rejected, that change's next decision is used. A change with none left stays held,
  which breaks no rule. `--no-clerk` leaves every decision unused.
- A cancel takes change #K out of the outbox, if it's waiting behind a held change. The other
  changes keep their numbers, and the report counts it as cancelled. A cancel of a change that's
  held, gets through or is already cancelled is unused, as is a decision for a cancelled change.
  `--no-clerk` doesn't stop cancels.
- The order of the lines decides whether a cancel is in time, and the faults don't. It waits for a
  rejection that's still on its way, and goes ahead of any later decision, but not an earlier one.
- An outage takes the node down as a crash does, for at least LENGTH. Outages may overlap.
- Drawn faults still apply, by default until 2 minutes after the file's latest time or outage's end.
  `--duration` limits only them.
- A malformed line, a publisher that doesn't exist, a decision or cancel for a change that the file
  lacks, or a cancel that comes before its change is refused, and named by its line number.
- A damaged line is malformed, even if it's a comment. That's one that isn't UTF-8, or has a control
  character (U+0000 to U+001F, or U+007F to U+009F), which the refusal gives by its number. Tabs are
  allowed, and so is one CR just before an LF or the script's end. Lines are counted by their LFs.
- `--changes`, `--subscribers`, `--mistakes` and `--clerk-time` can't be used with a script.

`--records` replaces the report of one scripted or drawn run with where each subscriber ends up. If
a rule broke, it prints the usual report instead.

    $ cat day.txt
    0s 4 start 9 Elm St
    1s 4 start 1 Oak St
    2s 4 suspend
    3s 1 start 2 Ash St
    4s 1 move
    5s 7 start 3 Fir St
    6s clerk 4 #3 withdraw
    10m 7 move 4 Fir St
    $ tmp/main --script day.txt --records
    subscriber 1: active at "2 Ash St"
      held #2 (move to ""): the address is blank
    subscriber 4: active at "9 Elm St"
      held #2 (start at "1 Oak St"): the subscription is already active
      waiting #3 (suspend)
      unused decision on line 7
    subscriber 7: active at "4 Fir St"

A script of two million lines takes about 20 seconds and 1.4 GB. While the house is down, every
resend is simulated, so three days of that with 1,000 subscribers waiting take about 15 seconds. A
cancel costs more the further its change is from either end of the outbox. If one subscriber cancels
100,000 waiting changes in random order, that takes about 6 seconds, and 300,000 take 45.

## How it works
- A publisher saves each change in its subscriber's outbox. It sends only the oldest, as a
  **request** with a serial number, and resends it after 250 ms, then twice as long each time, up
  to 8 s.
- The house judges a request only if it has that subscriber's next serial. It saves the record, the
  serial and the verdict in one write, and then sends a **reply**. A repeat gets the saved verdict.
- A rejection puts a hold on that one outbox. A clerk's correction goes out under a new serial, so
  late copies of the rejected request and its reply do nothing.
- A change behind a hold has never been sent, so a cancel is one save, and the house isn't told.

The nodes' rules are in src/publisher.stet, src/outbox.stet, src/house.stet and
src/subscription.stet. They see only what's saved, and return a list of effects, which
src/simulator.stet may cut short with a crash. What they save is in src/disks.stet. src/audit.stet
checks a run with books of its own, and in src/flow.stet it follows each change from node to node. In
src/losses.stet it remembers what a disk dropped, so that a report can name it.

src/script.stet reads a script. Once a line's time has come, its change, cancel or decision waits
in src/backlog.stet until the publisher has saved it. The audit compares the run with the script in
src/fidelity.stet.

## What's proved
**The protocol.** src/protocol.stet runs those same rules and disks for any number of subscribers
and publishers on one network. It allows any loss, delay and repetition of messages, and crashes
before, between or after a step's effects. It assumes that a save is atomic and durable, and that
messages aren't altered. For every such run, and for each subscriber, whatever the others do:

- The changes that have taken effect are the subscriber's first changes, as the clerk and their
  cancels left them, in order, with none skipped or repeated. If the outbox is empty, they're all of
  them.
- Each of them was valid, and the house's record is exactly what they lead to. So nothing gets past
  an invalid change until a clerk corrects or withdraws it, unless it's cancelled before its turn.
- Only an invalid change is held, and only a held change can be corrected or withdrawn.
- A cancelled change never takes effect, and one that took effect is never cancelled. A cancel
  removes the change that it names if that's behind a held one and the publisher doesn't crash
  before the save. Otherwise it removes nothing.
- An outbox with changes and no hold always has a timer set to send the oldest. If neither node
  crashes, one request and one reply that get through are then enough to settle that change, or to
  hold it if it's invalid.

That proof has no clock, and a crashed node restarts at once. So it doesn't say when a timer fires,
a message gets through or a node comes back.

**The simulator's steps.** These are proved of the code that the command runs, one step at a time:

- A step for one subscriber leaves everyone else's outbox and record alone. A crash, an outage or a
  restart changes nobody's.
- Each request that's sent carries its subscriber's oldest unsettled change, and never a held one.

With honest disks, a node that's up and isn't about to crash does its part at once, whoever else is
held:

- The house judges a subscriber's next request against their record, and answers it or a repeat.
- A publisher adds one change to a caller's outbox, and saves the verdict that it's waiting for.
- It resends when a timer fires, unless it has crashed since setting the timer, or the run has given
  up after a minute with no progress and no outage of the house.
- A clerk's visit lifts a hold. In a script, that needs a decision that's due for the held change,
  with no earlier cancel waiting.
- A call to cancel carries out the subscriber's next cancel, if its change is behind a hold and the
  clerk has no earlier decision waiting for the held change.

With honest disks, wherever the publisher crashes, a step of a script is done whole or not at all:

- A call moves the subscriber's next change from the backlog to the outbox.
- A clerk's visit carries out the next decision for the held change, and uses up just that decision.
  It never goes ahead of the subscriber's next cancel, if that's earlier.
- A call to cancel uses up the subscriber's next cancel. It removes just the change that the cancel
  names if that's behind a hold, and otherwise nothing.

These proofs don't cover a whole run. They leave out two things:

- That each line of a script enters the backlog as written and in order, and stays until it's used.
  So it isn't proved that a decision or a cancel is never early, is used at most once, or goes to
  the change that the file names. The audit checks those on every run.
- That timers, arrivals, calls, visits and a script's lines are scheduled, and happen on time.
  That's only tested.

**The rules by themselves.** The house accepts exactly the valid changes, and gives a true reason
for each rejection. It never mails to a blank address, and never ends a suspension without a start.
A timer that sends a request asks for another, 250 ms to 8 s later, to send it again. The outboxes
that the disks list for a restart are exactly those with a request to send.

The compiler also checks that the simulator uses no real clock and no outside randomness.

## What's checked on every run
The audit checks the six rules above, with all the subscribers and publishers together. For the
last one, it checks each wait that NOTES.md lists under "keep flowing". It can't see a call or a
clerk's visit that's turned away, it doesn't time a message's trip, and it accepts any resend that
comes within 8 s.

In a scripted run it also checks that every change in the file is made, in its subscriber's order
and never early, and no other. Each decision has to be the next for the change that's held, and not
early, so none is used twice. A change may stay held only with no decision left, or no clerk.

A cancelled change may never be judged, or be left in the outbox. Each cancel has to be one that the
file gives for that change, not early, and of a change behind a hold. None may be passed over, or go
ahead of an earlier decision about the held change.

If a rule breaks because a disk lost something, the report names that subscriber's earliest loss,
even where a later line of the script would make up for it. NOTES.md has two exceptions.

| A disk lost | The rule is about | The report says |
|-|-|-|
| a change or a correction | lost changes | `change #K never took effect` |
| a withdrawal | holds | `change #K is still in the outbox after withdrawal` |
| a cancel | the house's records | `change #K is still in the outbox after cancellation` |

## What's only tested
- That a whole run is the same, event for event, with and without other subscribers' holds. This
  covers waits that the audit and the proofs can't see.
- That the simulator as a whole behaves like the proved protocol: its agenda, its network, its
  crashes, and the timers that it sets after a restart.
- That a subscriber who's turned away calls again, and that each message arrives on time.
- That a request has just one timer, that the wait between resends doubles, and that runs repeat.
- That with honest disks, a script's changes, decisions and cancels alone decide the records.
  Generated scripts, under generated faults, are compared with a plain model that has no nodes or
  network.
- Reading a script, that a decision or a cancel is carried out as soon as it can be, and how long an
  outage lasts.
- The audit itself, and the printed report and records. The tests give the audit wrong runs to catch,
  and check that with lying disks it fails just the drawn runs that did harm, with delays of up to
  weeks. For generated scripts, they check each BROKEN report's rule and words against the events.
