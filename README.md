# Subscription Change Outbox

A magazine's subscription starts, suspensions and address changes have to reach its fulfillment
house, the company that mails the issues. This program has the rules that get each change there
once and in order. It runs them in a simulator, where messages are lost, delayed and repeated and
machines crash, and it tells you whether the rules held. Use it to see how the design stands up to
those faults, or to find out where a day of your own changes would leave each subscriber.

## What happens in a run
Each subscriber belongs to one **publisher**, which saves their changes in an **outbox** and sends
them to the **house** one at a time. The publishers and the house are the **nodes**. The house keeps
a **record** of each subscription, and rejects a change that doesn't fit it, such as the suspension
of a subscription that never started.

A rejected change is **held** at the front of its outbox, and that subscriber's later changes wait
behind it. The hold lasts until a **clerk**, a simulated person at the publisher, makes a
**decision** to correct the change or withdraw it. Meanwhile the subscriber may **cancel** a change
that's waiting.

In a **drawn run**, the changes and decisions are drawn at random. In a **scripted run**, they come
from a file that you write, which may also have cancels and outages. Both kinds draw their faults
from a seed, so the same options always give the same run.

An **audit** watches each run, and stops it at the first broken rule. The design relies on **honest
disks**, which keep whatever is saved. To show that the audit can fail, you can ask for **lying
disks**, which drop some of their saves.

## Running it
Build the program with `stet build`, which writes tmp/main. With no options, it makes one drawn run.
Its report counts what happened, and then lists the six rules that the audit checked.

    $ tmp/main
    seed        1
    changes     200 made, 192 applied, 8 withdrawn, 0 waiting
    rejections  26 in all, 18 corrected, 8 withdrawn
    flow        143 applied while another subscriber was held
    messages    741 sent, 143 lost, 59 repeated, 64 delayed, 37 found their node down
    crashes     14 at publishers, 6 at the house (1 between saving and replying)

    ok  no change is lost
    ok  no change takes effect twice
    ok  each subscriber's changes take effect in order
    ok  the house accepts just the valid changes, and its records are right
    ok  a rejected change holds up its subscriber until a clerk acts
    ok  everyone else's changes keep flowing

| To | Run |
|-|-|
| audit a thousand seeds | `tmp/main --runs 1000` |
| read what happened to one subscriber | `tmp/main --follow 2` |
| see everyone else finish while rejected changes stay held | `tmp/main --no-clerk` |
| see who is stuck, and why | `tmp/main --no-clerk --records` |
| run your own changes | `tmp/main --script day.txt --records` |
| make things much worse | `tmp/main --loss 70 --repeats 50 --delays 50 --crashes 200` |
| see the audit fail, because the disks lie | `tmp/main --dropped-saves 2` |
| list the options | `tmp/main --help` |

It exits with 0 if every rule held, 1 if one broke, and 2 for options or a script that it can't use.
[NOTES.md](NOTES.md) has the rules in full, and says how a broken one is reported.

`--trace` prints every event. Here a change is rejected and corrected, and the house crashes before
it can acknowledge the correction. The publisher sends it again, and it still takes effect only
once.

    $ tmp/main --seed 3810 --subscribers 1 --changes 2 --duration 3s --crashes 1 --mistakes 40 \
        --trace | head -19
       0.334  subscriber 1    publisher 1  saves change #1 (move to "606 Ash St")
       0.334  subscriber 1    publisher 1  sends request 1 (change #1)
       0.341  subscriber 1    house        gets request 1 (change #1)
       0.341  subscriber 1    house        rejects change #1 (move to "606 Ash St"): the subscription never started
       0.341  subscriber 1    house        sends reply 1 (rejected)
       0.346  subscriber 1    publisher 1  gets reply 1 (rejected)
       0.346  subscriber 1    publisher 1  holds the rejected change for a clerk
       2.711  subscriber 1    publisher 1  saves change #2 (move to "881 Birch St")
       3.200  subscriber 1    clerk        corrects the held change to (start at "606 Ash St")
       3.200  subscriber 1    publisher 1  sends request 2 (change #1)
       3.239  subscriber 1    house        gets request 2 (change #1)
       3.239  subscriber 1    house        applies change #1 (start at "606 Ash St"): now active at "606 Ash St"
       3.239                  house        CRASHES after saving, before it can reply
       3.368                  house        restarts with what it saved
       3.450  subscriber 1    publisher 1  sends request 2 (change #1)
       3.468  subscriber 1    house        gets request 2 (change #1)
       3.468  subscriber 1    house        sends reply 2 (applied)
       3.503  subscriber 1    publisher 1  gets reply 2 (applied)
       3.503  subscriber 1    publisher 1  takes the applied change out of the outbox

## Running your own changes
`--script FILE` makes a scripted run. `--records` replaces the report of one scripted or drawn run
with where each subscriber ends up, unless a rule broke.

    $ cat > day.txt <<'END'
    0s 4 start 9 Elm St
    1s 4 start 1 Oak St
    2s 4 suspend
    3s 1 start 2 Ash St
    4s 1 move
    5s 7 start 3 Fir St
    6s clerk 4 #3 withdraw
    10m 7 move 4 Fir St
    END
    $ tmp/main --script day.txt --records
    subscriber 1: active at "2 Ash St"
      held #2 (move to ""): the address is blank
    subscriber 4: active at "9 Elm St"
      held #2 (start at "1 Oak St"): the subscription is already active
      waiting #3 (suspend)
      unused decision on line 7
    subscriber 7: active at "4 Fir St"

Two changes stay held, since the script has no decision about them. Its one decision is for a change
that never gets its turn.

### The script's format
Each line has one of these forms:

    TIME SUBSCRIBER CHANGE
    TIME SUBSCRIBER cancel #K
    TIME clerk SUBSCRIBER #K correct CHANGE
    TIME clerk SUBSCRIBER #K withdraw
    TIME down house LENGTH
    TIME down publisher N LENGTH

CHANGE is `start ADDRESS`, `suspend` or `move ADDRESS`, and an address is the rest of the line,
trimmed. TIME, from the run's beginning, and LENGTH are written as for `--duration`, such as `250ms`
or `1h30m`. Spaces or tabs separate words. Blank lines, and lines that begin with `#`, are skipped.
Lines are taken in order of time, and ties in the file's order. "Before" and "next" below go by that
order.

- Subscribers are any numbers from 1. Each one's changes are #1, #2 and so on, in that order.
- A decision may come before its change. It's carried out once its time has come, change #K is held
  and the publisher is up. If a correction is rejected, that change's next decision is used. A
  change with none left stays held, which breaks no rule.
- A cancel takes change #K out of the outbox, and the report counts it as cancelled. The other
  changes keep their numbers, and any decision for the cancelled one is unused.
- A cancel is used just if its change would be waiting behind a held one at the cancel's line, were
  messages instant and nodes never down. So it's unused if its change is held, gets through or is
  already cancelled. It waits for a rejection that's still on its way, and goes ahead of any later
  decision. An earlier decision that frees the change leaves the cancel unused, even if an outage
  kept the change waiting past the cancel's time.
- `--no-clerk` leaves every decision unused, and doesn't stop cancels.
- An outage takes the node down as a crash does, for at least LENGTH. Outages may overlap.
- Drawn faults still apply, by default until 2 minutes after the file's latest time or outage's end.
  `--duration` limits only them.
- A malformed line, a publisher that doesn't exist, a decision or cancel for a change that the file
  lacks, or a cancel that comes before its change is refused, and named by its line number.
- A damaged line is malformed, even if it's a comment. That's one that isn't UTF-8, or has a control
  character (U+0000 to U+001F, or U+007F to U+009F), which the refusal gives by its number. Tabs are
  allowed, and so is one CR just before an LF or the script's end. Lines are counted by their LFs.
- `--changes`, `--subscribers`, `--mistakes` and `--clerk-time` can't be used with a script.

## Size and speed
A million drawn changes take about 3 seconds and 200 MB, or 15 seconds and 650 MB with a million
subscribers. A large drawn run needs a longer `--duration` to meet the faults. They stop when it's
over, so with `--changes 1000000` and the default 2 minutes, nearly every change crosses a sound
network.

A script of two million lines takes about 20 seconds and 1.4 GB. While the house is down, every
resend is simulated, so three days of that with 1,000 subscribers waiting take about 15 seconds. A
cancel costs more the further its change is from either end of the outbox. If one subscriber cancels
100,000 waiting changes in random order, that takes about 6 seconds, and 300,000 take 45.

## How it works
- A publisher saves each change in its subscriber's outbox. It sends only the oldest, as a
  **request** with a serial number, and resends it after 250 ms, then twice as long each time, up
  to 8 s.
- The house judges a request only if it has that subscriber's next serial. It saves the record, the
  serial and the verdict in one write, and then sends a **reply**. A repeat gets the saved verdict.
- A rejection puts a hold on that one outbox. A clerk's correction goes out under a new serial, so
  late copies of the rejected request and its reply do nothing.
- A change behind a hold has never been sent, so a cancel is one save, and the house isn't told.

| In src/ | What's there |
|-|-|
| publisher.stet, outbox.stet, house.stet, subscription.stet | The nodes' rules see only what's saved, and return a list of effects. |
| disks.stet | This holds what the nodes have saved. |
| protocol.stet | This proves the protocol. The command doesn't use it. |
| simulator.stet, simulator/ | The simulator carries out the effects, may cut them short with a crash, and plays the people. |
| script.stet, backlog.stet | These read a script, and keep its lines from their time until they're carried out. |
| audit.stet, audit/ | The audit checks a run with books of its own, and calls none of the nodes' rules. |
| main.stet, tally.stet, timeline.stet, records.stet | These are the command, and its report, trace and records. |
| command/ | These are the tests of the whole command. Other tests lie beside the code that they check. |

After a change, run `stet prove --thorough` and `stet test --thorough --scripts`. The second also
runs test/run.sh, which tries the built program at large sizes.

## What's proved, and what's only tested
In short, it's proved that with honest disks the nodes' rules never skip, repeat or reorder a
change, whatever the network does and whoever crashes. Single steps of the simulator are proved too.
That a whole run gets everything done, and on time, isn't proved, but is left to the audit and the
tests. The audit itself, the reading of scripts and all that's printed are only tested.

### Proved of the nodes' rules
This proof covers any number of subscribers and publishers, any loss, delay and repetition of
messages, and a crash at any point. It assumes that a save is atomic and durable, and that messages
aren't altered. It has no clock, and a crashed node restarts at once, so it doesn't say when
anything happens. These hold for each subscriber, whatever the others do:

- The changes that have taken effect are the subscriber's first changes, as the clerk and their
  cancels left them, in order, with none skipped or repeated. If the outbox is empty, they're all of
  them.
- Each of them was valid, and the house's record is exactly what they lead to. So nothing gets past
  an invalid change until a clerk corrects or withdraws it, unless it's cancelled before its turn.
- Only an invalid change is held, and only a held change can be corrected or withdrawn.
- A cancelled change never takes effect, and one that took effect is never cancelled. A cancel
  removes the change that it names if that's behind a held one and the publisher doesn't crash
  before the save. Otherwise it removes nothing.
- An outbox with changes and no hold always has a timer set to send the oldest. If neither node
  crashes, one request and one reply that get through are then enough to settle that change, or to
  hold it if it's invalid.
- The house accepts exactly the valid changes, and gives a true reason for each rejection. It never
  mails to a blank address, and never ends a suspension without a start.
- A timer that sends a request asks for another, 250 ms to 8 s later. The outboxes that the disks
  list for a restart are exactly those with a request to send.

### Proved of each step of the simulator
- A step for one subscriber leaves everyone else's outbox and record alone. A crash, an outage or a
  restart changes nobody's.
- Each request carries its subscriber's oldest unsettled change, and never a held one.
- With honest disks, a node that's up and isn't about to crash does its part at once, whoever else
  is held. The house judges the next request, and answers it or a repeat. A publisher saves a new
  change, the verdict that it's waiting for, and a decision or a cancel whose turn has come. It
  resends when a timer fires, unless it has crashed since setting it, or the run has given up
  after a minute with no progress.
- With honest disks, wherever the publisher crashes, a script's change, decision or cancel is
  carried out whole or not at all, and is the next of its kind that's waiting. A decision never goes
  ahead of the subscriber's next cancel, if that's earlier. A cancel removes just the change that it
  names if that's behind a hold, and otherwise nothing.

These proofs don't say that the steps are scheduled, or that a script's lines come to wait as
written and in order. The compiler checks that a run uses no real clock and no outside randomness.

### Checked on every run
The audit checks the six rules of the report. For the last one, it checks each wait that NOTES.md
lists under "keep flowing". It can't see a subscriber or a clerk who's turned away, it doesn't time
a message's trip, and it accepts any resend that comes within 8 s.

In a scripted run, it also checks that each change, decision and cancel is the script's next, isn't
early, is used at most once and isn't passed over. It checks that a cancelled change was behind a
hold, and is never judged or left in the outbox.

### Only tested
- A whole run is the same, event for event, when it's repeated, and with or without other
  subscribers' holds. That covers waits that the audit and the proofs can't see.
- The simulator as a whole behaves like the proved protocol. Messages, calls, decisions, cancels and
  restarts come on time, and anyone who's turned away comes again.
- A request has just one timer, and the wait between its resends doubles.
- With honest disks, a script's changes, decisions and cancels alone decide the records. Generated
  scripts, under generated faults, are compared with a plain model that has no nodes or network.
- The audit catches the wrong runs that the tests give it. With lying disks, it fails just the drawn
  runs that did harm, with delays of up to weeks, and its reports of generated scripts are true.
- Scripts are read or refused as described above, and the report, trace and records are right.
