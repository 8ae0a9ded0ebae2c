# Notes

## Rules that must always hold
1. **No change is lost.** Once my publisher has saved a valid change, it takes effect, whatever is
   lost and whoever crashes, unless I cancel it.
2. **No change takes effect twice,** even if the house crashes before it acknowledges it.
3. **My changes take effect in the order that I made them.**
4. **The house's record of me is right.** It accepts each valid change, and rejects each other one
   without touching my record.
5. **A rejected change holds up my later ones** until a clerk corrects or withdraws it, and what
   the clerk replaced or withdrew never takes effect.
6. **Somebody else's rejected change never holds up mine.**
7. **A run can be repeated.** The same options give the same run, event for event.
8. **With honest disks, my script's changes, decisions and cancels alone decide what `--records`
   prints,** whatever the seed, the network, the crashes and the outages.
9. **A script's decision is used at most once,** never early, and only on the change that it names.
10. **A cancelled change never takes effect,** whoever crashes.
11. **A cancel is never carried out before its time,** and removes only the change that it names.
12. **A script with a damaged line is refused,** and none of it is run.
13. **A run whose dropped saves did no harm passes the audit,** however long the delays. One where
    they did harm fails. It's harm if a change, a cancel or a decision is lost, a change is repeated
    or stuck, or a record ends up wrong.
14. **What a BROKEN report says is true of the run,** and it never blames a proper cancel or
    decision.

Rules 1 to 7 hold for drawn and scripted runs alike.

## Other rules
### Changes and clerks
- A start resumes a suspended subscription, at the address that the start gives.
- The house rejects a suspension or an address change for a subscription that never started, a start
  of an active subscription, a second suspension, and a blank address. It accepts an address change
  during a suspension.
- Subscribers and publishers are numbered from 1, and subscribers are dealt out to the publishers in
  turn.
- A change is "made" when its publisher has saved it. A subscriber or a clerk who finds the
  publisher down, or is cut off before the save, tries again later. In a script, that's as soon as
  it restarts.
- A clerk may put any change in place of a rejected one, even a start in place of a suspension. A
  drawn clerk sees only the rejected change and the reason, may withdraw a change that could be
  corrected, and may make a correction that's rejected.
- A subscriber doesn't hear of a clerk's decision, so one mistake can lead to further rejections.
- Changes "keep flowing" if one that isn't held waits only for its subscriber's earlier changes,
  the network or a node that's down:
  - A publisher that's up sends it as soon as its turn comes, and then at least every 8 s.
  - Each message that isn't lost arrives, and only a node that's down misses one.
  - Unless it crashes, the house at once judges the request and answers it, or a repeat of it, and
    the publisher at once saves the verdict.
  - Only held outboxes have anything left at the end, and only with `--no-clerk`, or if the script
    has no decision left for the held change.

### Faults and limits
- Drawn first calls and drawn faults fall within `--duration`, even if a backlog is left. The run
  then goes on, with a sound network and honest disks, until nothing is left to happen. A call
  that's made again may come after the duration.
- A message takes 5 to 50 ms, plus its delay if it has one. One that reaches a node that's down is
  gone.
- A drawn crash waits for its node's next step that does anything, so a node's last one may come
  after the duration, or never. Those that come due together merge, so `--crashes` is an upper limit
  on them.
- A crashed node is down for up to 3 s, or until its outages end if that's later, and loses its
  timers. A publisher that restarts resends at once.
- An outage shows in the trace and the report as a crash. One that finds its node down only keeps it
  down, and isn't counted.
- After the duration, a minute with no save, restart or outage of the house ends the resending, so
  that a broken run ends too.
- A run that would pass 30,000 simulated years is refused, with exit code 2.
- `--changes` and `--crashes` have no limit, and all are planned at the start, so a billion of
  either uses up the machine's memory.

### Reports
- The audit stops at the first broken rule, and `--runs` stops at that seed. The counts cover
  everything before the event that broke it.
- A cancelled change that comes back, or a cancel that's passed over with no loss to explain it,
  breaks the rule about the house's records. A cancel that the script doesn't call for loses a
  change. One of a change that isn't behind a hold, or that goes ahead of an earlier decision,
  breaks the rule about holds.
- With `--script`, `--follow` takes any subscriber, even one who isn't in the file.
- With `--trace` or `--follow`, the records come after the events and a blank line, as the report
  does. They list everyone, whoever is followed.

### Lying disks
- After a dropped save, the audit doesn't expect the nodes to act at once for that subscriber, and
  the house may reject the same request again, which counts as one rejection.
- A rejection that the house forgets loses no change. If it leaves a correction or the next change
  stuck, the report says that that one never took effect.
- The report names a subscriber's earliest loss in place of whatever it led to, even where a later
  line of the script would make up for it. The earliest is the first to happen, whatever its
  change's number. Two things are reported as they happen instead: a change that the house applies
  again, having lost it, and a cancelled one that reaches the house.

| A disk lost | The rule is about | The report says |
|-|-|-|
| a change or a correction | lost changes | `change #K never took effect` |
| a withdrawal | holds | `change #K is still in the outbox after withdrawal` |
| a cancel | the house's records | `change #K is still in the outbox after cancellation` |

### Reading a script
- A script may begin with a byte order mark. Any line may be indented, even a comment. A `#` later
  in a line starts no comment.
- TIME and LENGTH are one word each, so `1m30s` and not `1m 30s`. A subscriber, a publisher and K
  are plain digits, from 1 to 2^63 - 1.
- A refusal names the first line that's malformed or has no such publisher. Only if there's none
  does it name the first decision or cancel for a change that the file lacks, or cancel that comes
  before its change.
