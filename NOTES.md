# Notes

## Rules that must always hold
1. **No change is lost.** Once my publisher has saved a valid change, it takes effect, whatever is
   lost and whoever crashes, unless I cancel it.
2. **No change takes effect twice,** even if the house crashes before it acknowledges it.
3. **My changes take effect in the order that I made them.**
4. **The house's record of me is right.** It accepts each valid change, and rejects each other one
   without touching my record.
5. **A rejected change holds up my later ones** until a clerk corrects or withdraws it, and what
   the clerk replaced or withdrew never takes effect.
6. **Somebody else's rejected change never holds up mine.**
7. **A run can be repeated.** The same options give the same run, event for event.
8. **With honest disks, my script's changes, decisions and cancels alone decide what `--records`
   prints,** whatever the seed, the network, the crashes and the outages.
9. **A script's decision is used at most once,** never early, and only on the change that it names.
10. **A cancelled change never takes effect,** whoever crashes.
11. **A cancel is never carried out before its time,** and removes only the change that it names.
12. **A script with a damaged line is refused,** and none of it is run.
13. **A run whose dropped saves did no harm passes the audit,** however long the delays. One where
    they did harm fails.
14. **What a BROKEN report says is true of the run,** and it never blames a proper cancel or
    decision.

Rules 1 to 7 hold for drawn and scripted runs alike.

## Other rules
- A start resumes a suspended subscription, at the address that the start gives.
- The house rejects a suspension or an address change for a subscription that never started, a start
  of an active subscription, a second suspension, and a blank address. It accepts an address change
  during a suspension.
- A change is "made" when its publisher has saved it. A subscriber who finds the publisher down, or
  whose call is cut off before the save, calls again later.
- A clerk may put any change in place of a rejected one, even a start in place of a suspension.
- `--changes` and `--crashes` have no limit, and all are planned at the start, so a billion of
  either uses up the machine's memory.
- Subscribers and publishers are numbered from 1, and subscribers are dealt out to the publishers in
  turn.
- Drawn first calls and drawn faults fall within `--duration`, even if a backlog is left. The run
  then goes on, with a sound network and honest disks, until nothing is left to happen. A call
  that's made again may come after the duration.
- A message takes 5 to 50 ms, plus its delay if it has one. One that reaches a node that's down is
  gone.
- A drawn crash waits for its node's next step that does anything, so a node's last one may come
  after the duration, or never. Those that come due together merge, so `--crashes` is an upper limit
  on them.
- A crashed node is down for up to 3 s, or until its outages end if that's later, and loses its
  timers. A publisher that restarts resends at once.
- A clerk works at the publisher. A drawn one sees only the rejected change and the reason, and may
  withdraw a change that could be corrected. A correction may be rejected in its turn.
- A subscriber doesn't hear of a clerk's decision, so one mistake can lead to further rejections.
- Changes "keep flowing" if one that isn't held waits only for its subscriber's earlier changes,
  the network or a node that's down:
  - A publisher that's up sends it as soon as its turn comes, and then at least every 8 s.
  - Each message that isn't lost arrives, and only a node that's down misses one.
  - Unless it crashes, the house at once judges the request and answers it, or a repeat of it, and
    the publisher at once saves the verdict.
  - Only held outboxes have anything left at the end.
- A dropped save breaks a rule only if it does harm: a change, a cancel or a clerk's decision is
  lost, a change is repeated or stuck, or a record ends up wrong. After one, the audit doesn't
  expect the nodes to act at once for that subscriber, and the house may reject the same request
  again, which counts as one rejection.
- The report names a subscriber's earliest loss in place of whatever it led to, but for two things
  that are reported as they happen: a change that the house applies again, having lost it, and a
  cancelled one that reaches the house. The earliest loss is the first to happen, whatever its
  change's number.
- A rejection that the house forgets loses no change. If it leaves a correction or the next change
  stuck, the report says that that one never took effect.
- Changes may be left waiting at the end only with `--no-clerk`, or at and behind a held change for
  which the script has no decision left.
- The audit stops at the first broken rule, and `--runs` stops at that seed. The counts cover
  everything before the event that broke it.
- After the duration, a minute with no save, restart or outage of the house ends the resending, so
  that a broken run ends too.
- A run that would pass 30,000 simulated years is refused, with exit code 2.

### Scripts and records
- A script may begin with a byte order mark. Any line may be indented, even a comment. A `#` later
  in a line starts no comment.
- TIME and LENGTH are one word each, so `1m30s` and not `1m 30s`. A subscriber, a publisher and K
  are plain digits, from 1 to 2^63 - 1.
- A refusal names the first line that's malformed or has no such publisher. Only if there's none
  does it name the first decision or cancel for a change that the file lacks, or cancel that comes
  before its change.
- Changes are numbered, and a change's decisions are used, in order of time and then of line. A
  decision may come before its change.
- A script's subscriber or clerk who finds the publisher down tries again as soon as it restarts.
- An outage shows in the trace and the report as a crash. One that finds its node down only keeps it
  down, and isn't counted.
- With `--script`, `--follow` takes any subscriber, even one who isn't in the file.
- With `--trace` or `--follow`, the records come after the events and a blank line, as the report
  does. They list everyone, whoever is followed.

### Cancels
- A cancel is used just if its change would be waiting behind a held one at the cancel's line, were
  messages instant and nodes never down. "Before" and "after" go by time, and then by line.
  - A cancel that comes before the rejection has reached the publisher waits for it.
  - A cancel and a decision that are both due are carried out in the script's order. So an earlier
    decision that frees the change leaves the cancel unused, even if an outage kept the change
    waiting past the cancel's time.
- A cancel with the same time as its change is refused if it's on an earlier line.
- The report keeps its six rules. A cancelled change that comes back, or a cancel that's passed over
  with no loss to explain it, breaks the one about the house's records. A cancel that the script
  doesn't call for loses a change. One of a change that isn't behind a hold, or that goes ahead of
  an earlier decision, breaks the rule about holds.
