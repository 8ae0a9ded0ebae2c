# Notes

## Open questions
SPEC.md leaves these open. Each has the answer that the program gives today.

- **How does a suspended subscription resume?** The spec names only starts, suspensions and address
  changes, so a start resumes it, at the address that the start gives.
- **What else does the house reject?** The spec gives one example. The house also rejects a start of
  an active subscription, a second suspension, an address change for a subscription that never
  started, and a blank address. It accepts an address change during a suspension.
- **When is a change "made"?** When its publisher has saved it. A subscriber who finds the publisher
  down, or whose call is cut off before the save, calls again later.
- **Should a clerk be able to turn a suspension into a start?** A clerk may put any change in place
  of a rejected one. So a simulated clerk's slip now and then resumes a suspended subscription, at
  an address that the subscriber never gave, and no rule forbids it.
- **Should the faults last until a backlog is cleared?** They stop at `--duration`. So with
  `--changes 1000000` and the default 2 minutes, nearly every change crosses a sound network.
- **Should a run that's too large be refused?** `--changes` and `--crashes` have no limit, and all
  are planned at the start, so a billion of either uses up the machine's memory.

## Rules that must always hold
1. **No change is lost.** Once my publisher has saved a valid change, it takes effect, whatever is
   lost and whoever crashes.
2. **No change takes effect twice,** even if the house crashes before it acknowledges it.
3. **My changes take effect in the order that I made them.**
4. **The house's record of me is right.** It accepts each valid change, and rejects each other one
   without touching my record.
5. **A rejected change holds up my later ones** until a clerk corrects or withdraws it, and what
   the clerk replaced or withdrew never takes effect.
6. **Somebody else's rejected change never holds up mine.**
7. **A run can be repeated.** The same options give the same run, event for event.

## Other rules
- Subscribers and publishers are numbered from 1, and subscribers are dealt out to the publishers in
  turn.
- Subscribers' first calls and the faults fall within `--duration`. The run then goes on, with a
  sound network and honest disks, until nothing is left to happen. A call that's made again may
  come after the duration.
- A message takes 5 to 50 ms, plus its delay if it has one. One that reaches a node that's down is
  gone.
- A crash waits for its node's next step that does anything, so a node's last crash may come after
  the duration, or never. Crashes that come due together merge, so `--crashes` is an upper limit.
- A crashed node is down for up to 3 s, and loses its timers. A publisher that restarts resends at
  once.
- A clerk works at the publisher, and sees only the rejected change and the reason. A clerk may
  withdraw a change that could be corrected, and a correction may be rejected in its turn.
- A subscriber doesn't hear of a clerk's decision, so one mistake can lead to further rejections.
- Changes "keep flowing" if one that isn't held waits only for its subscriber's earlier changes,
  the network or a node that's down:
  - A publisher that's up sends it as soon as its turn comes, and then at least every 8 s.
  - Each message that isn't lost arrives, and only a node that's down misses one.
  - Unless it crashes, the house at once judges the request and answers it, or a repeat of it, and
    the publisher at once saves the verdict.
  - Only held outboxes have anything left at the end.
- A dropped save breaks a rule only if it does harm: a change or a clerk's decision is lost, a
  change is repeated or stuck, or a record ends up wrong. After one, the audit doesn't expect the
  nodes to act at once for that subscriber, and the house may reject the same request again, which
  counts as one rejection.
- Changes may be left waiting at the end only with `--no-clerk`.
- The audit stops at the first broken rule, and `--runs` stops at that seed. The counts cover
  everything before the event that broke it.
- After the duration, a minute with no save or restart ends the resending, so that a broken run
  ends too.
- A run that would pass 30,000 simulated years is refused, with exit code 2.
