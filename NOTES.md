# Notes

## Rules that must always hold
With `--from` or `--to`, the recording in rules 1 to 3 is the part that I chose, and outages, stalls and bursts are those found within it.

1. The phases cover my recording exactly, in whole milliseconds, with no gap and no overlap. Each of its packets counts toward exactly one phase, and no other packet counts toward any.
2. I never get more phases than my emulator allows. An outage longer than my threshold gets one of its own, or the recording is rejected as too complex. Nothing else, such as a stall, a burst or an outage outside the part, takes a phase that an outage needs or gets a recording rejected as too complex.
3. A phase loses as much as the recording did, in bursts if the recording did. A single lost packet is never a burst in a phase with at most two longer runs, and random loss stays scattered when my table is sorted by received time.
4. No phase but an outage loses everything for longer than my threshold, unless the whole recording was lost.
5. Clock drift isn't replayed as delay, a queue or a change of route isn't removed as drift, and no delay is negative. Quiet stretches with the same true delay get the same delay, within 2 ms, whatever congestion lies between them, and so they do in any part. README.md gives the limits of measuring the drift, which are this rule's too.
6. Every stall gets exactly one phase of its own, or is counted in the warning. A skipped stall adds no delay or jitter to a phase that delivered other packets.
7. No line of my netem script has more jitter than delay.
8. A profile never overwrites a recording, or another recording's profile from the same run.

## Other rules
These are the ones that neither SPEC.md nor README.md gives.

### Recordings
- A packet that's listed twice counts twice.
- Times are rounded to microseconds, and have to be within 285 years of their clock's zero. Sent times are the same if they round to the same microsecond.
- Where a frame's losses count as spread evenly, each is in the middle of an equal share of its rows, and its delivered packets keep the table's order.
- A part keeps the whole recording's milliseconds, even if its first packet was sent partway through one.

### Clocks
- Drift is one rate for the whole recording, measured from all its delivered packets, including those in stalls. It counts as 0 with fewer than 100 of them, or when it's lost in the noise. A slope of over 1,000 ppm counts as none that fits, so it gets the warning that the drift is uncertain.
- The clocks are believed to agree at the first packet if the quickest packet took 0 to 10 s. Otherwise it's taken to need 0 ms, and the report says so.
- A clock that's set during a call shows as a change of delay. A packet that arrives over a second before an earlier one gets a warning, but the profile is still written. Such a pair within the part is named before one outside it.

### Phases
- A phase is added only for an outage, a stall, a rare burst or a change that's beyond noise, so a profile may have fewer than allowed. There's no shortest phase.
- Given enough phases, a clear change of delay gets its boundary, under scattered loss, bursts or both.
- A silence belongs to the phase before it, unless that phase lost everything and would then be longer than the threshold, or is a rare burst that's shorter than the silence. Then it belongs to the next phase, even if that's a stall's.
- A departure is the worst second within a phase, or the worst half of a phase under 2 s, of those that start at a packet or end with the phase. There's one each for delay, jitter and loss, unless it's at most 0.05.

### Loss
- Only lost packets make an outage, and never late ones. A millisecond in which any packet got through is no part of one.
- Of the parts of a run with pauses, only the last can count the silence after it toward its length, as an outage does.
- Losses with pauses that aren't an outage, and last longer than the threshold, get no phase of their own. They share one with delivered packets, and the pauses are replayed with that phase's loss. A recording that has nothing else is one `total` phase.
- Loss counts as bursts only if its runs are beyond chance, and average at least 1.5 packets.
- Rare bursts are looked for once, so one that only stands out in what's left of a phase gets none. Nor does a run that's so much of its phase that the loss counts as scattered. Brief bursts and those with pauses count toward a phase's one or two. A burst that crosses a boundary is taken whole.

### Stalls
- A stall includes all the packets of its first millisecond, and none of the one in which it ends. A rise in that one can start another, and so can the next rise once an outage has ended a stall.
- A change or a rare burst may divide a skipped stall. A phase that delivered only such a stall's packets has their mean and standard deviation.

### Output
- A profile is named after its recording, without the folder or the extension, and replaces any file of that name that rule 8 doesn't protect. A recording that's rejected leaves any earlier profile as it was.
- The netem script plays the call once, and then removes its queueing discipline. It does that too if it gets HUP, INT, QUIT, PIPE or TERM, or if `tc` or `sleep` fails, and then it exits with an error. netem draws each packet's delay separately, so jitter can reorder packets that the recording didn't.
