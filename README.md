# phasefit

phasefit helps a video call team replay a bad connection in its lab. You give it a recording of a test call, which is a table of when each packet was sent and received. It writes a profile, which is the short list of steady phases that a network emulator accepts, each with a fixed delay, jitter and loss.

It removes the drift between the two machines' clocks, gives each outage its own phase, and replays stalls as freezes. It fits the other boundaries to the changes in delay, jitter and loss, and tells scattered loss from bursts. Its report shows where the profile departs most from the recording.

## Making a profile
A recording has a row for each packet, and a lost packet's received time is empty:

    sent_ms,received_ms
    0,32.54
    20,
    40,72.14

In this folder, build the program, and run it on the sample recording:

    $ stet release -o out/phasefit
    ...
    $ out/phasefit examples/train.csv
    examples/train.csv: 2,000 packets in 39.981 s, as 5 phases
    Clock drift removed: 76.23 ppm

    Phase  From s    To s  Packets  Delay ms  Jitter ms  Loss %  Pattern
        1   0.000  10.140      507      34.0        2.0    0.00  none
        2  10.140  18.000      393      34.0        1.8    7.38  scattered
        3  18.000  26.000      400     130.6       20.1   12.25  6 bursts of 8.2 packets
        4  26.000  27.500       75         -          -  100.00  OUTAGE
        5  27.500  39.981      625      59.7        4.7    0.00  none

    Departs most in  Phase  From s    To s  Packets  Recorded   Profile
    delay                3  23.480  24.480       50  123.3 ms  130.6 ms
    jitter               3  24.860  25.860       50   28.5 ms   20.1 ms
    loss                 3  23.380  24.380       50     46.0%     12.3%

    Saved as profiles/train.json

The first table is the profile, and the second shows where it's least like the call. This command makes a profile of at most four phases instead, as a script for Linux's netem:

    $ out/phasefit examples/train.csv --max-phases 4 --format netem --out profiles

Run that script as root, with a network device as its argument, as in `sh profiles/train.sh eth0`. You can name several recordings at once, and `--help` lists the options.

The exit code is 1 if a recording is too complex, 2 if it can't be read, the chosen part of it can't be used or an option is wrong, and 3 if a profile can't be saved. The other recordings still get their profiles, and the highest code wins. A warning doesn't change it. But if the report can't be written, as after `| head`, the run stops there, with 141 or 101.

## What's proved and what's tested
The compiler proves these rules for every profile that's saved:
- The phases cover the recording, or the part that you chose, exactly and in whole milliseconds. There are never more than you allow.
- Every packet in that time counts toward exactly one phase, and each phase's settings lose the same share of packets as the recording did, apart from rounding.
- Every outage that's longer than your threshold gets its own phase. A recording is rejected as too complex only if its outages can't fit.
- The netem script has a line with each phase's settings, in order, and never more jitter than delay.
- A profile isn't saved over a file that the file system identifies as one of the run's recordings or profiles.

**That the delays are right is only tested.** That covers the clock drift, each packet's delay, and each phase's mean and jitter. Finding stalls, telling bursts from scattered loss, how well the boundaries fit, the JSON and the report are only tested too. The netem script hasn't been run on a real device. [The proofs and tests in full](#the-proofs-and-tests-in-full) has the exact terms.

## Where a profile can mislead
These cases can give a misleading profile with no warning. The later sections have each subject's rules, and its other limits.
- **The drift can be wrong,** so pass `--drift-ppm` if you know it. [Clock drift](#clock-drift) says when, and by how much.
- **A receiver's clock that ticks coarsely can hide its drift.** With ticks of 4 ms, 80 ppm was reported as 0, and a steady five-minute call climbed by 20 ms.
- **A mark for loss in the first or last rows may get no hint about `--lost`.** A mark such as 0 or 4294967295 is then read as a time, and gives absurd delays, of days or years.
- **A silence replays with a neighboring phase's settings,** even those of one late packet or a stall. If a packet takes 430 ms, and then nothing is sent for a minute, that whole minute replays with 430 ms of delay.
- **A delay that changes every second gets no phases in a five-minute call,** however many are allowed. One that goes between 30 and 130 ms becomes a single phase of 80 ms, with 50 ms of jitter. The report's departures do show that.

## Recordings
A recording is a CSV or TSV table with a row for each packet, in any order. For other column names, units or marks for loss, pass `--sent`, `--received`, `--unit` and `--lost`.

Rows with the same sent time, such as a video frame's, keep the table's order only if they all stand together in it. Otherwise their losses count as spread evenly among them, so random loss stays scattered in a table that's sorted by received time. The table can't settle that order, so this rule has limits: sorting can hide a burst within a frame, and lost rows that were moved to the end of their own frame look like one.

Time counts from when the first packet was sent, and ends with the last one's millisecond. A packet belongs to the phase in which it was sent.

If the two clocks weren't synchronized, pass the quickest packet's true delay as `--base-delay-ms`. If you know the drift, pass `--drift-ppm`.

## Outages and bursts
An **outage** is a time in which every packet sent was lost. It lasts from the first lost packet until the next delivered one is sent. But if the silence after the last lost packet is longer than the losses lasted, the outage ends with that packet's millisecond. One that's longer than `--outage-ms` (500) gets its own phase. If those outages and the stretches around them need more than `--max-phases` (8), the recording is too complex.

Two lost packets in a row whose milliseconds are more than `--pause-ms` (2000) apart have a **pause** between them, as when a call is on hold. A run of losses with pauses is an outage only if one of its parts would be by itself, counting no pause toward that part's length. Then the whole run is one outage, pauses included. The table can't tell a hold from a dead link, so this rule has limits: a sender that's always slower than `--pause-ms` needs a larger value, and one that gives up early in a real outage shows none.

In a phase with at most two runs of two or more lost packets, single losses are always scattered, both in choosing rare bursts and in the phase's pattern and settings.

Once the phases are chosen, any that are left over go to **rare bursts**: those that last over 100 ms, in a phase with only one or two bursts. Each gets its own phase, longest first and the earlier on a tie, which starts and ends as an outage would, and has the pattern "every packet". A burst is skipped if it has a pause in it, lies in a stall's phase, or needs more phases than are left.

## Part of a call
To replay only part of a call, pass `--from`, `--to` or both. They're seconds since the recording's first packet was sent, with up to three decimals, so you can copy them from the whole call's report. They apply to every recording of the run.

    $ out/phasefit examples/train.csv --from 18 --to 27.5
    examples/train.csv: 475 packets in 9.481 s, as 2 phases
    Part used: 18.000 s to 27.481 s, of 39.981 s
    ...

The **part** is the packets sent from `--from` (0) up to, but not including, `--to`, which has to be above it and may lie past the end. The profile starts with the millisecond of the part's first packet, and ends with its last one's. The report only has the line `Part used` if you pass one of these options. Apart from that line, the times in the report, the JSON and the script count from that start. The profile keeps its name, so use `--out` to keep several parts of one call.

Outages, stalls and bursts are found within the part:
- An outage that an edge cuts counts only for what's inside, and one outside the part never gets a recording rejected.
- A stall that an edge cuts isn't seen, and its packets count as ordinary delay. To keep a stall, leave a delivered packet on each side of it. If it runs into an outage, that means one after the outage.
- Packets that are held just before a longer outage are still no stall, even if the part cuts that outage short.

The clocks are corrected from the whole recording, so a packet has the same delay in any part. The drift, its warning and the quickest packet, which `--base-delay-ms` describes, are all the whole call's. So if a clock was set during the call, split the file itself. A wrongly timed packet outside the part gets its warning only if delays are counted from the quickest packet, with a time that's below 0 or past the part's end.

A part gets no profile if it has no packets. Nor does one that's longer than `--outage-ms` and has only losses with pauses that aren't an outage, unless the whole recording was lost, since it would be replayed as one long blackout.

## Stalls
A **stall** is a time in which the link holds packets, and then releases them in a rush.

Take the delivered packets by their milliseconds, quickest first within one, with their corrected delays rounded down to whole milliseconds. A packet's **wait** is the time from its millisecond until it or any later packet arrives, so a lone straggler is no stall.

A stall starts at the millisecond of a packet whose wait exceeds the previous packet's by more than `--stall-ms` (500). That rise is its **hold**. It ends when the first delivered packet is sent that's at least one hold after the start, and whose wait is at most a tenth of the hold above that previous packet's. If no such packet is sent within three holds of the start, it's a queue or a change of route, and no stall. If an outage starts inside a stall, the stall ends there. A rise inside a stall starts no other.

Outages get their phases first. Then each stall gets one, longest hold first and the earlier on a tie, unless it needs more than are left. Changes and rare bursts get the rest, and never divide a stall's phase. If nothing was delivered between a stall and the outage before it, or the recording's start, its phase takes in that time too.

A stall's phase has the stall's longest wait as its delay, no jitter, and its loss as usual. It has no departures in delay or jitter. Its pattern is `STALL of 3000 ms`, and then the usual one if it lost any packets. In the script, its comment ends with `stall`.

The packets of a **skipped stall** count toward their phase's packets, loss and departures. Their delays don't affect the boundaries, nor the phase's delay and jitter, unless it delivered no others. The report gives the least number of phases that would fit every stall:

    Warning: stalls left out: 4 of 7. To replay them all, pass --max-phases 15.

These are the limits:
- A stall at either end of a recording isn't seen, since it needs a packet before it and one after it. Nor is one that runs into an outage which lasts until more than three holds after the stall's start. Such packets count as ordinary delay.
- In a replay, later packets overtake the held ones. Every packet of a stall's phase gets the same delay, so they don't arrive in a rush, but among the next phase's.

## Boundaries
The search for boundaries judges each phase's loss as scattered, as bursts or as both, whichever fits best, so a steady mix of the two draws no boundary. The boundaries are the best possible, by the search's own measure, if packets were sent in at most 1,024 different milliseconds. Beyond that the search refines a grid, and may miss the very best. And a boundary is left out if it would make a long blackout of losses with a pause between them, without another being sought in its place.

## Clock drift
Drift is the slope of the line that the quickest packets lie on while the call is quiet. A queue lifts them above that line and a change of route moves them to a parallel one, so neither counts as drift. Where a queue jumps between levels, only the quiet line under them counts. Where jitter makes packets early as well as late, the line goes through averages of the quickest quarter.

Take a call of two minutes or more, with a packet every 20 ms, random waits that average 3 ms, and clocks that tick finely. If it keeps one route and is quiet for a fifth of its length, wherever that lies, **the drift's error adds up to at most 2 ms, with three exceptions:**
- A queue that changes as slowly as a clock could may pass for drift.
- The levels of a queue that jumps can still line up, and pass for drift. That never happened in 60,000 five-minute calls with a quiet minute and a jump every 5 s. With other lengths and steps it did in up to about one call in 1,000, and the worst was 87 ms out. With 1 to 5 ms of normal jitter, the worst was 180 ms.
- A level that lasts over a quarter as long as all the quiet may count as a route. In two minutes with 24 s of quiet and levels of 10 to 30 s, up to 2% of calls were out, by up to 7 ms. In ten minutes with 20 s of quiet at each end and levels of 10 s, 4% were, by up to 110 ms.

Apart from those exceptions, a call without noise gets its exact drift, as far as times in whole microseconds can show it.

Normal jitter makes the error larger. This is what it added up to in made-up calls, with a packet every 20 ms and up to 100 ppm of drift. Each cell is from at least 600 calls, and gives how many were over 2 ms out, and the worst.

| Jitter | Routes of 50, 60 and 70 ms, for 100 s each | 2 or 5 minutes, quiet for a fifth | 2 or 5 minutes, quiet for 20 s at each end |
|-|-|-|-|
| 1 ms | none, 1.4 ms | 10%, 7 ms | under 1%, 51 ms |
| 2 ms | none, 1.0 ms | 17%, 22 ms | under 1%, 53 ms |
| 3 ms | none, 1.1 ms | 25%, 28 ms | 2%, 64 ms |
| 5 ms | none, 1.8 ms | 38%, 30 ms | 9%, 236 ms |
| 10 ms | 11%, 3.8 ms | 62%, 42 ms | 26%, 266 ms |

The worst in the last column had a queue that changed as slowly as a clock could. Calls with several such queues do worse: with 1 to 3 ms of jitter, about 5% were over 2 ms out, and the worst by 260 ms.

**Where a recording can't settle its drift, it gets the gentlest slope that fits, or 0 if none does.** The report warns that the drift is uncertain if fewer than 100 packets were delivered, if no slope fits, or if it's over 200 ppm either way. A slope that fits, and is 0 or lost in the noise, gets no warning, and nor does a run with `--drift-ppm`. **A wrong drift can still pass unflagged,** so pass `--drift-ppm` if you know it. Besides the exceptions above, these are the limits:
- A slope of over 1,000 ppm is always a queue. One under that is taken for drift if the call has no quiet part to show otherwise, or if it's opposite to the real drift and leaves a gentler slope. A quiet part counts by its packets and not its seconds, so a long one with few packets may be overlooked. Evenly spaced changes of route that cancel the drift can hide it in the same way.
- A slope fits if it's quiet for a sixth of the delivered packets, or for two separate stretches with nothing below them, or if the queue empties down to it in every quarter of the call. If the quickest packets stray from it by over 1 ms, and by more than jitter explains, it has to hold for three fifths of the packets.
- A quiet stretch is only seen if it has 2 to 4% of the delivered packets. Two stretches that lie on one line, within their noise, are taken to be on one route. So a change of route can pass for drift if it's under 2 ms, or if it lies between short or noisy quiet stretches. Calls whose first and last 5 s were on other routes than the rest were often out by the difference between those two, and calls with several routes and several gentle queues were up to 320 ms out, even without noise. Six routes of 50 s each that go up and down left errors of up to 14 ms, with 1 to 10 ms of jitter.
- Waits or jitter that grow slowly through a jittery call move even its quickest packets, and that passes for drift. With 3 ms of jitter, waits that grew from 0 to 10 ms added 4 ms, and at worst 7.
- A receiver's clock that ticks coarsely, as every 4 ms, can hide its drift altogether.
- The error is larger with fewer packets, or with times in whole milliseconds. With only 24 s of quiet in two minutes, it has reached 6 to 10 ms. With a packet every 250 ms, 2 ms of jitter has left errors of 30 ms, and with 10 ms of jitter, routes that are 10 ms apart usually pass for drift.

## Profiles
A JSON profile has `duration_ms`, `drift_ppm` and `phases`. Each phase has:

| Field | Meaning |
|-|-|
| `start_ms`, `duration_ms` | whole milliseconds |
| `packets`, `lost_packets` | what the recording has in this phase |
| `delay_ms`, `jitter_ms` | the mean and standard deviation of the delay, or 0 if nothing arrived. See [Stalls](#stalls) for a phase that has one |
| `stall_ms` | only in a stall's phase: the hold |
| `loss_kind` | `clean`, `scattered`, `bursts`, `mixed` (both), `outage`, or `total` (all lost, but not an outage) |
| `loss_percent` | all loss, for an emulator that has only one setting |
| `scattered_percent` | the chance of loss outside a burst |
| `bursts` | if there are any: their `count` and `mean_packets`, and the chance at each packet that one starts (`start_percent`) or ends (`end_percent`), as in the Gilbert-Elliott model |

An emulator draws each packet's fate at random, so one replay can differ from its profile's averages. A phase that still has a single burst has about a one in three chance of replaying none.

netem can't delay a packet by less than 0, so in the script a phase's jitter is at most its delay, and the report warns of each phase that was cut. The JSON and the report's tables keep the recorded jitter. A cut phase understates its spikes. And by calculation, one whose jitter equals its delay still replays with a mean that's about 8% too long.

## The proofs and tests in full
These rules are proved for every profile that's saved. They don't say that its delays are right: **working out a packet's delay from its two times is only tested**, and so are the drift and `--base-delay-ms`. They hold for the netem script as it's written, but writing the JSON and the report is only tested.

- Each row below the header becomes exactly one packet, with that row's times, and it's lost just if the row says so. Guessing the separator, the size of each `--unit`, and the order of rows with the same sent time are outside the proof.
- The profile is made from just the packets that were sent in the part, and counts from the millisecond of the first. Choosing a part changes no packet's delay or loss. Without `--from` and `--to`, the part is the whole recording.
- The phases cover the part exactly, in whole milliseconds, with no gap or overlap, and there are never more than `--max-phases`.
- Every packet of the part counts toward exactly one phase, the one in which it was sent, and so does every loss. No other packet counts toward any.
- Every outage within the part that's longer than `--outage-ms` is exactly one phase, whose loss is 100%. No other phase is called an outage. [Outages and bursts](#outages-and-bursts) says what counts as one.
- Only an outage's phase loses all of its packets for longer than `--outage-ms`, unless the whole recording was lost. For a part that lost every packet, that's checked on every run.
- Each stall that was found either has exactly one phase of its own, or counts as left out. Its phase has the whole stall and no other delivered packet, with the stall's hold, its longest wait as the delay, and no jitter. No other phase is called a stall. Finding and measuring the stalls, choosing which get phases, and the numbers in the warning are only tested.
- A skipped stall adds no delay or jitter to a phase that also delivered packets outside any stall.
- Each phase's settings lose the same share of packets as the recording did in that phase, in the long run. Rounding moves that by at most 0.002 of a percentage point, if its bursts average at most 1,000 packets.
- A phase with at most two runs of two or more lost packets has no more bursts than it has such runs. Which runs are its bursts, and the rest of telling bursts from scattered loss, is only tested.
- The netem script has a fixed start, and then just one line for each phase, in order, with that phase's duration, delay, jitter and loss. Jitter that's more than the delay is cut to it. The fixed start, which runs `sleep` and `tc` and cleans up, is only tested, against stand-ins for both. It hasn't been run on a real device.
- A profile isn't saved if the file system says that its path is one of this run's recordings, or a profile that this run has saved. A path that can't be looked up counts as a different file. Nothing else changes a file, except to make the folder for the profiles.

It's also proved that a recording is rejected as too complex only if the part's outages, and the stretches around them, can't fit in `--max-phases`. So a stall, a burst or an outage outside the part never makes it too complex.

Two rules are checked on every run: no delay is negative, and the search for boundaries never cuts an outage or a stall's phase.

It's only tested that a valid table is accepted, and that the options are read rightly. So are each phase's mean delay and jitter, which bursts get their own phases, the departures, the warnings, how well the boundaries fit, and that a stall's delays don't move them. The drift is tested only on made-up calls.

## Speed
An hour at 1,000 packets a second takes about 5 seconds and 300 MB, or 7 to 12 seconds and 325 MB if a third of them are lost.

## Working on the program
Start at `condense` in src/main.stet, which takes a recording through each step. `drift_line` in src/drift.stet decides the drift, and `divide` in src/timeline.stet shares out the phases. NOTES.md has the rules that must always hold.

Each module's tests are beside it. Those of the whole command are in src/command/, by subject, and the scripts in test/ run the built program. Before you commit, run `stet prove --thorough`, and then `stet test --thorough --scripts`.
