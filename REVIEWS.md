# Reviews

## 2027-01-09, of 57931d6
Two bugs were found, and both give a wrong profile with no warning. The program wasn't changed.

### Bug 1: a queue that steps between levels is removed as drift
This call has no drift and one route of 30 ms, with random waits that average 3 ms. Its first minute of five is quiet. After that a queue adds 10 to 100 ms, and jumps to a new level every 5 s.

```python
import random
r, queue = random.Random(286), 0
print("sent_ms,received_ms")
for t in range(0, 300000, 20):
    if t >= 60000 and t % 5000 == 0:
        queue = r.randint(10, 100)
    print(f"{t},{t + 30 + queue + r.expovariate(1 / 3):.3f}")
```

**The right answer** is a drift within 6.7 ppm of 0. README.md promises an error of at most 2 ms for just such a call: two minutes or more, one route, quiet for a fifth, and no queue that changes as slowly as a clock could. Rule 5 of NOTES.md says that a queue isn't removed as drift.

**The program** says `Clock drift removed: 145.573 ppm`, which adds up to 44 ms, with no warning and code 0.

| Options | It gives | With `--drift-ppm 0` |
|-|-|-|
| `--to 60`, the quiet minute | three phases, of 32.0, 29.3 and 26.1 ms, against rule 8 | one phase of 33.1 ms |
| `--from 295` | 30.7 ms, less than the quiet minute's true mean | 74.0 ms |

Of seeds 0 to 299, 8 are over 2 ms out, none with the drift's warning. With `randint(10, 50)` it's 19, and if the waits in the queue average 10 ms, 33. With no random waits at all it's 69, such as seed 29 with 194.817 ppm, though README.md says that the drift is then exact. Steps of 3 s or 10 s failed in at most 1 of 300.

### Bug 2: the order of the rows turns scattered loss into bursts
A video call stamps each frame's 20 packets with one time, and loses each packet independently. The table lists the packets as they arrived, and then the lost ones, as a spreadsheet does when it sorts by `received_ms`.

```python
import random
r = random.Random(1)
rows = [(t, "" if r.random() < 0.1 else t + 30 + k) for t in range(0, 60000, 33) for k in range(20)]
rows.sort(key=lambda row: row[1] == "")
print("sent_ms,received_ms")
for sent, received in rows:
    print(f"{sent},{received}")
```

**The right answer** is 10.20% `scattered`, which is what the same rows give without the sort. README.md takes rows "in any order", and SPEC.md asks for scattered loss to be told from bursts.

**The program** says `1,608 bursts of 2.3 packets`, with no warning, and the profile replays bursts. It also happens with 10 packets a frame at 10% loss, and 30 at 3%, but not with 10 at 5%. A test shows that rows with one time keep the table's order on purpose, but neither README.md nor NOTES.md tells a user that it matters.

### For the owner to decide
README.md or NOTES.md names each of these limits. Each was tried, and could hurt a user. Unless it says otherwise, the call has a packet every 20 ms and a delay of 30 ms, and there's no warning.
- **Copying a stall's From and To loses the stall.** For a freeze from 10 s to 13 s, `--from 10 --to 13` gives four ordinary phases, from 2,670 ms down to 420 ms. Copying just one of the two loses it as well. The ticket invites that copying. An outage of 510 ms, with a packet every 30 ms, likewise becomes 481 ms of "every packet".
- **A cut stall can show as another stall.** Release the packets sent from 10 s to 12 s at 13 s, and those sent from 12 s to 14 s at 14 s. The whole call has one stall of 3000 ms, and `--from 11` has one of 980 ms. That follows from finding stalls within the part, but the ticket also says that a cut stall isn't seen.
- **Packets held before a long outage are no freeze.** A second of them replays as 1,540 ms of delay with 289 ms of jitter.
- **A receiver's clock that's up to 10 s ahead counts as delay.** With 5 s, the profile has 5,030 ms, and the report says nothing about the clocks.
- **A wrong time outside the part shifts the part.** If the clock is set back by 800 ms at 15 s, `--to 10` has a delay of 800 ms. The report says that the clocks disagree, but names no packet, since the step is under a second.
- **A large mark for loss at the very end passes as delay.** With 4294967295 in the last five rows and no `--lost`, the last phase has a delay of 50 days.
- **A queue that fills slowly all through a call is removed.** One that grows by 90 ms in ten minutes gives a flat 30 ms, and "The profile doesn't depart from the recording."
- **Rows that are listed twice turn scattered loss into bursts.** 4.47% scattered became 64 bursts of 2.1 packets.
- **A sender that gives up hides an outage.** If it loses 300 ms of packets and is then silent for 20 s, those 20 s replay as clean. And with 600 ms of losses, a minute on hold and one more loss, the whole minute replays as an outage.
- **A part inside such an outage can be refused,** with code 2 and the words "which aren't an outage", though the whole call's report calls it one. This is the open question in NOTES.md.
- **A part's profile replaces the whole call's,** since it has the same name, and nothing in it says that it's a part.

### What was tried and held
- 12,000 made-up calls with stalls, outages, pauses, frames and drawn limits, half of them with `--from` and `--to`, against a separate model written from README.md. The exit codes, outages, stalls, delays, jitter and the warning's numbers all matched, and nothing panicked.
- The drift of 2,800 calls of 2 to 30 minutes, of 14 kinds, such as wandering and sawtooth queues, stalls, holds and video frames. Only the kind in bug 1 was over 2 ms out.
- The edges of the numeric options, and tables that are cut short, ragged, quoted or doubled, or have a byte-order mark, CR LF or extreme times.
- Pipes, symbolic and hard links, odd names, two recordings with one name, a profile as a recording, bad recordings among good ones, and six runs into one folder at once. No recording was overwritten.
- A part's netem script, against a stand-in for `tc`. No real device was tried.
- An hour at 1,000 packets a second took 6 s. The slowest run was 17 s, for an hour with over 1,000 phases. Events of 1.5 to 2 s were found in an hour's call.

### What's called proved
Each sentence was read against its claims, and none was false. But "from the text of the table to the text of the netem script" could be taken to cover a packet's delay, and no claim ties that to the packet's two times. Nor does one check the size of a `--unit`. README.md now says so.

## 2027-01-09, of d94b906
This one looked where the last didn't: at the boundaries, the patterns of loss, rare bursts and the departures. It found two more bugs, both in calls that have scattered loss and bursts together, and both with code 0 and no warning. The program wasn't changed, so bugs 1 and 2 above are still open.

### Bug 3: a few stray losses make a long burst disappear
A minute's call loses every packet for 200 ms, once. It also loses four single packets, each at least 10 s from any other loss.

```python
print("sent_ms,received_ms")
for t in range(0, 60000, 20):
    lost = 30000 <= t < 30200 or t in (5000, 15000, 45000, 55000)
    print(f"{t},{'' if lost else t + 30}")
```

**The right answer** is three phases, with the burst as "every packet" from 30.000 s to 30.200 s, and scattered loss around it. SPEC.md asks for scattered loss to be told from bursts, and for bursts to stay recognizable. README.md gives a leftover phase to a lone burst of over 100 ms, and seven are left over. The program gives just that answer if there's at most one single loss, and calls the four `scattered` if there's no burst.

**The program** gives one phase, with `5 bursts of 2.8 packets`, and the script has no scattered loss at all:

    phase 59.981 delay 30ms loss gemodel 0.167448% 35.714286% 100% 0%  # from 0.000 s: bursts

In a simulation of those settings, 9% of replays lost 10 packets in a row, as the call did. Two single losses are enough to cause it. The departures do show 20% of loss in that second.

It's common on a good link. In 100 such calls with 0.1% of random loss, a burst of 200 ms got no phase in 59, and one of 400 ms in 25. With 0.5% of loss it was 2 for each, and with none, 0.

### Bug 4: with both kinds of loss, a boundary misses a 100 ms change of delay
This video call has 1,000 packets a second. Its mean delay is 33 ms, but 133 ms from 100 s to 200 s. All through, it loses 2% at random, and has a burst of 400 ms once a minute.

```python
import random
r = random.Random(0)
print("sent_ms,received_ms")
for t in range(300000):
    lost = r.random() < 0.02 or 58600 <= t % 60000 < 59000
    received = t + (130 if 100000 <= t < 200000 else 30) + r.expovariate(1 / 3)
    print(f"{t}," if lost else f"{t},{received:.3f}")
```

**The right answer** has boundaries at 100 s and 200 s, and 33 ms before the first and after the second, by rule 8 of NOTES.md. SPEC.md asks for the boundaries that best fit the changes, and README.md gives rare bursts only the phases that are left over. Without the random loss, or without the bursts, the program finds both boundaries exactly.

**The program** has no boundary at 200 s, though two bursts get phases of their own. It has one at 183.012 s, where nothing happens:

    Phase   From s     To s  Packets  Delay ms  Jitter ms  Loss %  Pattern
        4  100.000  183.012    83012     133.0        3.0    3.00  2 bursts of 400.0 packets, and 2.06% scattered
        5  183.012  238.600    55588      63.5       46.2    2.00  scattered

So 39 quiet seconds replay with 63.5 ms of delay and 46 ms of jitter, where the call had 33 and 3. The departures do point to that phase. `-n 3`, which is just enough, cuts at 100 s and 178.6 s, and `-n 9` finds both changes.

With a change of 30 ms and five bursts at random times, a boundary was over 2 s out in 12 of 20 calls. None was out at 500 packets a second or fewer. With a burst each minute, a change of 10 ms was missed at 250 packets a second too, but not at 50.

### For the owner to decide
README.md or NOTES.md names each of these limits, at least in general. Each was tried, and could hurt a user. Unless it says otherwise, the call has a packet every 20 ms and a delay of 30 ms, and there's no warning.
- **A coarse clock hides its drift.** If the receiver's clock ticks every 4 ms and gains 80 ppm, a steady five-minute call says `0 ppm`, and climbs through six phases from 33.6 to 53.7 ms. With ticks of 4, 5 or 10 ms and up to 100 ppm, 37 of 40 calls were over 2 ms out, and the worst by 29 ms. If the sender's timing varies by 1 ms, it's 9, 11 and 29 of 40. Ticks of 1 ms were fine. README.md only mentions whole milliseconds and evenly spaced changes of route, so a user wouldn't expect it.
- **One late packet before a hold sets the delay for all of it.** A packet that takes 430 ms, and then a minute's silence, replay as a minute at 430 ms. The report says "The profile doesn't depart from the recording."
- **A stall after an outage and a hold takes in the hold.** A freeze of 3 s became 62 s with 3,030 ms of delay, and the report says the same.
- **A mark for loss in the first rows gets no hint about `--lost`.** With times since 1970, and 0 in the first ten rows, the rest of the call has a delay of 54 years. With -1 for the first 800 ms of a call that counts from 0, it has 811 ms. The report says that the clocks disagree, and suggests `--base-delay-ms`, which wouldn't mend it.
- **Quick changes get no phases, however many are allowed.** A delay that goes between 30 and 130 ms every second, with no noise, is one phase of 80 ms with 50 ms of jitter, even with `-n 1000`. The departures show it.

### What was tried and held
- 3,000 made-up calls with frames, silences, stalls, outages and both kinds of loss. In the 2,823 that weren't too complex, each departure and each mean length of a burst matched a separate model. Nothing panicked.
- A single spike of delay, from 100 ms to 3 s long, got its phase in all of 180 calls of 20 s to an hour.
- The real `tc` of iproute2 6.1 parsed all of 721 lines from the scripts. It was given a device that doesn't exist, so nothing was replayed.
- Tables with notes, stray quotes, decimal commas, row names, blank lines, bare CRs, Latin-1 and UTF-16 were read rightly or refused with code 2, but for one. Two lone ditto marks (`"`) in a column of notes swallow the rows between them, outage and all, since that's valid CSV. A TSV is refused if a column's name and its values have several commas.
- `--stall-ms 0` and `--outage-ms 0`, on 1.8 million packets with up to 324,540 phases, took at most 6 s. The slowest run was 28 s, for two hours with 1,355 phases.
