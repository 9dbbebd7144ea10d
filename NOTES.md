# Notes

## Open questions
- **Which emulator?** SPEC.md names none. A profile is JSON, or a script for Linux's netem.
- **What do the tables look like?** They're taken to be CSV, with one row for each packet that was sent, and an empty received time if it was lost. A packet that's listed twice counts twice.
- **Is a stall an outage?** Here only lost packets make an outage. Packets that were held up and arrived late count as delay, and a pause in sending counts as nothing.
- **What is the true one-way delay?** Two unsynchronized clocks can't tell. They're trusted to agree at the first packet if that gives a believable delay, and the user can give the real one.

## Rules that must always hold
1. The phases cover my recording exactly, in whole milliseconds, with no gap and no overlap.
2. I never get more phases than my emulator allows.
3. Every packet counts toward exactly one phase.
4. An outage longer than my threshold gets a phase of its own, or the recording is rejected as too complex. Nothing else gets it rejected as too complex.
5. Clock drift isn't replayed as delay, a real change of delay isn't removed as drift, and no delay is negative.
6. A phase loses as much as the recording did, in bursts if the recording did.
7. A profile never overwrites a recording, or another recording's profile from the same run.
