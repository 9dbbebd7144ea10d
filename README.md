# phasefit

Condenses recordings of test calls into profiles for a network emulator.
