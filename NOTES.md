# Notes

## Open questions
- **What is "risen over the required number of readings"?** Taken strictly: the speed rose at every
  one of the latest `rising_readings` readings. So one flat reading withdraws the date, though the
  marker is still shown as accelerating. With frequent, noisy readings the date will come and go.
- **How is a reset known?** The movement file says so. A large step uphill is taken for one too. An
  unmarked step downhill can't be told from a slip, so it counts as movement.
- **What lights a warning level?** A marker's speed alone. Rain and neighbors never hold one back.

## Rules that must always hold
1. No date is projected unless speed has risen over the required number of readings.
2. Resetting an instrument never counts as ground movement.
3. A marker that goes silent keeps its last warning level and is never shown as calm.
4. A warning stays lit until someone acknowledges it, even if the program is restarted.
5. Steady creep and a brief response to rain aren't called sustained acceleration, and rain never
   hides acceleration that goes on.
6. Only neighbors that move together are grouped.
7. A row or a file that can't be used is reported, and never passed over in silence.
