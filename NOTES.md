# Notes

## Open questions
- **Can the sensor stay silent for longer than the counter takes to wrap?** The readings can't show it: such a silence looks like a shorter one. The program takes each reading to be less than one wrap after the one before. A hidden wrap usually puts the beats out of step, and the log is then split there. But if a wrap lasts a whole number of beats, as 16 bits at 32,768 Hz does for most watches, it can pass unseen. Only a wider counter, or a sensor that logs its wraps, would settle this.
- **Is the counter's size always a number of bits?** The program takes it to be.

## Rules that must always hold
1. The counter wrapping around makes no difference to my results.
2. Missed beats never make ticks and tocks trade places.
3. A gap that could be counted in more than one way is never guessed at. I'm told about it, and each side is measured by itself.
4. A watch that keeps time is never shown as gaining or losing, whatever its beat error and whichever beats were missed.
5. The rate is the seconds gained or lost in a day, and the beat error is half the difference between the average tick-to-tock and tock-to-tick intervals.
6. Noise and damaged lines don't pass for beats, and I'm told when any were left out.
