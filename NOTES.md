# Notes

## Rules that must always hold
README.md gives the limits of rules 1, 2, 4 and 6.

1. The counter wrapping around makes no difference to my results.
2. Missed beats never make ticks and tocks trade places.
3. A gap that could be counted in more than one way is never guessed at. I'm told about it, and each side is measured by itself, unless it's noise for having under 16 beats beside a stretch that has 16.
4. A watch that keeps time is never shown as gaining or losing, whatever its beat error and whichever beats were missed.
5. The rate is the seconds gained or lost in a day, and the beat error is half the difference between the average tick-to-tock and tock-to-tick intervals.
6. Noise and damaged lines don't pass for beats, and I'm told when any were left out.
7. I'm never given figures from a sitting, or a log with no positions, in which fewer than three readings in five, echoes and settling apart, were taken for beats. Strays, a clock's ticks and stretches that were dropped for being short all count against the beats, even just before one. An echo is whatever isn't a beat and comes within a quarter of a beat after a reading that's counted. The echo of a missed beat is let off only if it comes about as long after a stretch's beat was due as the log's other echoes come after theirs.
8. The beat error's give or take is never less than one count of my counter.
9. A sitting's figures never depend on any reading outside it, even if the counter was restarted between sittings.
10. Every reading of a measured sitting is counted once: as a beat, as noise, or as settling.
11. If no row clearly gains or loses, the summary never shows a clear gain, loss or difference.
12. The answer to `--within N` is never `yes` if a row isn't measured, or a rate that it judges is beyond N.
13. `--within` changes nothing but the report's ending and the exit code.
14. A malformed line that has the word `position` outside its comment, in any mix of capitals and with no ASCII letter next to it, never lets me have a report.

## Other rules
### Options and lines
- The counter has to count at least 64 times in a beat, and take more than two beats to wrap.
- `--hz` and `--bph` may have up to six decimal places. `--within` may have one. Each goes by its number's value, so `--within 10.50` is 10.5 and `10.55` is a wrong option.
- `position` is in lower case, and a space or a tab parts it from the name, which may have spaces in it but no tab. The run stops at the first line that gets this wrong, even in a log with no positions.
- Settling is timed from a sitting's first reading, even if that's noise, in exact counts of the counter.

### Noise
- A reading is noise if it comes within a quarter of a beat after a beat, if it doesn't repeat within four cycles of tick and tock, or if it doesn't fit while the beats around it do.
- A sound that comes steadily every few cycles, but never in between, is a nearby clock. A jittery sensor's beats can now and then match that by chance. If the log has no other rhythm, it's taken for a sensor that hears only some of the beats.
- Where at least one beat in ten has echoes, a sound with fewer of them is noise if it comes later in the cycle than the nearest of those beats. It's taken for the echo of a beat that was missed.
- A stretch needs four beats. If its rate is far from that of the stretches around it, one stretch at that rate needs 16. Anything shorter is noise. If no stretch of a sitting or a log has 16, all that have four are measured.
- Nothing is measured if there's no steady beat within 5% of the intended rate. A beat error of more than a fifth of a beat gets the log refused too, or else only the ticks or the tocks are measured, with no beat error, and the rest are noise.

### Gaps
- A gap of more than about 160 beats is too long to count.
- A gap that noise shows to be a whole wrap or more is ambiguous, since one garbled reading looks just the same. A wider counter might have counted it, so this puts rule 2 ahead of rule 1.
- A shorter gap is ambiguous if the beats come back out of step: by more than the sensor's jitter, and about 0.02% of the gap.
- The stretches of a log that was split are never combined, even those on either side of one that's dropped for being short. Their gap is reported as ambiguous, and as out of step if there's no other reason.

### What's learned from the log
- The jitter is at least three counts, three steps and 0.5% of a beat. If the ticks and the tocks clearly differ in jitter, the worse of the two is used for both.
- Where the rate or the jitter differs across a gap, as when the watch was regulated or moved, each side's is learned by itself.
- Readings that come in steps are measured as if the counter counted those steps. The step is learned once for each sitting or log, from the cycles that slip by it, and only if it's between a 400th and a 60th of a beat.

### The report
- A watch is called gaining or losing if, and only if, its rate is beyond the give or take. That covers the sensor's jitter, and the worst slip beyond it that wasn't enough to split the stretch.
- The log doesn't say which beats are ticks, so beat error has no sign. Gaps with missed beats don't enter into it.
- The rate is taken from a stretch's first tick to its last, and its first tock to its last, to the nearest 0.1 s/day. Its give or take is rounded up.
- The beat error needs two intervals of each kind, and is given to the nearest 0.01 ms. Its give or take is one count, plus any step that was learned, plus the stretch's jitter divided by the square root of n, the number of intervals of the scarcer kind. The root is rounded down to a whole number, and the sum up.
- The report counts all the noise, and lists the first ten lines of it.
- A `Left out` line appears only if something was left out, and gives the lines of the first and last such readings. A refused sitting has its line too.
- A refused sitting's reason is in the report, and not on standard error. A refused log with no positions prints no report at all.
- If the counter wraps in under a minute and the log has any gap, a note on standard error warns that a longer silence can't be seen. Any measured sitting can call for it, even one whose position was repeated later.

### The summary and the tolerance
- A position's last sitting gives its row even if that sitting was refused.
- The mean and the spread need two measured rows. The mean weighs the rows equally, and is rounded to 0.1 with halves away from zero. Its give or take is the mean of theirs, rounded up.
- The spread's give or take is the sum of the two largest. It says `no clear difference` unless some two rates, not only the fastest and the slowest, differ by more than their own give or takes added together.
- The earliest wins any tie: for a row's stretch, for the fastest and the slowest, and for the rate that `--within` names.
