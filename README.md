# escapement

This command tells a repairer how well a mechanical watch is running. It reads a sensor's log of the watch's beats, and prints the **rate**, which is the seconds gained or lost in a day, and the **beat error**, which is how unevenly the ticks and tocks are spaced. It copes with missed beats, noise and a counter that wraps. It can also compare several positions, and pass or fail the watch.

## Measuring a watch
Build the program. Then give it the counter's speed and size, the watch's intended beats per hour, and a log, as a file or on standard input:

    $ stet release -o out/escapement
    $ out/escapement --hz 32768 --bits 24 --bph 18000 examples/watch.txt
    Stretch 1: lines 3 to 88, 17.794 s
      rate        +35.4 s/day, give or take 5.0 (gaining)
      beat error  1.22 ms, give or take 0.20
      beats       85 heard, 5 missed

    Ambiguous gap: lines 88 to 89, 0.269 s
      The beats after it are out of step with those before.
      It wasn't counted, and each side is measured separately.

    Stretch 2: lines 89 to 148, 11.796 s
      rate        +35.3 s/day, give or take 7.5 (gaining)
      beat error  1.20 ms, give or take 0.24
      beats       60 heard, 0 missed

    Ignored 1 reading as noise: line 29

Each line of the log has one reading of the counter, in decimal, in the order heard. Blank lines are ignored, and `#` starts a comment. A malformed line, or a reading that's too large for the counter, is reported on standard error and skipped.

A **stretch** is a run of beats in which every gap could be counted. Strays, echoes and a nearby clock's steady ticks are left out as noise. The **give or take** says how much of a figure could be due to the sensor, so look at it before you adjust the watch, and log half a minute or more to keep it small.

## Comparing positions
Put a line such as `position dial up` in the log each time you turn the watch. The name is 1 to 24 printable ASCII characters, compared exactly. A bad name stops the run, and so does a near miss such as `Position dial up`. Each position's line begins a **sitting**, which is measured or refused as a log by itself, so you may restart the counter between them. A summary follows the sittings' reports:

    Summary
      dial up     +12.0 s/day, give or take 4.4; beat error 0.40 ms, give or take 0.15
      crown down  -21.0 s/day, give or take 5.8; beat error 0.90 ms, give or take 0.17; from stretch 2 of 2
      crown left  not measured

    Over 2 of 3 positions
      mean rate   -4.5 s/day, give or take 5.1 (no clear gain or loss)
      spread      33.0 s/day, give or take 10.2 (fastest dial up, slowest crown down)

A row comes from its position's last sitting, and from that sitting's stretch with the most beats heard. The spread is the highest rate less the lowest.

To let the watch settle after you turn it, give `--settle N`, from 0 (the default) to 600 whole seconds. It leaves out the readings that come less than N seconds after the first of their sitting, or of a log with no positions.

## Passing or failing a watch
`--within N` gives your tolerance, from 0.1 to 1000 seconds a day. It judges the printed rate of each row, or of each stretch if there are no positions, and ends the report with a line such as `Within 10.0 s/day: no, crown down is losing`.

- The answer is `yes` if all of them were measured, and none is beyond N.
- It's `no` if a rate is beyond both N and its own give or take. It names the one of those that's furthest from zero.
- Otherwise it's `can't tell`, and a longer log may decide it.

## Exit codes
| Code | Meaning |
|-|-|
| 0 | The log was measured, whether or not it had to be split. |
| 1 | Nothing could be measured or, with positions, no row was. |
| 2 | An option or a position's line is wrong, or reading or writing failed. |
| 3 | The log was measured, but malformed lines were skipped. |
| 4 | Only some rows were measured. Like 1, this outranks 3. |
| 5 | The answer to `--within` isn't `yes`. This outranks 3 and 4, but not 1 or 2. |

## What's proved
These hold for every run that doesn't panic. They're about the readings that were taken for beats, and take each reading to be less than a wrap after the one before.

- **Lines.** A line gives just the reading or the position that it spells. A malformed line with the word `position` outside its comment, in any capitals, is never followed by a report.
- **Sittings.** Each gets just what its own readings would get as a log by themselves. Settling leaves out exactly those that came too soon.
- **Wrapping.** Two counters of one speed give the same results wherever each started. So do two sizes, if the beats that are found, and those that are kept, are under a wrap apart.
- **Gaps.** A gap is counted only if no other count fits, allowing for beats 0.5% off the usual one, and a fifth of a beat for beat error and jitter. If a stretch's readings are real beats within those allowances, ticks and tocks never trade places. Each split is marked as ambiguous.
- **Readings.** Each reading of a measured sitting is counted once, as a beat, as noise or as settling. At least three in five are beats, leaving aside settling and any that could be echoes. No stretch of under 16 beats is measured beside one of 16 or more.
- **Figures.** The rate and the beat error are right for their own stretch's beats, apart from rounding. A stretch that keeps time to within the learned jitter is never called gaining or losing. A fast one is never called losing, nor a slow one gaining. The beat error's give or take is never less than one count.
- **Summary.** The choice of a sitting's stretch is right. Given the rows' rates, so are the mean, its give or take and the spread. If no row clearly gains or loses, there's no clear gain, loss or difference.
- **Tolerance.** Given the rows or the stretches, the answer follows the rules above. It changes nothing else in the report, and the exit code that's chosen for any answer but `yes` is 5 or 1.

## What's only tested
Telling strays, echoes and clocks from beats is only tested. So is learning the watch's usual beat and the sensor's jitter and steps, and so is splitting where the beats come back out of step. Only tests show that the true figures are within their give or takes, and that no log is split or refused without cause. The same goes for the joins between the proved parts, such as gathering the rows, and for the options, the spread's give or take, the report's words and the other exit codes.

The tests use a simulated watch and sensor, and no recordings of real ones.

## Limits
### A bad watch can pass
- A stopped watch can pass on a nearby clock's ticks. Its beat error is then `not measured`.
- A sitting's lesser stretches aren't judged, however bad they are.
- A sitting can be lost. `6 up #1` and `6 up #2` are one name, since `#` starts a comment. Readings before the first `position` line are left out, so don't forget that line. A misspelt `postion` is only skipped, which joins two sittings, so look at the skipped lines. If you join two logs and the first ends in a comment with no newline, the next line vanishes.
- Two rates are averaged if no gap splits them.
- Beats that are over 5% out are noise, so a watch can gallop for part of a log.
- A very short log can pass, since a `yes` ignores the give or take.
- Turning the sensor up in mid-log, so that it hears an earlier sound of each beat, shifts the rate.

### A good watch can fail
- Small slips add up, and the give or take covers only the worst of them.
- A silence of a whole wrap looks like a short one, so use a counter that takes longer to wrap than the sensor is ever silent. If a wrap is a whole number of beats, as 16 bits at 32,768 Hz usually is, it can change the rate with no split and no note.
- Noise can pass for beats. That goes for hum, a second watch, about as many strays as beats, and a clock that ticks on every beat or every other one, within a few milliseconds of the beats, or under about ten times in a row.
- A garbled or cut-off reading can end the settling early.
- The give or take leaves out the counter's own error. If you've calibrated the counter, say so, as in `--hz 32768.4`.

### A good log can be refused
- Noise that leaves under three readings in five as beats gets a log refused, and even two seconds of hum can.
- A log can be refused if the sensor hears every third beat and misses a few more, or if the tocks have 3 ms of jitter or more.

### The beat error can be lost or wrong
- It's lost if the sensor misses every fourth beat.
- Ticks and tocks can trade places where two lines are swapped on a narrow counter, or a hidden wrap is an odd number of beats. That can cancel a beat error of up to about 1 ms.
- It can be out by an echo's delay if the sensor hardly ever hears the first sound of the ticks, or of the tocks. An echo can also pass for a beat in a log of a few seconds, or if it comes within the sensor's jitter.

### Other limits
- A wrong `--bph` is nearly always refused. It may not be if one rate is within 5% of a multiple of the other, or the log is short and has many missed beats.
- A sensor that's polled, or read in blocks, gives readings in steps. Steps of up to a 64th of a beat are found and allowed for, but it's safer to log the number of the poll, and give its speed as `--hz`.
  - If the beats never slip a step, the rate can be out by one step over the log, and the beat error by one step. For a minute in steps of 1 ms, that's 1.5 s/day and 1 ms.
  - Steps of under a 200th of a beat may be left out of the beat error's give or take.
  - Polls that are uneven by a tenth of a step can get the log split, misread or refused. A hundredth is enough if the log is very short or slips just once.
  - A jolt, a stray or jitter can pass for a step, which widens the give or takes and can hide a split.
- A long log with thousands of gaps and a drifting rate can take a minute or more.
