# escapement

Reads a sensor's log of a mechanical watch's beats, and prints the watch's rate and beat error. It copes with missed beats, noise and a counter that wraps. Where a gap can't be counted with confidence, it says so and measures each side separately. It can also compare the watch's rates in several positions, and pass or fail it against a tolerance.

Build it with `stet release -o out/escapement`. Then give it the counter's speed and size, the watch's intended beats per hour, and a log (or standard input):

    $ out/escapement --hz 32768 --bits 24 --bph 18000 examples/watch.txt
    Stretch 1: lines 3 to 88, 17.794 s
      rate        +35.4 s/day, give or take 5.0 (gaining)
      beat error  1.22 ms, give or take 0.20
      beats       85 heard, 5 missed

    Ambiguous gap: lines 88 to 89, 0.269 s
      The beats after it are out of step with those before.
      It wasn't counted, and each side is measured separately.

    Stretch 2: lines 89 to 148, 11.796 s
      rate        +35.3 s/day, give or take 7.5 (gaining)
      beat error  1.20 ms, give or take 0.24
      beats       60 heard, 0 missed

    Ignored 1 reading as noise: line 29

The rate's "give or take" is an estimate of how much of it could be the sensor's jitter, or a small slip in the beats. Log half a minute or more to keep it small. It leaves out the counter's own error, so if you've calibrated the counter, say so, as in `--hz 32768.4`.

The beat error's "give or take" is one count of the counter and any step that the readings come in, plus what's left of the sensor's jitter after averaging. A longer log shrinks only the last part, so with a 1,000 Hz counter it's always over 1 ms. Look at it before you adjust the watch.

| Exit code | Meaning |
|-|-|
| 0 | The log was measured, whether or not it had to be split. |
| 1 | Nothing could be measured or, with positions, no row of the summary was. |
| 2 | An option or a position's line is wrong, or reading or writing failed. |
| 3 | The log was measured, but malformed lines were skipped. |
| 4 | Only some rows of the summary were measured. Like 1, this outranks 3. |
| 5 | The answer to `--within` isn't `yes`. This outranks 3 and 4, but not 1 or 2. |

## The log
Each line has one reading of the counter, in decimal, in the order heard. Blank lines are ignored, and `#` starts a comment. A line whose first word is `position` marks a position, as below. Any other line, or a reading that's too large for the counter, is reported by its line number on standard error and skipped.

But a malformed line stops the run, with no report, if it has the word `position` outside its comment, in any mix of capitals and with no ASCII letter next to it. `Position dial up` does, and so does `7375244position dial up`, from joining two logs when the first has no final newline. **A misspelt word, as in `postion dial up`, is only skipped,** and so its sitting is joined to the one before. That can pass a bad watch, so look at the skipped lines whenever the exit code is 3. If the first of two logs ends in a comment with no newline, the next line is lost in that comment, with no warning.

**Use a counter that takes longer to wrap than the sensor is ever silent.** In the readings, a longer silence looks like a short one. That usually puts the beats out of step, and the log is split there, but it can pass unseen if a wrap is a whole number of beats, as 16 bits at 32,768 Hz is for most watches. With an odd number, ticks and tocks then trade places if the beat error is under about 1 ms.

**A sensor that's polled, or read in blocks, gives readings in steps.** Steps of up to a 64th of a beat (1.95 ms at 28,800) are found from the log, and both give or takes allow for them. The readings can't always show them, so if you can, log the number of the poll or the block, and give their speed as `--hz`. Otherwise:

- Steps show only once the beats slip from one to the next. If none does, the rate can be out by one step over the length of the log, beyond its give or take, so even a perfect watch can be said to gain or lose a little. The beat error can be out by one step. For a minute in steps of 1 ms, that's 1.5 s/day and 1 ms.
- Steps of under a 200th of a beat may go unseen. The rate's give or take covers them anyway, but the beat error's doesn't.
- Steps can go unseen if the polls come unevenly by more than about a tenth of a step, or by a hundredth if the beats slip just once or the log has only a few seconds. The log may then be split, misread or refused.
- A jolt or a stray can pass for a step of up to a 60th of a beat, mostly if the watch has no beat error. The log isn't split there, and the give or takes are wider.

**Check `--bph` against the watch.** Nothing is measured unless three readings in five, not counting echoes, are taken for beats, and that refuses nearly every wrong rate. But where one rate is a whole multiple of the other, or within 5% of one, the readings may not show the mistake: an 18,000 watch given as 36,000 sounds like ticks with no tocks. A wrong rate can also meet the rule by chance, mostly in a short log with many missed beats.

**Set the sensor to hear the first sound of most beats.** The echoes of a beat that it missed are left out as noise, which is tested with up to 60% of first sounds missed. But if it hardly ever hears the first sound of the ticks, or of the tocks, their echoes can pass for beats, and the beat error can be out by the echo's delay. So can an echo in a log of only a few seconds, or one that comes within the sensor's jitter of its beat.

**Keep other timepieces and noise away from the sensor.** A clock that ticks steadily is left out as noise, whether or not it keeps good time, and the log is refused if that leaves under three readings in five. It takes about ten ticks in a row to show one. But a second watch, a clock that ticks on every beat or every other one, or a clock whose ticks come within a few milliseconds of the beats, can't always be told from the watch. And where there are about as many strays as beats, some can fall in step and pass for beats.

**A few knocks can fall in step too.** So if a log or a sitting has a stretch with at least 16 beats heard, any stretch with fewer is noise, and is counted and listed with the rest of it. If no stretch is that long, they're all measured. A longer run of noise, such as hum, can still pass for a stretch.

## Positions
Put a line such as `position dial up` in the log each time you turn the watch. The name is 1 to 24 printable ASCII characters, compared exactly, and a missing or bad one stops the run. Each such line begins a sitting, which is measured or refused as a log by itself, so you may restart the counter between them. Readings before the first are left out. After each sitting's report comes a summary:

    Summary
      dial up     +12.0 s/day, give or take 4.4; beat error 0.40 ms, give or take 0.15
      crown down  -21.0 s/day, give or take 5.8; beat error 0.90 ms, give or take 0.17; from stretch 2 of 2
      crown left  not measured

    Over 2 of 3 positions
      mean rate   -4.5 s/day, give or take 5.1 (no clear gain or loss)
      spread      33.0 s/day, give or take 10.2 (fastest dial up, slowest crown down)

A row comes from its position's last sitting, even if that was refused, and from that sitting's stretch with the most beats heard. The last paragraph needs two measured rows. The mean weighs them equally, and its give or take is the mean of theirs. The spread is the highest rate less the lowest, and its give or take is the sum of the two largest. It says `no clear difference` unless some two rates differ by more than their own give or takes added together. Those two needn't be the fastest and the slowest.

**Let the watch settle after you turn it.** `--settle N`, from 0 (the default) to 600 whole seconds, leaves out each sitting's readings that come less than N seconds after its first. A log with no positions settles once, at its start. The report says which lines were left out. A garbled reading among them can look like a whole wrap of the counter, and so end the settling early.

## Passing or failing a watch
`--within N` gives your tolerance in seconds a day, from 0.1 to 1000, with at most one decimal place. The report then ends with one line like these:

    Within 10.0 s/day: yes
    Within 10.0 s/day: no, crown down is losing
    Within 10.0 s/day: no, stretch 2 is gaining
    Within 10.0 s/day: can't tell

With positions it judges the summary's rows, and nothing else. With none it judges every stretch, and a refused log still prints no report. It goes by the rates as printed, and exactly N either way is within.

- It's `yes` if all of them are within, however wide their give or takes. The exit code is then 0, or 3 if malformed lines were skipped.
- It's `no` if a rate is beyond N, and is a clear gain or loss. Of those, it names the one furthest from zero, the earliest on a tie.
- Otherwise it's `can't tell`. Either a row wasn't measured, or a rate is beyond N but within its own give or take of zero, as that of a watch that keeps time can be. Log for longer to narrow the give or take.

## What's proved
These hold for every run that doesn't panic. Overflow and indexing are checked at run time where they aren't proved.

The figures are proved right for the readings that were taken for beats. Telling beats from noise is only tested, and a silence of a whole wrap or more can't be seen. If noise passes for beats, or a wrap goes unseen, the figures can be wrong for the watch, and so can the answer to `--within`. REVIEWS.md has examples.

- **Lines.** A line gives a reading if, and only if, it's the digits of a number that the counter can show, apart from spaces and a comment. The reading is that number. A line marks a position if, and only if, it's the word `position` and a valid name. No report is printed once any other line with that word, as above, has been read.
- **Sittings.** A sitting holds only readings from between its line and the next position's. Its figures, or its refusal, are just what its own readings get as a log by themselves, once the settling is left out. So what's said of a log below holds for each sitting.
- **Settling.** A reading is left out if, and only if, it came less than N seconds after the sitting's first, provided that each is less than a wrap after the one before. Each reading of a measured sitting is just one of a beat, noise or settling.
- **Wrapping.** Undoing the wraps gives the true counts between readings, if each is less than a wrap after the one before. Two counters of one speed then give the same stretches, figures and noise, or the same refusal, wherever each started. If their sizes differ, that also needs each beat that's found to be less than a wrap after the one before, and so too once short stretches are dropped.
- **Gaps.** A gap within a stretch has a count only if no other fits, allowing for beats 0.5% longer or shorter than the watch's usual one, and a fifth of a beat for beat error and jitter. If a stretch's readings are real beats that stay within those allowances, each gets its true number, so ticks and tocks never trade places. Each stretch's rate and beat error come from its own beats alone, and each after the first is marked as following an ambiguous gap. The usual beat is a learned one, and that it suits each stretch is only tested.
- **Nothing goes missing.** In a log that's measured, each reading is either a beat of just one stretch, in the order heard, or is counted as noise. A steady watch's beats stay in one stretch if they're all in step and at most 50 apart, unless a gap is a whole wrap. That's proved for the step that splits the log, given just those beats and a usual beat that fits them. For a whole log it's only tested.
- **Short stretches.** No stretch of under 16 beats is measured beside one of 16 or more. The step that sees to that drops no others.
- **Enough beats.** In a log that's measured, at least three readings in five were taken for beats, leaving out only those that could be echoes: within a quarter of a beat after another reading, or after one of a stretch's beats was due. If no reading is that soon after another, none is left out. Which of those really are echoes is only tested.
- **Rate.** It's the seconds gained in a day, from a stretch's first tick to its last and its first tock to its last, to the nearest 0.1 (give or take a nanosecond in the time gained). So a perfectly steady watch gets its true rate, whatever the beat error and whichever beats were missed.
- **Verdict.** If a stretch's ticks keep time to within the learned jitter, and so do its tocks, it's "no clear gain or loss". The "give or take" is an allowance for timing error, at least that jitter, scaled to a day and rounded up. A stretch that ran fast is never called losing, nor a slow one gaining. One that's out by over 0.15 s/day more than the allowance explains is always called gaining or losing. That the allowance is above zero, and suits the sensor, is only tested.
- **Beat error.** It's half the difference between a stretch's average tick-to-tock and tock-to-tick intervals, to the nearest 0.01 ms. It's given whenever there are two intervals of each kind. Its "give or take" is one count, plus the learned step if there is one, plus the stretch's learned jitter over the square root of n, rounded up to 0.01 ms, where n counts the kind of interval that it has fewer of and the root is rounded down. So it's never less than one count. That the true beat error is within it is only tested.
- **Summary.** A sitting's figures for a row are those of its stretch with the most beats heard, the earliest on a tie. Given the measured rows' rates, the mean is rounded to 0.1 with halves away from zero, and its give or take is rounded up. The spread's size, its names and whether there's a clear difference are as above, with the earlier row named on a tie. If no row clearly gains or loses, there's no clear gain, loss or difference. Gathering the rows and their rates from the sittings, and the spread's give or take, are only tested.
- **Tolerance.** Given the rows or the stretches, the answer is `yes` if, and only if, each was measured and its rate is within N. It's `no` if, and only if, some rate is beyond both N and its own give or take, and it says gaining or losing only if one of them clearly does so. The one that's picked is the failure furthest from zero, the earliest on a tie. The rest of the report, the note about wrapping and a refusal are the same with a tolerance as without. The exit code that's chosen for any answer but `yes` is 5 or 1. The rest is only tested: reading N, gathering the right rows or stretches in order, numbering the stretch that's named, printing the line and exiting with that code.

## What's only tested
Learning the watch's usual beat and the sensor's jitter on each side of a gap, finding the steps that readings come in, telling strays, echoes and clocks from beats, splitting where beats come back out of step, the reason that's given for a split, that no log is refused without cause, and the report's words and the other exit codes. So are the joins from a file's lines to the times of its readings. The tests compare these with a simulated watch and sensor, and not with recordings of real ones.
