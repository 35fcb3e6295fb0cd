# escapement

Reads a sensor's log of a mechanical watch's beats, and prints the watch's rate and beat error. It copes with missed beats, noise and a counter that wraps. Where a gap can't be counted with confidence, it says so and measures each side separately.

Build it with `stet release -o out/escapement`. Then give it the counter's speed and size, the watch's intended beats per hour, and a log (or standard input):

    $ out/escapement --hz 32768 --bits 24 --bph 18000 examples/watch.txt
    Stretch 1: lines 3 to 88, 17.794 s
      rate        +35.4 s/day, give or take 5.0 (gaining)
      beat error  1.22 ms
      beats       85 heard, 5 missed

    Ambiguous gap: lines 88 to 89, 0.269 s
      The beats after it are out of step with those before.
      It wasn't counted, and each side is measured separately.

    Stretch 2: lines 89 to 148, 11.796 s
      rate        +35.3 s/day, give or take 7.5 (gaining)
      beat error  1.20 ms
      beats       60 heard, 0 missed

    Ignored 1 reading as noise: line 29

"Give or take" is an estimate of how much of the rate could be the sensor's jitter. Log half a minute or more to keep it small. It leaves out the counter's own error, so if you've calibrated the counter, say so, as in `--hz 32768.4`.

| Exit code | Meaning |
|-|-|
| 0 | The log was measured, whether or not it had to be split. |
| 1 | Nothing could be measured. |
| 2 | An option is wrong, or reading or writing failed. |
| 3 | The log was measured, but malformed lines were skipped. |

## The log
Each line has one reading of the counter, in decimal, in the order heard. Blank lines are ignored, and `#` starts a comment. Any other line, or a reading that's too large for the counter, is reported by its line number on standard error and skipped.

**Use a counter that takes longer to wrap than the sensor is ever silent.** In the readings, a longer silence looks like a short one. That usually puts the beats out of step, and the log is split there, but it can pass unseen if a wrap is a whole number of beats.

## What's proved
- Undoing the wraps gives the true counts between readings, for any counter size and starting point, if each reading is less than a wrap after the one before.
- A gap is given a count only if no other fits, allowing for beats 0.5% longer or shorter than the watch's usual one, and a fifth of a beat for beat error and jitter. If a stretch's readings are real beats that stay within those allowances, each gets its true number, so ticks and tocks never trade places.
- If a stretch's ticks keep time to within the jitter that's allowed for, and so do its tocks, the verdict is "no clear gain or loss", whatever the beat error and whichever beats were missed.
- A stretch's beat error is half the difference between its average tick-to-tock and tock-to-tick intervals, to the nearest 0.01 ms. It's given whenever there are two intervals of each kind.

## What's only tested
Reading the log, turning counts into time, learning the watch's usual beat and the sensor's jitter, telling noise from beats, splitting where beats come back out of step, the rate's figure, joining these steps together, and the report's words. The tests compare these with a simulated watch and sensor, and not with recordings of real ones. Overflow and indexing are checked at run time where they aren't proved.
