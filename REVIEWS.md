# Reviews

## 2027-01-06, at a372071
I ran the built program on tens of thousands of simulated logs with known answers: missed beats, jitter, echoes, strays, silences and nearby clocks. I also tried logs that were cut short, doubled or joined, a byte order mark, CRLF, a 50 MB line, the report piped back in, a stuck counter, the edges of `--within`, and logs of one and two days. Nothing panicked, and `--within` was right about the printed rates wherever I checked it.

### Bugs
**1. A steady clock that runs a little slow gets a perfect watch failed.** Here a 21,600 watch keeps exact time for a minute, with 0.5 ms of beat error, no jitter and no missed beats. A clock ticks every 1.00116 s, so it loses 100 s/day. No tick comes within 18 ms of a beat.

    python3 -c 'for t in sorted([i/6+i%2*.0005 for i in range(360)]+[.08+i*1.00116 for i in range(60)]): print(round(t*32768))' |
      tmp/main --hz 32768 --bits 32 --bph 21600 --within 10

- Right answer: one stretch of 360 beats, 0.0 s/day, 0.50 ms and `yes`, which is what it prints with `1.0` for `1.00116`. README.md says that a clock that ticks steadily is left out as noise, and rules 4 and 6 in NOTES.md say that a good watch isn't blamed and that noise doesn't pass for beats.
- What it did: it split the log, and gave stretch 2 `-40.9 s/day, give or take 11.8 (losing)` and a beat error of `26.35 ms, give or take 0.31`. It ended `no, stretch 2 is losing`, with exit code 5.
- How often: a rate was wrong for about half of the clock's starting moments, if the clock loses 88 to 100 s/day beside a 21,600 watch, or 73 to 82 beside a 28,800 one.

**2. Such a clock can also get a good log refused.** The same watch at 18,000, with a clock that loses 60 s/day. Again no tick comes within 18 ms of a beat.

    python3 -c 'for t in sorted([i/5+i%2*.0005 for i in range(300)]+[.14+i*1.0007 for i in range(60)]): print(round(t*32768))' |
      tmp/main --hz 32768 --bits 32 --bph 18000 --within 10

- Right answer: 0.0 s/day, 0.50 ms and `yes`. Five readings in six are perfectly steady beats, and README.md refuses a log with a clock only if under three in five are.
- What it did: `found no steady beat within 5% of the intended rate; check --bph, --hz and --bits`, with exit code 1.
- How often: for about a quarter of the starting moments, if the clock loses 60 to 76 s/day, or gains 60.

**3. A long log with many gaps takes a minute or two if the rate drifts.** Here the sensor listens for 30 s of each minute for two days, while the watch runs down from 0 to -600 s/day. That's 691,200 readings.

    python3 -c 'for n in range(2880*240): k,i=divmod(n,240); print(round((60*k+i/8*86400/(86400-600*k/2880))*1e6)%2**32)' |
      tmp/main --hz 1000000 --bits 32 --bph 28800

- Right answer: 2,880 stretches in seconds. It takes 5 s with `0` for `600`.
- What it did: it found the 2,880 stretches, but took 83 s, or 108 s beside other runs. One day's log took 61 s with the same fall in rate, 27 s with a fall to -200 s/day, and under 3 s with none.

### For the owner to decide
README.md, NOTES.md or the ticket allows each of these, but each could hurt. I saw them all, with `--within 10`.

A bad watch can get a `yes`:
- **A stopped watch passes on a nearby clock's ticks.** A 21,600 watch runs dial up, but stops crown down, where the sensor hears only a clock's 60 one-second ticks. That row reads `0.0 s/day, give or take 1.3; beat error not measured`, and the exit code is 0. Should a row with no beat error be able to pass?
- **A mistyped position hides its sitting.** After 30 s of `position dial up` at +3 s/day come 25 s of `Position crown down` at -60. The capital makes a malformed line, so there's one row, and it passes. The line is reported as skipped, and the exit code is 3. Joining two logs does the same if the first has no final newline. Should such a line stop the run, as a bad name does?
- **Only a sitting's largest stretch is judged.** The same two stretches in one sitting pass with exit code 0, below a stretch that's printed as `-60.0 s/day … (losing)`.
- **Two rates are averaged if no gap splits them.** 30 s at +200 s/day and then 30 s at -200 read as `-0.5 s/day, give or take 5.9`, with no warning.
- **Beats that are over 5% out are noise.** A watch that keeps time for 40 s and then gallops 10% fast for 18 s passes, with 159 readings ignored.
- **A very short log passes.** Six beats gave `+5.3 s/day, give or take 108.1`.

A good watch can get a `no`:
- **Noise can make a tiny stretch of its own, which is judged like any other.** With 30 strays in the 2 s before a clean minute and 30 in the 2 s after, as from handling the watch, 11 logs in 1,000 didn't pass. In one, four strays read as `+123.4 s/day … (gaining)`. Eight ticks of a clock that loses 26 s/day, heard in an 8 s silence of a 21,600 watch, failed it too. Should so small a stretch be judged?
- **Hidden wraps change the rate, with no note about wrapping.** Take a 28,800 watch at +7.0 s/day whose sensor misses 16 beats in every 40. With 16 bits at 32,768 Hz it reads `+11.3 s/day, give or take 1.6` and `0 missed`. Should the note appear even if no gap is seen?
- **Small slips add up, and the give or take covers only the worst.** A perfect watch that's jolted by 1.5 ms in each of five 5 s gaps reads `-11.8 s/day, give or take 3.4 (losing)`.
- **A second watch can be blended in.** A perfect watch beside one at -60 s/day read `-22.0 s/day, give or take 1.0`.
- **A first line that's cut short ends the settling at once.** With `--settle 15` just that reading was left out, and the unsettled beats failed the watch. The ticket accepts this limit, but a capture that starts in the middle of a line is enough to meet it.

The beat error can be wrong, with a narrow give or take:
- With one hidden wrap of 11 beats (19,800, and 16 bits at 32,768 Hz), a true 0.40 ms read `0.00 ms, give or take 0.11`.
- With every tock heard only by its echo 8 ms later, a true 0 ms read `8.00 ms, give or take 0.08`.

## 2027-01-07, at 682a15e
The code is as it was at the review above, so its three bugs are still open. I looked at other kinds of sensor, in tens of thousands of simulated logs with known answers: readings that come in coarse steps, uneven jitter, beats missed in a pattern or in bursts, ticks and tocks with different echoes, bursts of hum or rubbing, garbled, doubled and swapped lines, and a watch that stops and restarts. I also tried the options' extremes, links, pipes, a folder, a full disk, UTF-16, and ten kinds of day-long log. Nothing panicked, and the slowest run took 17 s.

### Bugs
**1. If the readings come in steps of a millisecond or so, a bad watch can pass and a perfect one can fail.** A sensor gives such readings if it's polled every 1 ms and then reads a microsecond counter. Here a steady 28,800 watch loses 60 s/day for a minute, with 0.5 ms of beat error and no noise or missed beats.

    python3 -c 'for i in range(480): print(int((i/8/(1-60/86400)+i%2*.0005)*1000)*1000)' |
      tmp/main --hz 1000000 --bits 32 --bph 28800 --within 10

- Right answer: one stretch, -60.0 s/day and `no`, which is what it prints for the same times in milliseconds, with `--hz 1000`. The options describe the counter truly, no reading is as much as 1 ms out, and NOTES.md says that the sensor's jitter is learned from the log.
- What it did: 42 stretches, every one at `0.0 s/day`, with 98 beats ignored as noise. It ended `yes`, with exit code 0.

A sound card that's read in blocks of 64 samples does the reverse to a watch that keeps exact time:

    python3 -c 'for i in range(480): print(int((i/8+i%2*.0005)*44100)//64*64)' |
      tmp/main --hz 44100 --bits 32 --bph 28800 --within 10

- Right answer: one stretch, no clear gain or loss, and `yes`, by rule 4. It gives that if the log counts blocks, with `--hz 689.0625`.
- What it did: 64 stretches, every one at `+133.4 s/day`, and `no, stretch 6 is gaining`, with exit code 5.
- How often: I tried 1,000 watches of six common speeds, at up to 100 s/day either way, with 1 ms steps and 0.05 ms of jitter. It passed 167 that were over 20 s/day out, and refused 115. In milliseconds, 1,000 of 1,000 were right. With the sound card, it failed 713 perfect watches in 1,000, and passed none.

**2. A perfect watch can fail if its tocks are heard much less sharply than its ticks.** Here the ticks are exact, and the tocks have 1 ms of jitter. There's no noise, and no beat is missed.

    python3 -c 'import random; random.seed(2); [print(round((1+i/8+i%2*(.0005+random.gauss(0,.001)))*32768)) for i in range(480)]' |
      tmp/main --hz 32768 --bits 32 --bph 28800 --within 10

- Right answer: one stretch, no clear gain or loss, and `yes`, by rule 4. A worse sensor, with 1 ms of jitter on every beat, got `yes` 200 times in 200.
- What it did: five stretches, of which the fourth is `-45.4 s/day, give or take 38.9 (losing)`. It ended `no, stretch 4 is losing`, with exit code 5.
- How often: 33 seeds in 400 gave `no`. With 0.1 ms of jitter on the ticks, 1 in 200 gave `no` and 37 gave `can't tell`. With 0.3 ms, all passed.

**3. Two seconds of hum get a clean minute refused.** A perfect 28,800 watch is heard on every beat, and 60 Hz hum trips the sensor for 2 s in the middle.

    python3 -c 'for t in sorted([i/8+i%2*.0005 for i in range(480)]+[30.01+i/60 for i in range(120)]): print(round(t*32768))' |
      tmp/main --hz 32768 --bits 32 --bph 28800 --within 10

- Right answer: 0.0 s/day, 0.50 ms and `yes`, in one stretch or two. Four readings in five are exact beats, and 464 of the 480 are clear of the hum.
- What it did: `too many readings don't fit the beat; check --bph, --hz, --bits and the sensor`, with exit code 1.
- How often: for 182 starting moments in 200. One second of hum did no harm. With a 21,600 watch, a third of the logs were refused even when the hum came only after the last beat.

**4. A sensor that hears every third beat gets its log refused if it sometimes misses one more.** A sensor that takes 0.3 s to recover does that with a 28,800 watch. Here it's one beat later after every 22 readings, and every reading is an exact beat.

    python3 -c 'for i in range(160): print((3*i+i//22)*4096)' |
      tmp/main --hz 32768 --bits 32 --bph 28800 --within 10

- Right answer: 160 beats heard, 0.0 s/day and `yes`, which is what it prints with `21` for `22`. SPEC.md asks it to cope with missed beats, and NOTES.md says that such a rhythm, with no other, is taken for a sensor that hears only some of them.
- What it did: `too many readings don't fit the beat`, with exit code 1.
- How often: 179 logs in 200 if the sensor also misses 5% of beats at random, and 40 in 200 if it misses 1%.

### For the owner to decide
README.md or NOTES.md allows each of these, but each could hurt. I saw them all, with `--within 10`.

- **Turning the sensor up in mid-log can pass a bad watch.** An 18,000 watch loses 20 s/day. For 30 s the sensor hears only each beat's second sound, 12 ms late, and then it hears both. That's one stretch at `-2.6 s/day, give or take 18.9`, and `yes`. README.md warns only that echoes can spoil the beat error.
- **A `#` in a position's name can hide a sitting.** `position 6 up #1` at -60 s/day and then `position 6 up #2` at 0 are one position, so only the second is judged: `yes`, with exit code 0.
- **A forgotten first `position` line hides a sitting too.** 30 s at -60 s/day before the first one are reported as left out, but the answer is `yes`, with exit code 0. Should so many readings make it `can't tell`?
- **Hum can be measured as the watch.** With 3 s of 50 Hz hum in a perfect 18,000 watch's minute, 8 logs in 200 ended `no`. One such log had a stretch of `-4114.5 s/day, give or take 21.6 (losing)`.
- **Two swapped lines can cancel the beat error.** With 19,800, and 16 bits at 32,768 Hz, one swap in the middle turned a true 1.00 ms into `0.00 ms, give or take 0.11`. Nothing was split or called noise, though the note about wrapping appeared.
- **Missing every fourth beat loses the beat error.** All the ticks that were heard are ignored as noise, and it reads `not measured: too few ticks and tocks in a row`, though there were over 100 intervals of each kind.
