// All that it takes to find the beats among a log's sounds.
import ./gap { BeatTime }
import ./setup { Nanos }

// The counter's size is left out, so that it can't affect which sounds are taken for beats.
pub data Scale {
  intended_beat: BeatTime,
  resolution: Nanos,  // one count of the counter, or the sensor's step once a longer one is found
}
