// The arithmetic that rate.stet's claims rest on.
part of rate

proof fn roundings_add_up(tenths: Int, nanos: Int, gain: Int, time: Int, bph: Int) {
  require bph > 0, (nanos * bph - gain).abs() <= bph
  require is_nearest(tenths, nanos, time)
  claim is_daily_gain(tenths, gain, time, bph)
}

proof fn rounds_within_margin(tenths: Int, margin: Int, nanos: Int, error: Int, time: Int) {
  require time > 0, is_nearest(tenths, nanos, time), is_margin(margin, error, time)
  claim if -error <= nanos <= error { -margin <= tenths <= margin }
}

proof fn against_margin(tenths: Int, margin: Int, gain: Int, error: Int, time: Int, bph: Int) {
  require is_daily_gain(tenths, gain, time, bph), is_margin(margin, error, time)
  require time > 0, bph > 0, error >= 1
  claim margin > 0
  claim if gain >= 0 { tenths >= -margin }
  claim if 2 * 864_000 * gain > (2 * 864_000 * (error + 1) + 3 * time) * bph { tenths > margin }
}

proof fn is_the_same_per_beat(tenths: Int, gain: Int, time: Int, bph: Int, beats: Int) {
  require is_daily_gain(tenths, beats * gain, beats * time, bph), beats > 0, bph > 0
  claim is_daily_gain(tenths, gain, time, bph)
}
