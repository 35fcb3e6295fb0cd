// The sensor's counter, which wraps to zero when it fills.

pub type Bits = Int where 1 <= it <= 64

// How many different readings a counter has.
pub type Capacity = i128 where 2 <= it <= 18_446_744_073_709_551_616

pub fn capacity(bits: Bits) -> Capacity { i128(1) << bits }

expect capacity(1) == 2
expect capacity(16) == 65_536
expect capacity(64) == 18_446_744_073_709_551_616
