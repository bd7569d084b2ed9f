// Tries the traps of test/long_lists.stet at full size. It takes too long for the gate, so run it
// by `stet build slow/long_lists.stet -o tmp/long_lists && tmp/long_lists`.

import /test/support/traps { escapes_every_trap }

fn main() -> u8 {
  if escapes_every_trap(1_000, 20) and escapes_every_trap(10_000, 5) { 0 } else { 1 }
}
