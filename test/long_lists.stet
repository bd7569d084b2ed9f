// Solves long lists in which a few tilts decide the mount. slow/long_lists.stet has more lists, and
// longer ones.

import ./support/traps { escapes_every_trap }

fn main() -> u8 {
  if escapes_every_trap(1_000, 3) { 0 } else { 1 }
}
