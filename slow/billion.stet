// A quiet spell of a billion readings. With the constant first, the loads' rows go on rotating, and
// rounding piles up in them. Run it with
// `stet build slow/billion.stet -o tmp/billion && tmp/billion`.

import ../test/quiet_spell { Closure }

fn main() {
  _ = quiet_spell.play(Closure { busy: 5, quiet: 1_000_000_000, is_constant_first: true })
}
