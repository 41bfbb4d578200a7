// A quiet spell of a billion readings. With the constant first, the loads' rows go on rotating, and
// rounding piles up in them. Run it with
// `stet build slow/billion.stet -o tmp/billion && tmp/billion`.

import ../test/quiet_spell { Closure }

fn main() {
  unpredicted = quiet_spell.play(Closure { busy: 5, quiet: 1_000_000_000, is_constant_first: true })
  if unpredicted != 3 { panic("{unpredicted} readings weren't predicted") }
}
