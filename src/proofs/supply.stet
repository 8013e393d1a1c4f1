// Lemmas about the distance that a supply gains.
part of supply

pub proof fn Supply.gains_add_up(self, from: Int, middle: Int, to: Int) {
  require from <= middle <= to
  claim @gain_between(from, to) == @gain_between(from, middle) + @gain_between(middle, to)
}

pub proof fn Supply.gains_nothing(self, from: Int, to: Int) {
  require every second in from..to { not is_supplied(@stretches, second) }
  claim @gain_between(from, to) == 0
  decreases max(to - from, 0)

  if from < to { @gains_nothing(from, to - 1) }
}
