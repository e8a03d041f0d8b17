part of threshold

pub proof fn Stake.allows_between(
  self,
  known: Int,
  unknown: Int,
  whole: Int,
  top: Int,
  bottom: Int,
) {
  require whole > 0, bottom > 0, @traced.equals(known, whole), @untraced.equals(unknown, whole)
  require bottom * known <= top * whole <= bottom * (known + unknown)
  claim @allows(top, bottom)
}

pub proof fn Stake.covers_less(
  self,
  ceiling: Fraction,
  most: Int,
  whole: Int,
  top: Int,
  bottom: Int,
) {
  require whole > 0, bottom > 0, ceiling.is_sum_of(@untraced, @traced), ceiling.equals(most, whole)
  require top * whole <= most * bottom
  claim @covers(top, bottom)
}

pub proof fn Threshold.same_meets(self, amount: Fraction, top: Int, bottom: Int) {
  require bottom > 0, amount.equals(top, bottom)
  claim @is_met_at(amount.top(), amount.bottom()) == @is_met_at(top, bottom)
}

pub proof fn Threshold.ceiling_meets(self, stake: Stake, top: Int, bottom: Int) {
  require bottom > 0, stake.covers(top, bottom)
  claim if @is_met_at(top, bottom) { @is_met_with(stake.traced, stake.untraced) }

  more_still_meets(
    self,
    top,
    bottom,
    sum_top(stake.traced, stake.untraced),
    stake.traced.bottom() * stake.untraced.bottom(),
  )
}
