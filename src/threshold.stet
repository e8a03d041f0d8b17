// What makes someone reportable, and the rule for when they may be cleared.
part proofs/threshold

import ./fraction { Fraction }
import ./notation

// Rules differ on whether exactly the level counts.
pub table Comparison | words: Str {
  more_than          | "more than"
  at_least           | "at least"
}

pub data Threshold { comparison: Comparison, level: Fraction }
  where is_meaningful(comparison, level)

// "At least 0%" would take in everyone alive, and a level above 100% is a slip.
fn is_meaningful(comparison: Comparison, level: Fraction) -> Bool {
  not level.exceeds(Fraction.one()) and not (comparison is :at_least and level.is_zero())
}

// Whether `top / bottom` meets the threshold.
pub spec fn Threshold.is_met_at(self, top: Int, bottom: Int) -> Bool {
  match @comparison {
    :more_than => top * @level.bottom() > @level.top() * bottom
    :at_least => top * @level.bottom() >= @level.top() * bottom
  }
}

pub fn Threshold.is_met_by(self, amount: Fraction) -> Bool {
  claim result == @is_met_at(amount.top(), amount.bottom())

  match @comparison {
    :more_than => amount.exceeds(@level)
    :at_least => not @level.exceeds(amount)
  }
}

// Reads a threshold such as "more than 25%" or "at least 1/10".
pub fn Threshold.parse(text: Str) -> Threshold? {
  comparison = try Comparison.all.first_where(each => text.starts_with("{each.words} "))
  level = try notation.parse(text[comparison.words.size + 1..])
  if not is_meaningful(comparison, level) { return none }
  Threshold { comparison, level }
}

pub Threshold is Shown {
  fn text(self) -> Text { "{@comparison.words} {notation.percentage(@level)}" }
}

// How much of something a person is known to have, and how much more could turn out to be theirs.
pub data Stake { traced: Fraction, untraced: Fraction }

pub fn Stake.ceiling(self) -> Fraction {
  claim result.is_sum_of(@traced, @untraced)

  @traced.plus(@untraced)
}

// Whether `top / bottom` is no less than what's traced, and no more than the ceiling.
pub spec fn Stake.allows(self, top: Int, bottom: Int) -> Bool {
  @traced.top() * bottom <= top * @traced.bottom() and @covers(top, bottom)
}

// Whether `top / bottom` is no more than the ceiling.
pub spec fn Stake.covers(self, top: Int, bottom: Int) -> Bool {
  top * (@traced.bottom() * @untraced.bottom()) <= sum_top(@traced, @untraced) * bottom
}

pub type Standing = reportable | undecided | cleared

// The standing of someone who has both, on different grounds or through different groups.
pub table stronger(first: Standing, second: Standing) -> Standing {
  :reportable | _           => :reportable
  _           | :reportable => :reportable
  :cleared    | :cleared    => :cleared
  _           | _           => :undecided
}

pub fn Threshold.standing(self, stake: Stake) -> Standing {
  claim (result == :reportable) == @is_met_at(stake.traced.top(), stake.traced.bottom())
  claim (result == :cleared) == not @is_met_with(stake.traced, stake.untraced)

  ceiling = stake.ceiling()

  // The ceiling is in lowest terms, and the claim is about the same sum before it was reduced.
  spec top = sum_top(stake.traced, stake.untraced)
  spec bottom = stake.traced.bottom() * stake.untraced.bottom()
  proof more_still_meets(self, ceiling.top(), ceiling.bottom(), top, bottom)

  if @is_met_by(stake.traced) { return :reportable }
  if @is_met_by(ceiling) { :undecided } else { :cleared }
}

// Whether the sum of the two amounts meets the threshold.
pub spec fn Threshold.is_met_with(self, first: Fraction, second: Fraction) -> Bool {
  @is_met_at(sum_top(first, second), first.bottom() * second.bottom())
}

spec fn sum_top(first: Fraction, second: Fraction) -> Int {
  first.top() * second.bottom() + second.top() * first.bottom()
}

// If `a / b` meets a threshold, so does any `c / d` that's no smaller.
proof fn more_still_meets(threshold: Threshold, a: Int, b: Int, c: Int, d: Int) {
  require b > 0, d > 0, a * d <= c * b
  claim if threshold.is_met_at(a, b) { threshold.is_met_at(c, d) }
}

// The ways to be reportable. Any one of them is enough.
pub type Ground = ownership | votes | board

pub data Thresholds { ownership: Threshold, votes: Threshold, board: Threshold }

pub fn Thresholds.on(self, ground: Ground) -> read Threshold {
  match ground {
    :ownership => @ownership
    :votes => @votes
    :board => @board
  }
}

pub data Stakes { ownership: Stake, votes: Stake, board: Stake }

pub fn Stakes.on(self, ground: Ground) -> read Stake {
  match ground {
    :ownership => @ownership
    :votes => @votes
    :board => @board
  }
}

pub fn Thresholds.standing_on(self, ground: Ground, stakes: Stakes) -> Standing {
  @on(ground).standing(stakes.on(ground))
}

// A person is judged as a group of one that pools everything.
pub fn Thresholds.standing(self, stakes: Stakes) -> Standing {
  claim (result == :reportable) == @are_met_by(stakes)
  claim (result == :cleared) == not @could_be_met_by(stakes)

  @group_standing(GroupStakes {
    ownership: stakes.ownership,
    votes: stakes.votes,
    board: stakes.board,
  })
}

pub spec fn Thresholds.are_met_by(self, stakes: Stakes) -> Bool {
  @ownership.is_met_at(stakes.ownership.traced.top(), stakes.ownership.traced.bottom())
    or @votes.is_met_at(stakes.votes.traced.top(), stakes.votes.traced.bottom())
    or @board.is_met_at(stakes.board.traced.top(), stakes.board.traced.bottom())
}

pub spec fn Thresholds.could_be_met_by(self, stakes: Stakes) -> Bool {
  @ownership.is_met_with(stakes.ownership.traced, stakes.ownership.untraced)
    or @votes.is_met_with(stakes.votes.traced, stakes.votes.untraced)
    or @board.is_met_with(stakes.board.traced, stakes.board.untraced)
}

// A group that pools only control has no ownership figure.
pub data GroupStakes { ownership: Stake?, votes: Stake, board: Stake }

pub fn GroupStakes.on(self, ground: Ground) -> Stake? {
  match ground {
    :ownership => @ownership
    :votes => @votes
    :board => @board
  }
}

// The one place where the grounds are combined.
pub fn Thresholds.group_standing(self, stakes: GroupStakes) -> Standing {
  claim (result == :reportable) == @are_met_by_group(stakes)
  claim (result == :cleared) == not @could_be_met_by_group(stakes)

  on_control = stronger(@votes.standing(stakes.votes), @board.standing(stakes.board))
  shares = stakes.ownership else return on_control
  stronger(@ownership.standing(shares), on_control)
}

pub spec fn Thresholds.are_met_by_group(self, stakes: GroupStakes) -> Bool {
  (stakes.ownership is some(shares)
      and @ownership.is_met_at(shares.traced.top(), shares.traced.bottom()))
    or @votes.is_met_at(stakes.votes.traced.top(), stakes.votes.traced.bottom())
    or @board.is_met_at(stakes.board.traced.top(), stakes.board.traced.bottom())
}

pub spec fn Thresholds.could_be_met_by_group(self, stakes: GroupStakes) -> Bool {
  (stakes.ownership is some(shares) and @ownership.is_met_with(shares.traced, shares.untraced))
    or @votes.is_met_with(stakes.votes.traced, stakes.votes.untraced)
    or @board.is_met_with(stakes.board.traced, stakes.board.untraced)
}
