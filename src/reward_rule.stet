// The rule for the reward, as the claims in reward.stet state it. None of this is built.
part of reward

pub spec fn Pool.halves(self) -> [Int] { range_list(0, 2 * @feature_count) }

pub spec fn is_earned_by(support: [Support], half: Int) -> Bool {
  match support.get(half / 2) {
    some(:full) => true
    some(:partial) => half % 2 == 0
    some(:nothing) | none => false
  }
}

// `key` is a searcher and a document.
pub spec fn Pool.has_shown(self, key: (Text, Size), half: Int) -> Bool {
  @credits.get(key) is some(support) and is_earned_by(support, half)
}

// How many searchers have shown that the document earns the half.
spec fn finder_count(credits: [Credit], half: Int, document: Int) -> Int {
  credits.count(credit => credit.key.1 == document and is_earned_by(credit.value, half))
}

// How many documents earn the half.
spec fn earner_count(credits: [Credit], document_count: Int, half: Int) -> Int {
  range_list(0, document_count).count(document => finder_count(credits, half, document) > 0)
}

// A half is divided among its documents, and each one's part among its finders.
spec fn ways(credits: [Credit], document_count: Int, half: Int, credit: Credit) -> Int {
  if not is_earned_by(credit.value, half) { return 0 }
  earner_count(credits, document_count, half) * finder_count(credits, half, credit.key.1)
}

spec fn share(points: Int, divisor: Int) -> Int {
  if divisor > 0 { points / divisor } else { 0 }
}

spec fn Pool.points(self, credit: Credit, per_half: Int) -> Int {
  @halves().sum(half => share(per_half, ways(@credits.entry_list(), @document_count, half, credit)))
}

spec fn only_if(condition: Bool, points: Int) -> Int {
  if condition { points } else { 0 }
}

spec fn Pool.due(self, searcher: Text, per_half: Int) -> Int {
  @credits.entry_list().sum(credit => only_if(credit.key.0 == searcher, @points(credit, per_half)))
}

pub spec fn is_earned(credits: [Credit], half: Int) -> Bool {
  credits.any(credit => is_earned_by(credit.value, half))
}

pub spec fn Pool.unearned_halves(self) -> Int {
  @halves().count(half => not is_earned(@credits.entry_list(), half))
}

// The points that are due to each searcher, and last to nobody.
spec fn Pool.dues(self, searchers: [Text], per_half: Int) -> [Int] {
  searchers.map(searcher => @due(searcher, per_half)) + [per_half * @unearned_halves()]
}

// Whether no share of a half is rounded, if it's worth this many points.
spec fn Pool.divides_exactly(self, per_half: Int) -> Bool {
  per_half > 0 and every half in 0..2 * @feature_count {
    every credit in @credits.entry_list() {
      divisor = ways(@credits.entry_list(), @document_count, half, credit)
      if divisor > 0 { per_half % divisor == 0 }
    }
  }
}

// What each searcher gets, and last what's unawarded.
pub spec fn Award.amounts(self) -> [Pot] { @payouts.map(payout => payout.amount) + [@unawarded] }

// Whether the award gives everyone their exact due, fairly rounded to cents.
pub spec fn Pool.is_paid_by(self, award: Award, searchers: [Text], per_half: Int) -> Bool {
  @divides_exactly(per_half)
    and rounding.is_fair(
      award.pot,
      @dues(searchers, per_half),
      2 * @feature_count * per_half,
      award.amounts(),
    )
}
