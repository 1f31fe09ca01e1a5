// Divides a championship's importance among the three kinds of race.

pub table Kind | label: Str | plural: Str {
  evening      | "Evening"  | "Evening races"
  weekend      | "Weekend"  | "Weekend races"
  regatta      | "Regatta"  | "Regatta races"
}

pub type Percent = Int where 0 <= it <= 100

pub data Shares { evening: Percent, weekend: Percent, regatta: Percent }
  where evening + weekend + regatta == 100

pub fn Shares.share(self, kind: Kind) -> Percent {
  match kind {
    :evening => @evening
    :weekend => @weekend
    :regatta => @regatta
  }
}

// Gives one kind this share. The other two divide the rest in the proportion that they had.
pub fn Shares.with_share(self, kind: Kind, share: Percent) -> Shares {
  claim result.share(kind) == share
  claim if share == @share(kind) { result == self }

  // Each of the others gets its old part of the rest, to the nearest percent.
  spec old_rest = 100 - @share(kind)
  claim every other: Kind {
    other == kind
      or -old_rest
        <= 2 * (result.share(other) * old_rest - @share(other) * (100 - share))
        <= old_rest
  }

  match kind {
    :evening => {
      (weekend, regatta) = divide(100 - share, @weekend, @regatta)
      Shares { evening: share, weekend, regatta }
    }
    :weekend => {
      (evening, regatta) = divide(100 - share, @evening, @regatta)
      Shares { evening, weekend: share, regatta }
    }
    :regatta => {
      (evening, weekend) = divide(100 - share, @evening, @weekend)
      Shares { evening, weekend, regatta: share }
    }
  }
}

fn divide(rest: Percent, first: Percent, second: Percent) -> (Percent, Percent) {
  both = first + second
  part = if both == 0 { rest / 2 } else { (rest * first + both / 2) / both }
  (part, rest - part)
}

// The weight of one race of this kind, in a season whose races are `races`. A kind's share is
// spread evenly over its races. Multiplying by the other kinds' counts does that without a
// division.
pub fn Shares.race_weight(self, kind: Kind, races: [Kind]) -> Int {
  claim result >= 0 and (result == 0) == (@share(kind) == 0)

  evenings = count_or_one(races, :evening)
  weekends = count_or_one(races, :weekend)
  regattas = count_or_one(races, :regatta)
  match kind {
    :evening => @evening * weekends * regattas
    :weekend => @weekend * evenings * regattas
    :regatta => @regatta * evenings * weekends
  }
}

fn count_or_one(races: [Kind], kind: Kind) -> Int { max(1, races.count(it => it == kind)) }

// The weight that a share of 1% comes to. It's the same for every kind.
pub spec fn one_percent(races: [Kind]) -> Int {
  count_or_one(races, :evening) * count_or_one(races, :weekend) * count_or_one(races, :regatta)
}

// Taken together, the races of each kind weigh in proportion to its share, however many they are.
pub proof fn kinds_weigh_as_their_shares(shares: Shares, races: [Kind], kind: Kind) {
  require races.has(kind)

  claim races.count(it => it == kind) * shares.race_weight(kind, races)
    == shares.share(kind) * one_percent(races)
}
