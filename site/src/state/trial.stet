// The rules that the sliders are set to, and the standings that follow from them.
import storage
import ../rules/qualifying
import ../rules/report
import ../rules/season { Proposal, Rules }
import ../rules/shares { Kind, Percent }
import ../sample
import ./club

live saved = storage.slot("rules", sample.usual_rules)

// The shares from before the latest slider began to move. Working from these, and not from its last
// step, means that sliding away and back leaves the other two as they were.
var origin = sample.usual_rules.shares

// This is the whole proposal, since the id of one that's deleted is used again.
var chosen: Proposal? = none

pub live rules = @saved.value
pub live ranked = report.rank_fleet(club.sheet, @rules)
pub live verdict = report.verdict(@ranked)
pub live no_boat_qualifies = qualifying.no_boat_qualifies(club.sheet, @rules)

// The proposal that gains and losses of places are measured from. It's the first, until one is
// chosen.
pub live baseline =
  club.season.proposals.first_where(it => it == @chosen) else club.season.proposals.first()

live baseline_ranked = @baseline.map(it => report.rank_fleet(club.sheet, it.rules)) else []

pub fn compare_with(proposal_id: Int) {
  @chosen = club.season.proposals.first_where(it => it.id == proposal_id)
}

// A boat that hasn't qualified, under either of the rules, has no places to gain or lose.
pub fn places_gained(standing: report.Standing) -> Int {
  before = @baseline_ranked.first_where(it => it.boat.id == standing.boat.id) else return 0
  (some(then), some(now)) = (before.rank, standing.rank) else return 0
  then - now
}

pub fn set_rules(next: Rules) { @saved.set(next) }

pub fn set_discards(discards: Size) { set_rules(Rules { ..@rules, discards }) }

pub fn slide(kind: Kind, share: Percent) {
  now = @rules.shares
  if @origin.with_share(kind, now.share(kind)) != now { @origin = now }
  set_rules(Rules { ..@rules, shares: @origin.with_share(kind, share) })
}
