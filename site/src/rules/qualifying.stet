// Decides which boats turned up often enough to be ranked.
import ./places { WinScore }
import ./scoresheet { Card, Scoresheet }
import ./season { Rules }

// A race counts even if it's discarded or has no weight.
pub fn races_counted(card: Card, rules: Rules) -> Size {
  spec sailed = card.outcomes.count(it => it is :finished(_) | :retired)
  spec duties = card.outcomes.count(it => it is :on_duty)
  claim result == if rules.duties_qualify { sailed + duties } else { sailed }

  card.outcomes.count(it => it.is_sailed() or (rules.duties_qualify and it is :on_duty))
}

pub fn qualifies(card: Card, rules: Rules) -> Bool {
  claim result == (races_counted(card, rules) >= rules.races_to_qualify)

  rules.races_to_qualify == 0 or races_counted(card, rules) >= rules.races_to_qualify
}

// It's too soon to say so until a race has been scored.
pub fn no_boat_qualifies(sheet: Scoresheet, rules: Rules) -> Bool {
  claim result
    == (sheet.races.size > 0 and every card in sheet.cards { not qualifies(card, rules) })

  not sheet.races.is_empty() and not sheet.cards.any(card => qualifies(card, rules))
}

pub proof fn a_wins_score_qualifies_nobody(card: Card, rules: Rules, win_score: WinScore) {
  claim qualifies(card, Rules { ..rules, win_score }) == qualifies(card, rules)
}
