// One result in a small box, whose look says how the points came about.
import icons { Icon }
import ../rules/report { Score }
import ./words

pub table Look | meaning: Str {
  podium       | "3 points or fewer"
  finished     | "Other finishes"
  retired      | "Retired"
  absent       | "Didn't start"
  duty         | "Ran the race"
}

fn look_of(score: Score) -> Look {
  match score.outcome {
    :finished(_) => if score.points.to_float() <= 3.0 { :podium } else { :finished }
    :retired => :retired
    :absent => :absent
    :on_duty => :duty
  }
}

// The points as a results sheet has them, with a code after them. A discard is in square brackets,
// since a spreadsheet would read (3) as a negative number.
pub fn written(score: Score) -> Text {
  text = "{words.short(score.points)} {code(score)}"
  if score.is_discarded { "[{text.trim()}]" } else { text.trim() }
}

fn code(score: Score) -> Str {
  match score.outcome {
    :finished(_) => ""
    :retired => "RET"
    :absent => "DNC"
    :on_duty => "DUTY"
  }
}

pub view ScoreChip(score: Score) {
  <span class="score" data-look={look_of(score).name} class.discarded={score.is_discarded}>
    <span>{words.short(score.points)}</span>
    if score.outcome is not :finished(_) { <small>" {code(score)}"</small> }
    if score.is_discarded { <span class="sr-only">" discarded"</span> }
  </span>
}

pub view CompulsoryMark() {
  <span class="muted" role="img" aria-label="Compulsory"><Icon name={icons.lock}/></span>
}

pub view ScoreKey() {
  <ul class="note">
    for look in Look.all {
      <li><i class="score" data-look={look.name}></i>{look.meaning}</li>
    }
    <li><i class="score discarded" data-look="finished"></i>"Discarded"</li>
    <li><Icon name={icons.lock}/>" Compulsory, so never discarded"</li>
  </ul>
}
