// The committee's saved proposals, each with the boat that it would crown.
import fields
import icons { Icon }
import extra/data_table
import ../rules/qualifying
import ../rules/report
import ../rules/season { Proposal, Rules }
import ../rules/shares { Kind }
import ../state/club
import ../state/deeds
import ../state/trial
import ./cell_text { CellText }
import ./sails { BoatName }
import ./words

// `margin` is for sorting.
data Row { proposal: Proposal, verdict: report.Verdict?, margin: F64? }
Row is fields.Fields

const columns = [
  data_table.column("proposal.name", "Proposal", cell_class: "wrap"),
  data_table.column("shares", "Shares", width: 132, has_data: false),
  data_table.column("discards", "Discards", width: 72, has_data: false),
  data_table.column("trophy", "Trophy", cell_class: "wrap", has_data: false),
  data_table.column("margin", "Margin", width: 104, cell_class: "wrap"),
  data_table.actions_column("Actions", width: 120),
]

fn row_for(proposal: Proposal) -> Row {
  verdict = report.verdict(report.rank_fleet(club.sheet, proposal.rules))
  Row { proposal, verdict, margin: verdict?.margin.to_float() }
}

pub view Proposals() {
  live rows = club.season.proposals.map(proposal => row_for(proposal))
  live table = data_table.table(@rows, row => "{row.proposal.id}", columns, is_paged: false)

  <section class="panel" id="proposals">
    <hgroup>
      <h2>"Proposals before the committee"</h2>
      <p>"Each is rescored whenever a time or a handicap is corrected."</p>
    </hgroup>
    <data_table.Table
      table={@table}
      label="Proposals"
      empty="None yet. Set the sliders, and save them as a proposal."
    >
      view cell(row, field) {
        match field {
          "proposal.name" => <Title proposal={row.proposal}/>
          "shares" => <SharesBar rules={row.proposal.rules}/>
          "discards" => <CellText text="{row.proposal.rules.discards}"/>
          "trophy" => <Winners verdict={row.verdict} rules={row.proposal.rules}/>
          "margin" => if row.verdict is some(verdict) { <Margin verdict={verdict}/> }
          else => <Actions proposal={row.proposal}/>
        }
      }
    </data_table.Table>
  </section>
}

view Title(proposal: Proposal) {
  live settings = words.unusual_settings(proposal.rules)

  <span>{proposal.name}</span>
  if not @settings.is_empty() { <small class="unusual muted">{@settings.join(" ")}</small> }
}

view SharesBar(rules: Rules) {
  <span
    class="shares"
    role="img"
    aria-label={words.division(rules.shares)}
    title={words.division(rules.shares)}
  >
    for kind in Kind.all {
      share = rules.shares.share(kind)
      <span data-kind={kind.name} style.width="{share}%">
        if share >= 12 { "{share}" }
      </span>
    }
  </span>
}

view Winners(verdict: report.Verdict?, rules: Rules) {
  winners = verdict?.winners else []

  <span class="winners">
    if winners is [only] {
      <BoatName boat={only}/>
    } else if qualifying.no_boat_qualifies(club.sheet, rules) {
      {words.no_qualifier}
    } else {
      {words.names(winners)}
    }
  </span>
}

view Margin(verdict: report.Verdict) {
  if verdict.runners_up.is_empty() { return }
  <span class="margin">
    "{words.margin(verdict.margin)} "
    <small class="muted">"over {words.names(verdict.runners_up)}"</small>
  </span>
}

view Actions(proposal: Proposal) {
  live is_on_trial = trial.rules == proposal.rules

  <span class="actions">
    <button
      class="small"
      aria-label="Try {proposal.name}"
      aria-pressed={@is_on_trial}
      on.click={try_out(proposal)}
    >
      if @is_on_trial { "On trial" } else { "Try" }
    </button>
    <button
      class="small ghost icon"
      aria-label="Delete {proposal.name}"
      on.click={delete(proposal)}
    >
      <Icon name={icons.trash}/>
    </button>
  </span>
}

fn try_out(proposal: Proposal) {
  trial.set_rules(proposal.rules)
  Window.scroll_into_view("verdict")
}

fn delete(proposal: Proposal) {
  club.change(deeds.deleting_proposal(proposal), season => season.remove_proposal(proposal.id))
}
