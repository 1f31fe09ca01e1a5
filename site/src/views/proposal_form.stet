// Saves the rules on trial under a name.
import unicode
import widgets/toasts
import ../rules/season { Proposal }
import ../state/club
import ../state/deeds
import ../state/trial
import ./form_dialog { FormDialog }
import ./words

pub view SaveProposalButton() {
  var is_open = false

  <button class="primary" on.click={@is_open = true}>"Save as a proposal"</button>
  if @is_open { <ProposalForm on.close={@is_open = false}/> }
}

view ProposalForm(on.close) {
  var name = ""
  var problem: Text? = none

  fn save() {
    title: Text = unicode.trim(@name)
    rules = trial.rules
    @problem =
      words.name_problem(title, "proposal", taken: club.season.proposals.map(it => it.name))
    if @problem is not none { return }
    is_saved = club.change(
      deeds.saving_form("proposal", none, title),
      season => season.put_proposal(Proposal { id: season.unused_id(), name: title, rules }),
    )

    if not is_saved { return }
    toasts.show("“{title}” is now among the proposals.", kind: :success)
    on.close()
  }

  <FormDialog title="New proposal" problem={@problem} on.save={save()} on.close={on.close()}>
    <p>{words.rules_text(trial.rules)}</p>
    <label>"Name" <input autofocus maxlength="40" value={edit @name}/></label>
  </FormDialog>
}
