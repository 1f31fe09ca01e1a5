// Starts, renames, downloads and opens whole seasons.
import browser
import icons { Icon }
import json
import unicode
import uploads
import widgets/dialog
import widgets/menus { Menu, MenuItem }
import ../rules/season { Season }
import ../sample
import ../state/club
import ../state/deeds
import ../state/navigation
import ../state/saving
import ./form_dialog { FormDialog }
import ./words

type Errand = start | rename(old_name: Text) | open

var errand: Errand? = none

pub view SeasonMenu() {
  <Menu class="ghost" aria-label="Season">
    view label() {
      <Icon name={icons.folder_open}/> <span class="wide-only">"Season"</span>
    }
    <MenuItem on.click={@errand = :start}>"Start a new season…"</MenuItem>
    <MenuItem on.click={@errand = :rename(club.season.name)}>"Rename this season…"</MenuItem>
    <MenuItem on.click={download()}>"Download this season"</MenuItem>
    <MenuItem on.click={@errand = :open}>"Open a season's file…"</MenuItem>
    <MenuItem on.click={load_sample()}>"Load the sample…"</MenuItem>
  </Menu>
}

pub view SeasonDialogs() {
  match @errand {
    some(:start) => <NameForm old_name={none}/>
    some(:rename(old_name)) => <NameForm key={old_name} old_name={old_name}/>
    some(:open) => <OpenDialog/>
    none => {}
  }
  <dialog.ConfirmDialog/>
}

pub view UnreadableSeason() {
  <div class="alert danger" role="alert">
    <div>
      <p>"The season that was saved in this browser can't be read, so this is the sample."</p>
      <p>"Your next change will take its place."</p>
      <button on.click={Files.download(File([saving.saved_text()], "Unreadable season.json"))}>
        "Download what was saved"
      </button>
    </div>
  </div>
}

fn warning() -> Text {
  "This replaces “{club.season.name}”. To keep that, download it first."
}

fn replace_season(next: Season) {
  deed = deeds.replacing_season(club.season, next)
  if not club.change(deed, current => current = copy next) { return }
  navigation.show(if next.boats.is_empty() { :fleet } else { :trial })
  @errand = none
}

fn download() {
  Files.download(File([json.encode(club.season)], "{club.season.name}.json"))
}

action load_sample() {
  skip if running

  if await dialog.confirm("Load the sample?", detail: warning(), accept: "Load it") {
    replace_season(sample.gull_reach())
  }
}

view NameForm(old_name: Text?) {
  var name: Text = old_name else ""
  var problem: Text? = none
  live is_new = old_name is none

  fn save() {
    if not @is_new and old_name != club.season.name {
      @problem = "Not saved. Another tab has renamed or replaced this season."
      return
    }

    title: Text = unicode.trim(@name)
    @problem = words.name_problem(title, "season")
    if @problem is not none { return }
    if @is_new {
      replace_season(Season(title))
    } else if club.change(deeds.renaming_season(club.season, title), it => it.name = copy title) {
      @errand = none
    }
  }

  <FormDialog
    title={if @is_new { "New season" } else { "Rename season" }}
    problem={@problem}
    on.save={save()}
    on.close={@errand = none}
  >
    if @is_new { <p>{warning()}</p> }
    <label>"Name" <input autofocus maxlength="60" value={edit @name}/></label>
  </FormDialog>
}

view OpenDialog() {
  var is_refused = false

  action open_file(file: File) {
    restart if running

    text = await Files.read_text(file)
    opened = json.try_decode<Season>(text else "") else {
      @is_refused = true
      return
    }

    replace_season(opened)
  }

  <dialog.Dialog aria-label="Open a season" on.close={@errand = none}>
    <div class="stack">
      <h2>"Open a season"</h2>
      <p>{warning()}</p>
      <uploads.DropZone class="empty" on.files={for file in value { open_file(file) }}>
        <p>"Drop a file here that was downloaded from this page."</p>
        <uploads.FileButton
          accept=".json"
          multiple={false}
          on.files={for file in value { open_file(file) }}
        >
          "Choose a file"
        </uploads.FileButton>
      </uploads.DropZone>
      if @is_refused {
        <p class="alert danger" role="alert">
          "That isn't a season's file, so nothing has changed."
        </p>
      }
      <button on.click={@errand = none}>"Cancel"</button>
    </div>
  </dialog.Dialog>
}
