// Taking the whole log out of the browser, putting one back, and starting again.
import browser
import icons { Icon }
import json
import uploads
import widgets/dialog
import widgets/toasts
import ../building
import ../rules/example { example_logbook }
import ../rules/exports { readings_csv }
import ../rules/logbook { Logbook }
import ../sheet

pub view BackupButtons() {
  <div class="row">
    <button on.click={download_backup()}><Icon name={icons.download}/>"Download a backup"</button>
    <uploads.FileButton
      accept=".json"
      multiple={false}
      on.files={for file in value { restore(file) }}
    >
      <Icon name={icons.upload}/>"Restore a backup"
    </uploads.FileButton>
    <button on.click={download_readings()}><Icon name={icons.sheet}/>"Readings as CSV"</button>
    if building.damaged_log is some(text) {
      <button on.click={Files.download(File([text], "filter-log-damaged.json"))}>
        "Download the damaged log"
      </button>
    }
    <button
      class="ghost end"
      on.click={replace_with(example_logbook(building.today), "the example")}
    >
      "Load the example"
    </button>
    <button class="ghost danger" on.click={replace_with(Logbook(), "an empty one")}>
      "Clear the log"
    </button>
  </div>
}

pub view StorageTrouble() {
  if building.has_save_failed {
    <p class="alert danger" role="alert">
      <span>
        "This browser couldn't save your latest changes, so they'll go when the tab is closed."
      </span>
      <button class="link" on.click={download_backup()}>"Download them"</button>
    </p>
  } else if building.is_unreadable {
    <p class="alert danger" role="alert">
      <span>
        "The log in this browser couldn't be read, so this is the example. Under Setup, you can download it as it is, and restore a backup."
      </span>
    </p>
  }
}

pub view ExampleNotice() {
  if building.logbook.is_example {
    <div class="example row">
      "This is a made-up laboratory. Try anything you like with it."
      <button class="link end" on.click={replace_with(Logbook(), "an empty one")}>
        "Start your own log"
      </button>
    </div>
  }
}

fn download_backup() {
  Files.download(File([json.encode(building.logbook)], "filter-log-{building.today}.json"))
}

fn download_readings() {
  Files.download(File([readings_csv(building.logbook)], "filter-readings-{building.today}.csv"))
}

action restore(file: File) {
  skip if running

  text = await Files.read_text(file) else ""
  match json.try_decode<Logbook>(text) {
    some(restored) => replace_with(restored, "the backup")
    none => toasts.show("That file isn't a sound backup, so nothing has changed.", kind: :error)
  }
}

action replace_with(other: Logbook, description: Text) {
  skip if running

  banks = building.logbook.banks.values()
  readings = banks.sum(bank => bank.history.readings.size)
  var detail = "That removes {banks.size.with_noun("bank", "banks")} and {readings.with_noun("reading", "readings")}."
  if sheet.is_begun { detail.add(" The round that hasn't been saved goes too.") }
  question = "Replace this log with {description}?"
  if await dialog.confirm(question, detail: detail, accept: "Replace", is_destructive: true) {
    sheet.replace_log(other)
  }
}
