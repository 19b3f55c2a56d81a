// Hands the officer a file, such as a backup.
import browser
import icons { Icon }
import json
import ../calendar
import ../state

pub fn download(contents: Str, name: Str, extension: Str) {
  Files.download(File([contents], "avocado-{name}-{calendar.device_date}.{extension}"))
}

pub view BackupButton() {
  <button class="primary" on.click={download(json.encode(state.whole_board), "board", "json")}>
    <Icon name={icons.download}/>"Download a backup"
  </button>
}
