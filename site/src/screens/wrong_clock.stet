// What's shown in place of any screen while the device's date can't be right.
import zone
import ../calendar
import ../parts/downloads { BackupButton }

pub view WrongClock() {
  <title>"Check this device's date"</title>
  <div class="empty">
    <h1>"This device's date is {zone.format("%-d %b %Y", calendar.device_date.start_of_day())}"</h1>
    <p>"That can't be right. Nothing has been lost, and the board is back once you correct it."</p>
    <BackupButton/>
  </div>
}
