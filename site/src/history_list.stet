// What has happened to a day, newest first.
import widgets/relative_time { RelativeTime }
import ../../src/history { Line }

const lines_at_first = 6

pub view HistoryList(lines: List<Line>) {
  var shows_all = false
  live shown_count = if @shows_all { lines.size } else { min(lines.size, lines_at_first) }

  if lines.is_empty() {
    <p class="muted">"Nothing has been entered for this day."</p>
  }
  <ol class="history" tabindex="-1">
    for line in lines[..@shown_count] {
      <li>
        <p class="what"><strong>{line.who}</strong>" {line.what}"</p>
        <RelativeTime class="muted" at={line.at} is_past/>
        if not line.detail.is_empty() { <p class="detail">{line.detail}</p> }
      </li>
    }
  </ol>
  if @shown_count < lines.size {
    <div><button class="small" on.click={@shows_all = true}>"Show all {lines.size}"</button></div>
  }
}
