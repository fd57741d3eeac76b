// Chooses how many days a screen covers, and when they end.
import time { Date }
import ../../src/period { Length }

const lengths: List<Length> = [7, 14, 30, 90]

// `latest` is where the period ends until the person chooses otherwise.
pub view PeriodPicker(edit length: Length, edit until: Date?, latest: Date?) {
  <div class="row period-picker">
    <div class="segmented" role="group" aria-label="Period">
      for choice in lengths {
        <button aria-pressed={choice == @length} on.click={@length = choice}>
          "{choice} days"
        </button>
      }
    </div>
    <label>
      "Up to"
      <input
        type="date"
        value={if @until is none { latest } else { @until }}
        on.change={@until = value}
      />
    </label>
  </div>
}
