// Chooses how many days a screen covers, and when they end.
import time { Date }
import ../../src/period { Length }

const lengths: List<Length> = [7, 14, 30, 90]

pub view PeriodPicker(edit length: Length, edit until: Date?) {
  <div class="row period-picker">
    <div class="segmented" role="group" aria-label="Period">
      for choice in lengths {
        <button aria-pressed={choice == @length} on.click={@length = choice}>
          "{choice} days"
        </button>
      }
    </div>
    <label>"Up to" <input type="date" value={@until} on.change={@until = value}/></label>
  </div>
}
