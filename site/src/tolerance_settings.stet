// Each step's tolerance today, and every setting that has been made. An admin can add one.
import fields
import locale
import time { Date }
import extra/data_table { column }
import widgets/dialog { Dialog }
import ../../src/gap_limits { Tolerance }
import ../../src/tolerances { ListedStep, ShownSetting, ToleranceList }
import ./layout { Field }
import ./parts { tolerance_text }

pub view ToleranceSettings(list: ToleranceList, today: Date) {
  var step_id: Text? = none

  <section>
    <hgroup>
      <h2>"Tolerances"</h2>
      <p>"How much of a step's earlier count may stay unexplained on a day that's reconciled."</p>
    </hgroup>
    <ul class="list tolerances">
      for step in list.steps {
        <li>
          <div>
            {step.title}
            if step.has_left { " " <small>"no longer in the pipeline"</small> }
          </div>
          <span class="number">"{tolerance_text(step.tolerance)} today"</span>
          if list.may_set {
            <button aria-label="Set the tolerance for {step.title}" on.click={@step_id = step.id}>
              "Set"
            </button>
          }
        </li>
      }
    </ul>
  </section>
  if not list.settings.is_empty() { <SettingTable settings={list.settings}/> }
  if list.steps.first_where(it => it.id == @step_id) is some(step) {
    <SettingDialog key={step.id} step={step} today={today} on.close={@step_id = none}/>
  }
}

view SettingDialog(step: ListedStep, today: Date, on.close) {
  <Dialog aria-label="Set a tolerance" on.close={on.close()}>
    // allow(unchecked-edit): this adds a setting, and only suggests today as its start.
    <form
      on.submit={
        await Server.tolerances.set(step.id, form)
        await on.close()
      }
    >
      <hgroup><h2>"Set a tolerance"</h2><p>{step.title}</p></hgroup>
      <div class="pair">
        <Field
          label="Percent"
          name="tolerance"
          inputmode="decimal"
          autocomplete="off"
          required
          autofocus
        />
        <Field label="From" name="start" type="date" value="{today}" required/>
      </div>
      <small class="muted">
        "From that day on, this overrides every setting that was made before it. Closed days keep theirs."
      </small>
      <footer>
        <button class="primary">"Save"</button>
        <button type="button" on.click={on.close()}>"Cancel"</button>
      </footer>
    </form>
  </Dialog>
}

data Row { number: Int, step: Text, tolerance: Tolerance, start: Date, who: Text, at: Moment }
Row is fields.Fields

fn row_of(setting: ShownSetting) -> Row {
  ShownSetting { number, step_title, tolerance, start, who, at } = setting
  Row { number, step: step_title, tolerance, start, who, at }
}

view SettingTable(settings: List<ShownSetting>) {
  live columns = [
    column("step", "Step"),
    column("tolerance", "Tolerance"),
    column("start", "From"),
    column("who", "Set by"),

    // The numbers keep the order of settings that were made at the same moment.
    column("number", "Set on"),
  ]
  live table =
    data_table.table(settings.map(row_of), row => "{row.number}", @columns, default_sort: "-number")

  <section>
    <hgroup>
      <h2>"Every setting"</h2>
      <p>"A day uses its step's newest setting that starts no later than it."</p>
    </hgroup>
    <data_table.Table table={@table} label="Tolerance settings" class="settings">
      view cell(row, field) {
        match field {
          "tolerance" => "{tolerance_text(row.tolerance)}"
          "start" => "{locale.date(row.start)}"
          "number" => "{locale.date_time(row.at)}"
          else => "{@table.cell_text(row, field)}"
        }
      }
    </data_table.Table>
    if @table.page_count > 1 { <data_table.Footer table={@table}/> }
  </section>
}
