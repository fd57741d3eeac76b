// The forms in which an admin adds a stage or edits one.
import editing { Draft }
import text_search
import widgets/combobox { MultiSelect, Option }
import widgets/dialog { Dialog }
import ../../src/pipeline { Colleague, ListedStage, StageDetails }
import ./layout { Field }
import ./parts { marked_name }

pub view NewStageDialog(colleagues: List<Colleague>, on.close) {
  var draft = Draft<StageDetails>.blank()

  <Dialog aria-label="Add a stage" on.close={on.close()}>
    <form
      edits={edit @draft}
      key={1}
      on.submit={
        await Server.pipeline.add_stage(form)
        await on.close()
      }
    >
      <h2>"Add a stage"</h2>
      <StageFields stage={edit @draft} colleagues={colleagues}/>
      <footer>
        <button class="primary">"Add"</button>
        <button type="button" on.click={on.close()}>"Cancel"</button>
      </footer>
    </form>
  </Dialog>
}

pub view StageEditor(stage: ListedStage, colleagues: List<Colleague>, on.close) {
  var draft = Draft.of(stage.details)

  <Dialog aria-label="Edit a stage" on.close={on.close()}>
    <form
      edits={edit @draft}
      key={stage.id}
      on.submit={
        await Server.pipeline.update_stage(stage.id, form)
        await on.close()
      }
    >
      <h2>"Edit {stage.details.name}"</h2>
      <StageFields stage={edit @draft} colleagues={colleagues}/>
      <footer>
        <button class="primary">"Save"</button>
        <button type="button" on.click={on.close()}>"Cancel"</button>
      </footer>
    </form>
  </Dialog>
}

view StageFields(edit stage: Draft<StageDetails>, colleagues: List<Colleague>) {
  var search = ""
  live everyone = colleagues.map(option_for)
  live member_ids = @stage.member_ids.value() else []

  <Field label="Stage" value={edit @stage.name} required autofocus/>
  <Field label="Team" value={edit @stage.team} required/>
  <div class="stack field">
    <label for="members">"Members"</label>
    <MultiSelect
      id="members"
      chosen={@member_ids.filter_map(id => @everyone.first_where(it => it.value == id))}
      options={@everyone.filter(it => text_search.contains(it.label, @search))}
      on.search={@search = value}
      on.change={@stage.member_ids.set(value.map(it => it.value))}
    />
    <small class="muted">"Only they can enter this stage's counts."</small>
  </div>
}

fn option_for(person: Colleague) -> Option {
  name = marked_name(person)
  Option { value: person.id, label: person.email.map(email => "{name}, {email}") else name }
}
