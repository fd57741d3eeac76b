// The pipeline's stages in order, with the team that runs each. An admin can change them.
import icons { Icon }
import locale
import extra/sortable { Sortable }
import widgets/dialog
import ../../src/days
import ../../src/pipeline { ListedStage }
import ../../src/tolerances
import ./layout { Shell }
import ./parts { marked_name }
import ./stage_dialogs { NewStageDialog, StageEditor }
import ./tolerance_settings { ToleranceSettings }

view PipelineScreen() at "/pipeline" in Shell {
  live current = await Server.pipeline.current()
  live today = await Server.days.today()
  live tolerance_list = await Server.tolerances.list()
  var is_adding = false
  var editing_id: Int? = none

  <title>"Pipeline"</title>
  <header>
    <hgroup>
      <h1>"Pipeline"</h1>
      <p>
        "The stages that a request passes through, in order, and who reports each one's counts."
      </p>
    </hgroup>
    if @current.may_change {
      <button class="primary" on.click={@is_adding = true}>
        <Icon name={icons.plus}/>
        "Add a stage"
      </button>
    }
  </header>
  if @current.stages.is_empty() {
    <NoStages offers_typical={@current.may_change and @current.retired.is_empty()}/>
  } else if @current.may_change {
    <StageSorter stages={@current.stages} on.edit={@editing_id = value}/>
  } else {
    <ol class="list">
      for stage in @current.stages { <li><StageSummary stage={stage}/></li> }
    </ol>
  }
  if not @current.retired.is_empty() {
    <RetiredStages
      stages={@current.retired}
      may_change={@current.may_change}
      on.edit={@editing_id = value}
    />
  }
  if not @tolerance_list.steps.is_empty() {
    <ToleranceSettings list={@tolerance_list} today={@today}/>
  }
  if @is_adding {
    <NewStageDialog colleagues={@current.colleagues} on.close={@is_adding = false}/>
  }
  if (@current.stages + @current.retired).first_where(it => it.id == @editing_id) is some(stage) {
    <StageEditor
      key={stage.id}
      stage={stage}
      colleagues={@current.colleagues}
      on.close={@editing_id = none}
    />
  }
}

view NoStages(offers_typical: Bool) {
  <div class="empty">
    <p>"There are no stages yet."</p>
    if offers_typical {
      <button on.click={await Server.pipeline.add_typical_stages()}>
        "Start with five typical stages"
      </button>
    }
  </div>
}

view StageSorter(stages: List<ListedStage>, on.edit: Int) {
  // A stage stays where it was dropped while its move is being saved.
  live shown =
    moved(stages, Server.pipeline.move_stage.pending.map(it => (it.args.id, it.args.before)))

  <Sortable
    class="stage-sorter"
    items={@shown}
    id={stage => stage.id}
    name={stage => stage.details.name}
    label="Stages"
    by_handle_only
    on.move={Server.pipeline.move_stage(value.id, value.before)}
  >
    view row(stage) {
      <StageSummary stage={stage}/>
      <button aria-label="Edit {stage.details.name}" on.click={on.edit(stage.id)}>"Edit"</button>
      <button class="ghost" aria-label="Retire {stage.details.name}" on.click={await retire(stage)}>
        "Retire"
      </button>
    }
  </Sortable>
}

// Each move is a stage's id, and that of the stage that it goes before.
fn moved(stages: [ListedStage], moves: [(Int, Int?)]) -> List<ListedStage> {
  var order: List<ListedStage> = copy stages
  for (id, before) in moves {
    stage = order.remove(order.find_where(it => it.id == id) else continue)
    order.insert(order.find_where(it => it.id == before) else order.size, stage)
  }

  order
}

fn retire(stage: ListedStage) {
  is_sure = await dialog.confirm(
    "Retire {stage.details.name}?",
    detail: "Past days in the log keep it, and so does today if it has counts. You can restore it later.",
    accept: "Retire",
  )
  if is_sure { await Server.pipeline.set_retired(stage.id, true) }
}

// A retired stage's team can still change its counts on the days that had it.
view RetiredStages(stages: List<ListedStage>, may_change: Bool, on.edit: Int) {
  <section>
    <h2>"Retired"</h2>
    <ul class="list">
      for stage in stages {
        <li>
          <StageSummary stage={stage}/>
          if may_change {
            <button aria-label="Edit {stage.details.name}" on.click={on.edit(stage.id)}>
              "Edit"
            </button>
            <button
              aria-label="Restore {stage.details.name}"
              on.click={await Server.pipeline.set_retired(stage.id, false)}
            >
              "Restore"
            </button>
          }
        </li>
      }
    </ul>
  </section>
}

view StageSummary(stage: ListedStage) {
  <div class="stage-summary">
    <strong>{stage.details.name}</strong>
    <small>
      "{stage.details.team}: "
      if stage.members.is_empty() {
        <span class="warning">"nobody can enter its counts yet"</span>
      } else {
        {locale.list(stage.members.map(marked_name))}
      }
    </small>
  </div>
}
