// The pipeline's stages in order, with the team that runs each.
import ../../src/pipeline
import ./layout { Shell }

view PipelineScreen() at "/" in Shell {
  live stages = await Server.pipeline.stages()

  <title>"Pipeline"</title>
  <h1>"Pipeline"</h1>
  if @stages.is_empty() { <p class="empty">"There are no stages yet."</p> }
  <ol class="list">
    for stage in @stages {
      <li><div>{stage.name}<small>{stage.team}</small></div></li>
    }
  </ol>
}
