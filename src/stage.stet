// A stage of the pipeline, and the team that runs it.

pub type StageId = Int

pub type Title = Text
  where not it.is_blank() and it.char_count() <= 40, "Enter a name of up to 40 characters."

pub data Stage { name: Title, team: Title, member_ids: List<Text> = [] }
