// That a task's runs of starts are its spells, and that it works only in workable minutes.
part of stage

proof fn too_soon(stage: Stage, ready: Int, end: Int) {
  require end - ready <= stage.task.setup
  claim stage.count_set_up(ready, end) == 0 and stage.count_spells(ready, end) == 0
}

proof fn runs_are_spells(stage: Stage, ready: Int, stop: Int) {
  require stage.task.can_pause and ready <= stop
  claim stage.starts.count(ready, stop) == stage.count_set_up(ready, stop + stage.task.setup)
  claim stage.starts.count_runs(ready, stop) == stage.count_spells(ready, stop + stage.task.setup)
  decreases stop - ready

  if stop > ready {
    runs_are_spells(stage, ready, stop - 1)
  } else {
    too_soon(stage, ready, stop + stage.task.setup)
  }
}

// No two spells overlap, so those up to `end` are over before the next one's set-up.
proof fn spells_fit(stage: Stage, ready: Int, end: Int) {
  require ready <= end

  spec working = stage.count_set_up(ready, end) + stage.task.setup * stage.count_spells(ready, end)
  claim working <= stage.workable.count(ready, end)
  claim every later in end..=end + stage.task.setup {
    if stage.is_set_up(ready, later) and not stage.is_set_up(ready, end - 1) {
      working <= stage.workable.count(ready, later - stage.task.setup)
    }
  }

  decreases end - ready

  if end > ready { spells_fit(stage, ready, end - 1) }
  if stage.is_set_up(ready, end - 1) {
    minutes.count_over_run(stage.workable, ready, end - 1 - stage.task.setup, end)
  }
}

// A turn works for no more minutes than were workable in it.
pub proof fn work_is_workable(stage: Stage, turn: Turn) {
  require stage.allows(turn)
  claim turn.working <= stage.workable.count(turn.ready, turn.end)

  if stage.task.can_pause { spells_fit(stage, turn.ready, turn.end) }
}
