// The CSV file that has a row for each starting date.
import csv
import ./trials { Trial }

const columns: List<Text> = [
  "start_date", "outcome", "duration_minutes", "working_minutes", "waiting_minutes",
]

// A task's cell is empty if the replay stopped before that task.
pub fn to_csv(all: [Trial], task_count: Size) -> Text {
  var writer = csv.Writer.for_programs(',', line_ending: :lf)
  writer.write_row(columns + List.filled_by(task_count, i => "task_{i + 1}_waiting_minutes"))
  for trial in all {
    replay = trial.replay
    totals: List<Text> = [
      "{trial.date}",
      replay.ending.name,
      "{replay.duration()}",
      "{replay.working}",
      "{replay.waiting}",
    ]
    waits =
      List.filled_by(task_count, i => replay.turns.get(i).map(turn => "{turn.waiting}") else "")
    writer.write_row(totals + waits)
  }

  writer.take_text()
}
