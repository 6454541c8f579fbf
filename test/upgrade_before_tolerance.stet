// Starts the built server on data that was saved before plans had tolerances. A scene can't do
// this, since it can't check real password hashes.
import ./client {
  Comparison, Comparisons, PanelRow, Verdict, enter, panel_for, restore, run_tray, start, stop,
}

// This was written by the build that saved/0002 describes. Tito picked on all six trays of one
// comparison, and got one right. Uma got the first of another's three trays wrong.
const old_data = embed "before_tolerance/"

fn no_difference(correct: Int, ways_as_good: Str, all_ways: Str) -> Verdict {
  Verdict { finding: "no_difference_found", correct, tasters: 1, ways_as_good, all_ways }
}

fn main() {
  restore(old_data)
  server = start()
  (ana, pia, uma) =
    (enter("login", "ana").api, enter("login", "pia").api, enter("login", "uma").api)

  saved = ana.get_json<Comparisons>("/comparisons").comparisons
  [open, finished] = saved else panic("two comparisons were saved")
  if finished.verdict != no_difference(correct: 1, ways_as_good: "665", all_ways: "729") {
    panic("the old verdict has changed")
  }

  if panel_for(ana, finished.id)
        != [PanelRow { taster: "tito", trays_given: 6, picks: 6, correct: 1 }]
      or panel_for(ana, open.id)
        != [PanelRow { taster: "uma", trays_given: 1, picks: 1, correct: none }] {
    panic("an old comparison's panel is wrong")
  }

  history = ana.get_json<Comparisons>("/comparisons?delivery_id={open.delivery_id}").comparisons
  if history != saved { panic("the delivery's history is wrong") }

  for _ in 0..2 { run_tray(pia, uma, open.id, is_right: false) }
  ended = ana.get_json<Comparison>("/comparisons/{open.id}")
  if ended.tolerance is not none or ended.trays_per_taster is not none {
    panic("the plan has changed")
  }

  if ended.verdict != no_difference(correct: 0, ways_as_good: "27", all_ways: "27") {
    panic("the new verdict is wrong")
  }

  stop(server)
}
