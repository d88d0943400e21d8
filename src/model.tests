// Checks the editor's nets, its warnings and its connection list against the slow model in
// testing/, after every edit of a run.
import ./geometry { Orientation }
import ./testing/random_drawings { random_steps }
import ./testing/steps { Step, play, spot_at }

test "nets and warnings are the slow model's through any edits of empty sheets" (
  steps: List<Step>,
) {
  set_time_limit(120s)
  play(steps.first_items(25))
}

// Generated steps are mostly refused on an empty sheet, so these begin on a busy one.
test "nets and warnings are the slow model's through any edits of a busy sheet" (steps: [Step; 8]) {
  set_time_limit(120s)
  var start: List<Step> = [
    :place(:npn, spot_at(2, 2), Orientation {}),
    :place(:resistor, spot_at(7, 7), Orientation {}),
  ]
  start.extend([
    :wire(spot_at(3, 4), :right, 6),
    :wire(spot_at(5, 0), :down, 7),
    :wire(spot_at(0, 2), :down, 7),
  ])
  start.extend([:wire(spot_at(9, 1), :down, 6), :wire(spot_at(3, 0), :right, 4)])
  play(start + steps)
}

test "nets and warnings are the slow model's through a long run of edits" (seed: u64) {
  set_time_limit(120s)
  play(random_steps(seed, 48))
}
