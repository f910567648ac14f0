part of reports

proof fn runs_show_their_own_visits(rounds: [Round], runs: [Run]) {
  spec pieces = rounds.map(round => round.piece())

  require every round in rounds { round.is_queued() }
  require every run in runs { run.fits(pieces) }
  decreases runs.size

  claim has_own_visits(rounds, inspection.listed(pieces, runs), visits_in(rounds, runs))

  if runs.last() is some(run) {
    earlier = runs[..runs.size - 1]
    runs_show_their_own_visits(rounds, earlier)
  }
}

proof fn turns_order_deadlines(
  rounds: [Round],
  stands: [inspection.Place],
  visits: [Visit],
  margin: Int,
) {
  spec pieces = rounds.map(round => round.piece())

  require every round in rounds { round.is_queued() }
  require inspection.is_inspection_order(pieces, stands), has_own_visits(rounds, stands, visits)

  claim are_earliest_first(visits, margin)
}
