test "a cable with no loss is measured exactly" {
  trial = run_trial(0.0)
  expect trial.report.delay?.average() == trial.true_average
  expect trial.report.delay?.packets == packet_count
}

test "a lossy cable's estimate is as close as its support promises" {
  trial = run_trial(each(0.001, 0.1))
  expect trial.report.lost() == trial.true_lost

  delay = trial.report.delay else panic("there should be an estimate")
  truth = trial.true_average else panic("some packets should arrive")

  // The delays are spread evenly over 2,000 ns, so their standard deviation is 577 ns.
  standard_error = 577.0 / F64(delay.packets).sqrt()
  expect delay.packets >= 500 and (delay.average() - truth).abs() < 4.0 * standard_error
}
