import ./config

// Whether a program with 5 s of grace, which ends this long after a SIGUSR1, may have missed it.
fn is_missed(status: exec.ExitStatus, delay: Duration) -> Bool {
  program = config.parse("[a]\nrun = a\nsignal = USR1").programs[0]
  sent_at = Clock.monotonic()
  Reload { causes: [], sent_at }.may_have_missed(program, status, sent_at + delay)
}

test is_missed {
  :exited(0), 6s     => true
  :exited(1), 6s     => true
  :exited(1), 6001ms => false
  :killed(10), 1h    => true  // It had the signal blocked until then.
  :killed(1), 1h     => false
  :canceled, 0s      => false
}
