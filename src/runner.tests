test outcome_of {
  :exited(0)      => :made
  :exited(1)      => :spoiled("it exited with 1")
  :killed(9)      => :spoiled("it was killed by signal 9")
  :timed_out      => :spoiled("it took too long")
  :needs_terminal => :spoiled("it needed the terminal")
  :canceled       => :spoiled("it was stopped")
  :too_large      => :spoiled("it was stopped")
  :not_runnable   => :not_started("its program can't be run")
}

test "a machine that may have started counts as having used a plate" {
  expect outcome_of(:failed(each(:busy, :canceled, :other))) is :spoiled(_)
  expect outcome_of(:failed(each(:missing, :denied))) is :not_started(_)
}
