import ./helpers { run_tests, star_job }
import ./jobs { Outcome }

test "a board is clean only once every test has passed" {
  var job = star_job(3)
  job.record(0, :pass)
  expect verdict(job) == :unfinished
  job.record(1, :pass)
  expect verdict(job) == :clean
}

test "a board that has had a repair is never clean" {
  var job = star_job(5)
  run_tests(edit job)
  job.repair(Set.of([1]))
  expect verdict(job) == :unfinished
  run_tests(edit job)
  expect verdict(job) == :repaired
}

type StarNet = Int where 0 <= it < 6
type Limit = Int where 1 <= it <= 5
type Step = result(pick: u8, Outcome) | repair(StarNet)

test "a new failure keeps a board faulty until a later repair, however its other tests go" (
  steps: List<Step>,
  max_group: Limit,
) {
  var job = star_job(max_group), needs_repair = false
  for step in steps {
    match step {
      :result(pick, outcome) => {
        at = Int(pick) % job.entries.size
        if outcome is :fail and job.entries[at].status.outcome() != :fail { needs_repair = true }
        job.record(at, outcome)
      }
      :repair(net) => {
        job.repair(Set.of([Net(net)]))
        needs_repair = false
      }
    }

    var finished = copy job
    run_tests(edit finished)
    if needs_repair { expect verdict(finished) == :faulty }
  }
}
