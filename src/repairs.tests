import ./helpers { run_tests, star_job }

test "any nets may be named, in any order, and a repeat counts once" {
  var job = star_job(1)
  run_tests(edit job, [1])
  record(edit job, ["E", "B", "E"])
  expect job.repairs[0].nets == Set.of([2, 5]) and job.repairs[0].test_count == 2
}

test "with no names, it takes every net in an open finding, and none of a closed one" {
  var job = star_job(2)
  job.record(0, :fail)
  run_tests(edit job, [3, 5])
  record(edit job, ["C"])
  run_tests(edit job)
  record(edit job, [])
  expect job.repairs[1].nets == Set.of([0, 1, 2, 5])
}

test "the refusals come in order, and change nothing" {
  var job = star_job(5)
  for names in [List<Text>(), ["A"], ["Z"]] { expect record(edit job, names) fails :tests_waiting }
  expect job == star_job(5)

  run_tests(edit job)
  finished = copy job
  expect record(edit job, ["A", "gnd", "Z"]) fails :unknown_net("gnd")
  expect record(edit job, []) fails :nothing_to_repair
  expect job == finished
}
