import ./helpers { star_job }

test "the sheet lists the tests that are waiting, retests included" {
  var job = star_job(3)
  expect waiting_tests(job) == "{header}SN1,1,GND,A B C,\nSN1,2,GND,D E,\n"
  _ = record_results(edit job, "{header}SN1,1,GND,A B C,fail\nSN1,2,GND,D E,\n")
  expect waiting_tests(job) == "{header}SN1,2,GND,D E,\nSN1,3,GND,A,\nSN1,4,GND,B C,\n"
}

test "a tester may reorder the columns, add its own and end lines with CR LF" {
  var job = star_job(5)
  _ = record_results(
    edit job,
    "\u{feff}result,ohms,group,net,test,board\r\npass,1e9,A B C D E,GND,1,SN1\r\n",
  )
  expect job.entries[0].status is :passed
}

test "names with signs, commas and quotes come back as they went out" {
  var job = Job.new("a, b", ["+5V", `D"0,1`], [Set.of([1]), Set.of([0])], 1)
  _ = record_results(edit job, waiting_tests(job).replace(",\n", ",fail\n"))
  expect job.entries[0].status is :failed_pair
}

test "a row that doesn't match the job is refused" {
  (row, expected) = each(
    ("SN2,1,GND,A B C,pass", Problem.other_board),
    ("SN1,0,GND,A B C,pass", Problem.unknown_test),
    ("SN1,3,GND,A B C,pass", Problem.unknown_test),
    ("SN1,1,E,A B C,pass", Problem.other_nets),
    ("SN1,1,GND,A B,pass", Problem.other_nets),
  )
  var job = star_job(3)
  _ = record_results(edit job, "{header}SN1,2,GND,D E,pass\n{row}\n") catch BadRow(bad) {
    expect bad == BadRow { line: 3, problem: expected }
    return
  }

  expect false
}

test "a file that was cut short never records a wrong result" {
  whole = "{header}SN1,1,GND,A B C,fail\nSN1,2,GND,D E,pass\n"
  var job = star_job(3)
  _ = record_results(edit job, whole[..each(0..whole.size)]) catch _ {}
  expect job.entries[0].status is :waiting | :failed_group(_)
  expect job.entries[1].status is :waiting | :passed
}

test "a file that isn't a sheet is refused, even if it has no rows" {
  var job = star_job(3)
  expect record_results(edit job, each("", "SN1,1,GND,A B C,pass\n")) fails BadRow {
    line: 1,
    problem: :no_header,
  }
}

type Place = Int where 0 <= it < 3

test "a test has failed once any row says so, in whatever order or file" (
  files: List<List<(Place, Outcome)>>,
) {
  var job = star_job(2)
  for rows in files {
    var sheet: Text = header
    for (at, outcome) in rows {
      sheet.add("SN1,{at + 1},GND,{group_names(job, job.entries[at].test.group)},{outcome}\n")
    }

    _ = record_results(edit job, sheet)
  }

  for at in 0..3 {
    given = files.flat_map(rows => rows.filter(row => row.0 == at).map(row => row.1))
    expect job.entries[at].status.outcome() == if given.has(:fail) { :fail } else { given.first() }
  }
}
