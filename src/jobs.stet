// The testing of one board: every test that has been planned for it, how each one went, and each
// repair.
import bytes { Bytes }
import ./groups { MaxGroup, Net, Test }
import ./planning

// What the tester says about a test.
pub type Outcome = pass | fail

pub type Status =
  | waiting
  | passed
  | failed_pair
  | failed_group(first_half: Size)  // The position of one retest. The other comes right after it.

pub data Entry {
  test: Test,
  status: Status = :waiting,
  // If it failed, how many repairs the job had when that was recorded. Those can't have mended it.
  // It's 0 for a failure that was saved before this was kept.
  repairs_before_failure: Size = 0,
}

// Work on some nets. The tests at positions before `first_test` were planned before it, and it
// planned `test_count` from there on.
pub data Repair { nets: Set<Net>, first_test: Size, test_count: Size }

// A test keeps its position in `entries` for good, since the tester's results refer to it.
pub type Job {
  pub readonly board: Text,
  pub readonly net_names: List<Text>,
  pub readonly max_group: MaxGroup,
  pub readonly entries: List<Entry>,
  pub readonly repairs: List<Repair> = [],
}
  claim every entry in @entries { entry.test.fits(@net_names.size, @max_group) }
  claim every at in 0..@entries.size { is_followed_up(@entries, at) }
  claim every repair in @repairs { repair.fits(@net_names.size, @entries.size) }
  claim every method { @keeps(old self) }
  claim every method {
    if (old self).has_all_retests() { @has_all_retests() }
  }

pub Job is Bytes { is_saved = true }

pub table Status.outcome(self) -> Outcome? {
  :waiting                         => none
  :passed                          => :pass
  :failed_pair or :failed_group(_) => :fail
}

// Whether the test at `at`, if it failed, was either of a single pair or has its halves planned.
fn is_followed_up(entries: [Entry], at: Size) -> Bool {
  entry = entries[at]
  match entry.status {
    :waiting | :passed => true
    :failed_pair => entry.test.group.size == 1
    :failed_group(first) => at < first < entries.size - 1
      and entry.test.group.size >= 2
      and entry.test.halves() == (entries[first].test, entries[first + 1].test)
  }
}

// Whether all of the repair's nets and tests are among a job's.
fn Repair.fits(self, net_count: Size, test_count: Size) -> Bool {
  @nets.all(net => net < net_count) and @first_test + @test_count <= test_count
}

// None if the test is waiting, or hasn't been planned.
pub spec fn Job.outcome_at(self, at: Int) -> Outcome? {
  if 0 <= at < @entries.size { @entries[at].status.outcome() } else { none }
}

// Whether this job is for the same board as `was`, and has all of its tests, results and repairs,
// except that a pass may have become a failure. Any failure that's new comes after those repairs.
pub spec fn Job.keeps(self, was: Job) -> Bool {
  @board == was.board
    and @net_names == was.net_names
    and @max_group == was.max_group
    and was.repairs.is_prefix_of(@repairs)
    and @entries.size >= was.entries.size
    and every at, entry in was.entries {
      @entries[at].test == entry.test and match entry.status {
        :waiting => true
        :passed => @entries[at].status is not :waiting
        :failed_pair | :failed_group(_) => @entries[at] == entry
      }
    }
    and every at, entry in @entries {
      if entry.status.outcome() == :fail and was.outcome_at(at) != :fail {
        entry.repairs_before_failure >= was.repairs.size
          and if entry.status is :failed_group(first) { first >= was.entries.size }
      }
    }
}

// Whether this job keeps what `was` had, and no test that `was` had has got a new result.
pub spec fn Job.only_adds_to(self, was: Job) -> Bool {
  @keeps(was) and was.entries.is_prefix_of(@entries)
}

// A job keeps what it had through any number of commands.
pub proof fn keeping_lasts(first: Job, second: Job, third: Job) {
  require second.keeps(first) and third.keeps(second)
  claim third.keeps(first)
}

// Whether each repair was followed by a test of every earlier pair that has one of its nets. A job
// with no repair has this, and each method keeps it. It would be too slow to test as a job is read.
pub spec fn Job.has_all_retests(self) -> Bool {
  every repair in @repairs {
    every at, entry in @entries {
      every member in entry.test.group {
        if at < repair.first_test and (repair.nets.has(entry.test.net) or repair.nets.has(member)) {
          any later in repair.first_test..@entries.size {
            @entries[later].test.covers(entry.test.net, member)
          }
        }
      }
    }
  }
}

pub fn Job.new(
  board: Str,
  take net_names: List<Text>,
  neighbours: [Set<Net>],
  max_group: MaxGroup,
) -> Job {
  proved require neighbours.size == net_names.size and planning.are_valid(neighbours)
  claim every net in 0..neighbours.size {
    every other in neighbours[net] {
      any entry in result.entries { entry.test.covers(net, other) }
    }
  }

  claim every entry in result.entries { entry.status is :waiting }
  claim result.repairs.is_empty()
  claim result.board == board
    and result.net_names == old net_names
    and result.max_group == max_group

  entries = planning.first_tests(neighbours, max_group).map(planned => Entry { test: planned })
  Job { board, net_names, max_group, entries }
}

// Records a test's outcome, and plans the retests if a group failed. A failure replaces a pass, and
// nothing changes a failure, so a results file can be given twice.
pub fn Job.record(edit self, at: Size, outcome: Outcome) {
  require at < @entries.size
  claim if (old self).outcome_at(at) == :fail or (old self).outcome_at(at) == outcome {
    self == old self
  } else {
    @outcome_at(at) == outcome
      and if outcome is :fail { @entries[at].repairs_before_failure == @repairs.size }
  }

  // No test is lost or changed, and no other test gets a result.
  claim @keeps(old self) and identical(@repairs, old @repairs)
  claim every other, was in old @entries {
    @entries[other].test == was.test and (other == at or @entries[other].status == was.status)
  }

  claim every added in (old @entries).size..@entries.size { @entries[added].status is :waiting }

  if @entries[at].status.outcome() == :fail { return }
  if outcome is :pass {
    @entries[at].status = :passed
    return
  }

  @entries[at].repairs_before_failure = @repairs.size
  if @entries[at].test.group.size == 1 {
    @entries[at].status = :failed_pair
  } else {
    (first, second) = @entries[at].test.halves()
    @entries[at].status = :failed_group(@entries.size)
    @entries.push(Entry { test: first })
    @entries.push(Entry { test: second })
  }
}

// Records that these nets were worked on, and plans their retests. A waiting test can't stand in
// for a retest, since the tester may have run it before the repair.
pub fn Job.repair(edit self, take nets: Set<Net>) {
  proved require every net in nets { net < @net_names.size }

  // No test or result is lost or changed.
  claim (old @entries).is_prefix_of(@entries)
  claim @repairs.size == (old @repairs).size + 1
    and @repairs.last() is some(made)
    and made.nets == old nets
    and made.first_test == (old @entries).size
    and made.first_test + made.test_count == @entries.size

  // Every planned pair with one of these nets has a new test, and no other pair has.
  claim every was in old @entries {
    every member in was.test.group {
      if (old nets).has(was.test.net) or (old nets).has(member) {
        any added in @entries[(old @entries).size..] { added.test.covers(was.test.net, member) }
      }
    }
  }

  claim every added in @entries[(old @entries).size..] {
    added.status is :waiting
      and (old nets).has(added.test.net)
      and every member in added.test.group {
        any was in old @entries { was.test.covers(added.test.net, member) }
      }
  }

  retests = planning.retests(@entries.map(entry => entry.test), nets, @net_names.size, @max_group)
  @repairs.push(Repair { nets, first_test: @entries.size, test_count: retests.size })
  @entries.append(retests.map(planned => Entry { test: planned }))
}
