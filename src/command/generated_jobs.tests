// Compares the command with job.tests on generated jobs, and checks that those are varied enough.
import server/scenarios { CommandResult }
import ../job { Job }
import ./tool { no_cable_on_maps, no_ticket, printed, refusal, run }

fn run_job(work: Job, options: Str = "") -> CommandResult {
  all_options = "{work.options()} {options}"
  result = run(work.tickets_file(), work.cables_file(), work.coverage_file(), all_options)
  CommandResult { ..result, stdout: job.without_details(result.stdout) }
}

fn refusal_of(work: Job) -> CommandResult? {
  if not work.has_cables() {
    refusal("cables: line 1: the file has no cables")
  } else if work.has_stray_cables() {
    no_cable_on_maps()
  } else {
    none
  }
}

test "the model gives the same report for the same files" (seed: u64) with scenarios {
  work = each(job.random_job(seed), job.random_job_with_reach(seed), job.random_sparse_job(seed))
  expect run_job(work) == (refusal_of(work) else printed(work.report_without_details()))
}

test "the model gives the same lookups" (seed: u64) with scenarios {
  work = job.random_job_with_reach(seed)
  for id in work.ids().first_items(3) + ["T-1", "T-"] {
    expected = if work.has_cables() and not work.ids().has(id) {
      no_ticket(id)
    } else {
      refusal_of(work) else printed(work.report_without_details(only: id))
    }

    expect run_job(work, "--only {id}") == expected
  }
}

test "the model's jobs often have each kind of line" {
  has_reach = each(false, true)
  jobs = List
    .filled_by(100, at => if has_reach {
      job.random_job_with_reach(u64(at))
    } else {
      job.random_job(u64(at))
    })
    .filter(work => refusal_of(work) is none)
  reports = jobs.map(work => work.report_without_details()).join("")
  phrase = each("CLEAR", "LOCATE", "beyond", "rectangle", "no cables", "has no id", "same id")
  expect reports.count(phrase) >= 15
}

test "the model's sparse jobs often have cables on the maps, and often don't" {
  jobs = List
    .filled_by(100, at => job.random_sparse_job(u64(at)))
    .filter(work => work.has_cables() and work.coverage_file().contains("POLYGON"))
  is_stray = each(false, true)
  expect jobs.count(work => work.has_stray_cables() == is_stray) >= 10
}
