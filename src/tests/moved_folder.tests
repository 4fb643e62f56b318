// A run whose folder is moved, removed or replaced.
import file_details
import io
import command/crash
import server/scenarios { run_command, write_file }
import ../main { with_tool }
import ./checks { check_no_alarm }
import ./helpers { at_each_file_operation, files_in, log_until }
import ./samples { job_of }

// What a user may do to the folder that shop/log names, while a run is using it.
type Upheaval = moved | removed | replaced | removed_and_replaced | parent_replaced | link_repointed

// Returns the folders that then have the run's own log, if it's left, and the other job's.
fn upheave(upheaval: Upheaval) -> (Text?, Text) {
  scenarios.main_host().run_function(() => match upheaval {
    :moved => {
      io.rename("shop/log", "aside")
      ("aside", "rival/log")
    }
    :removed => {
      io.remove_tree("shop/log")
      (none, "rival/log")
    }
    :replaced => {
      io.rename("shop/log", "aside")
      io.rename("rival/log", "shop/log")
      ("aside", "shop/log")
    }
    :removed_and_replaced => {
      io.remove_tree("shop/log")
      io.rename("rival/log", "shop/log")
      (none, "shop/log")
    }
    :parent_replaced => {
      io.rename("shop", "aside")
      io.rename("rival", "shop")
      ("aside/log", "shop/log")
    }
    :link_repointed => {
      io.remove("shop/log")
      file_details.make_symlink("../rival/log", "shop/log")
      ("shop/linked", "rival/log")
    }
  })
}

// Disturbs a run's folder just before each of its file operations. The other job's log had the same
// crash as the run's own, so that the two look alike.
fn check_upheaval(upheaval: Upheaval, job: Str, earlier: crash.Crash?) {
  write_file("job", job)
  write_file("other", job.replace("3000", "900"))
  whole = run_command("run job --log whole").stdout
  scenarios.main_host().run_function(() => if upheaval is :link_repointed {
    io.make_folders("shop/linked")
    file_details.make_symlink("linked", "shop/log")
  } else {
    io.make_folders("shop/log")
  })

  if earlier is some(last) { _ = log_until(last.record, last.point, log: "shop/log") }
  rivals = earlier else crash.Crash { record: 2, point: :torn }
  _ = log_until(rivals.record, rivals.point, job: "other", log: "rival/log")
  others_files = files_in("rival/log")
  (run, disturbed) = at_each_file_operation(
    () => run_command("run job --log shop/log"),
    operation => (operation, upheave(upheaval)),
  )

  (operation, (own_folder, others_folder)) = disturbed else return
  expect files_in(others_folder) == others_files
  expect run.exit_code is 0 | 1 and whole.starts_with(run.stdout)
  if run.exit_code == 0 { expect run.stdout == whole }

  // A run that finds no folder begins a new log, but only if it had done nothing else yet.
  is_begun_anew = upheaval is :moved | :removed and not files_in("shop/log").is_empty()
  if is_begun_anew { expect operation == 1 and run.exit_code == 0 }

  folder = (if is_begun_anew { "shop/log" } else { own_folder }) else return
  if not run.stdout.is_empty() {
    check_no_alarm(run_command("report --log {folder}"), whole, run.stdout)
  }
}

test "whenever its folder is moved, removed or replaced, a run changes no log but its own"
    with scenarios {
  // The run makes the log, recovers it, adds to it, counts its end, or counts it before adding.
  start: (Int, crash.Crash?) = each(
    (3, none),
    (3, crash.Crash { record: 3, point: :torn }),
    (3, crash.Crash { record: 2, point: :after }),
    (3, crash.Crash { record: 3, point: :after }),
    (101, crash.Crash { record: 100, point: :after }),
  )
  (record_count, earlier) = start
  upheaval = each(Upheaval.all)
  with_tool(() => check_upheaval(upheaval, job_of(record_count), earlier))
}
