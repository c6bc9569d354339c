// Which options a yard needs to start. The other tests that run the real main are in scenes/, with
// a file for each subject.
import server/scenarios { kill, power_loss, send_sigterm }
import ./scenes/helpers {
  Admission, expect_turned_away, join, join_with, log_in, receive, refused_start, restart_for, send,
  start_with, three_codes, with_invitations,
}
import ./scenes/wording { needs_an_option, not_invited }

with scenarios

test "a yard where a code has been used doesn't start if --invitations is forgotten" {
  with_invitations(() => {
    join_with("ann", "Bronze2027a")
    kill()
    expect refused_start("").lines().has(needs_an_option)

    scenarios.write_file("codes", "")
    restart_for(["ann"])
  })
}

test "no yard starts with both --invitations and --open" {
  with_invitations(() => {
    if each(false, true) { join_with("ann", "Bronze2027a") }
    kill()
    expect refused_start("--open --invitations codes")
      .contains("--invitations and --open can't be given together")
  })
}

test "--open lets anyone join, for that run only" {
  with_invitations(() => {
    join_with("ann", "Bronze2027a")
    start_with(:open)
    expect receive("vic").contains("\n  join NAME PASSWORD ")
    expect send("vic", "join vic tin and copper").starts_with("Welcome, vic.")
    send_sigterm()
    expect refused_start("").lines().has(needs_an_option)
  })
}

test "a yard where no code has been used needs neither option" {
  scenarios.run(main, autostart: false, files: [("codes", three_codes)], () => {
    start_with(:neither)
    join("ann")
    for at, admission in [Admission.neither, :open, :invitations, :neither] {
      start_with(admission)
      log_in("back-{at}", "ann")
    }
  })
}

type Ending = sigterm | kill | power_loss
data Run { admission: Admission, has_newcomer: Bool, ending: Ending }
type Runs = List<Run> where it.size <= 6

test "whatever its history, a yard needs an option exactly if a code has been used" (runs: Runs) {
  codes = List.filled_by(runs.size, at => "Bronze2027n{at}")
  scenarios.run(main, autostart: false, files: [("codes", codes.join("\n"))], () => {
    var is_code_used = false
    for at, run in runs {
      if is_code_used and run.admission is :neither {
        expect refused_start("").lines().has(needs_an_option)
        continue
      }

      start_with(run.admission)
      if run.admission is :invitations {
        expect_turned_away("join vic tin and copper", not_invited)
        if run.has_newcomer {
          join_with("p{at}", codes[at])
          is_code_used = true
        }
      } else if run.has_newcomer {
        join("p{at}")
      }

      match run.ending {
        :sigterm => send_sigterm()
        :kill => kill()
        :power_loss => power_loss()
      }
    }
  })
}
