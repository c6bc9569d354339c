// Trims, which have to be safe to send again.
import tasks
import server/scenarios { kill, power_loss, set_disk_fault, wait, write_bytes }
import ./helpers { log_in, receive, restart_for, send, shown, with_measured_bell }
import ./wording { eight_off_the_crown, measures_that, not_recorded, rest_a_while, trim_usage }

with scenarios

test "a trim that's repeated after a crash cuts nothing more" {
  with_measured_bell(() => {
    expect send("ann", "trim crown 14.9") == eight_off_the_crown
    expect shown("ann", :crown).shaved == 8

    kill()
    restart_for(["ann"])
    expect send("ann", "trim crown 14.9") == measures_that
    expect shown("ann", :crown).shaved == 8
    expect send("ann", "TRIM Hip 19.5 crown 14.9")
      == "{eight_off_the_crown}\n  The hip is 19.5 mm thick, with 35 shavings left."
  })
}

test "a trim that's too thin, too thick or miswritten changes nothing" {
  with_measured_bell(() => {
    expect send("ann", "trim crown 14.9 hip 19.5").starts_with("Bronze")
    before = send("ann", "show 1")
    for line in ["trim hip 19.0 crown 11.9", "trim crown 0.0"] {
      expect send("ann", line) == "No: that would leave the crown too thin. Nothing was cut."
    }

    for line in ["trim hip 19.0 crown 15.0", "trim crown 15.7"] {
      expect send("ann", line) == "No: the crown is thinner than that already. Nothing was cut."
    }

    for line in [
      "trim",
      "trim crown",
      "trim crown 14",
      "trim crown 14.",
      "trim crown 14.50",
      "trim crown 14,5",
      "trim crown -1.0",
      "trim clapper 14.5",
      "trim crown 14.5 crown 14.0",
    ] {
      expect send("ann", line) == trim_usage
    }

    expect send("ann", "show 1") == before
    expect send("ann", "trim lip 6.0").ends_with("The lip is 6.0 mm thick, with 0 shavings left.")
  })
}

test "when the same trim is sent twice at once, only one of them cuts" {
  with_measured_bell(() => {
    log_in("twin", "ann")
    replies =
      simulate(only: [], () => tasks.map(["ann", "twin"], at => send(at, "trim crown 14.9")))
    expect replies.count(reply => reply.starts_with("Bronze")) == 1 and replies.has(measures_that)
    expect shown("ann", :crown).shaved == 8
  })
}

test "whatever fails, a trim is made whole or not at all, and can safely be sent again" {
  with_measured_bell(() => {
    line = "trim crown 14.9 hip 19.5"
    reply = simulate(() => send("ann", line))

    power_loss()
    restart_for(["ann"])
    shaved = (shown("ann", :crown).shaved, shown("ann", :hip).shaved)
    repeated = send("ann", line)
    if shaved == (8, 5) {
      expect not reply.starts_with("No:") and repeated == measures_that
    } else {
      expect shaved == (0, 0) and not reply.starts_with("Bronze") and repeated.starts_with("Bronze")
    }

    expect (shown("ann", :crown).shaved, shown("ann", :hip).shaved) == (8, 5)
  })
}

test "a repeated trim isn't answered until the first is saved" {
  with_measured_bell(() => {
    log_in("twin", "ann")
    set_disk_fault(:slow(4s))
    for connection in ["ann", "twin"] {
      expect write_bytes(connection, "trim crown 14.9\n", 100ms).bytes().is_empty()
    }

    wait(10s)
    expect receive("ann").starts_with("Bronze") and receive("twin") == measures_that
  })
}

test "a trim that cuts nothing has nothing to save, so a full disk doesn't refuse it" {
  with_measured_bell(() => {
    set_disk_fault(:full)
    expect send("ann", "trim crown 15.7") == measures_that
    expect send("ann", "trim crown 15.6") == not_recorded
  })
}

test "every well-formed trim counts toward the hour's commands, even if it cuts nothing" {
  with_measured_bell(() => {
    // Casting and mounting took two of the thousand.
    replies = send("ann", "trim crown 15.7\ntrim crown 0.0\ntrim crown\n".repeat(499))
    expect replies.count(measures_that) == 499 and replies.count("too thin") == 499
    expect send("ann", "trim crown 14.9") == rest_a_while
  })
}
