// Cuts, through races, crashes and a failing disk.
import tasks
import server/scenarios { kill, power_loss, set_disk_fault, wait, write_bytes }
import ../playing
import ./helpers {
  ask, join, join_and_mount, log_in, receive, restart_for, send, shown, with_measured_bell,
  with_server,
}
import ./wording {
  eight_off_the_crown, measures_that, no_such_bell, not_on_lathe, nothing_mounted, trim_usage,
}

with scenarios

test "when two cuts race for the last of the wall, only one is made" {
  with_server(() => {
    join_and_mount("ann")
    log_in("twin", "ann")
    left = shown("ann", :bow).left
    replies = simulate(only: [], () => tasks.map(["ann", "twin"], at => send(at, "cut bow {left}")))
    expect replies.count(reply => reply.starts_with("Bronze")) == 1
    expect replies.has("No: that would leave the bow too thin. Nothing was cut.")
    expect shown("ann", :bow).shaved == left
  })
}

test "whatever fails, cuts are made whole or not at all, and the reply is honest" {
  with_server(() => {
    join_and_mount("ann")
    reply = simulate(() => send("ann", "cut hip 2 bow 3"))

    power_loss()
    restart_for(["ann"])
    shaved = (shown("ann", :hip).shaved, shown("ann", :bow).shaved)
    expect (shaved == (2, 3) and not reply.starts_with("No:"))
      or (shaved == (0, 0) and not reply.starts_with("Bronze"))
  })
}

test "nobody is shown a cut that a power failure could still take back" {
  with_server(() => {
    join("bo")
    join_and_mount("ann")
    _ = receive("bo")
    set_disk_fault(:slow(4s))
    expect write_bytes("ann", "cut hip 2\n", 100ms).bytes().is_empty()
    expect shown("bo", :hip).shaved == 0
    wait(10s)
    expect receive("ann").starts_with("Bronze") and shown("bo", :hip).shaved == 2

    power_loss()
    set_disk_fault(:ok)
    restart_for(["bo"])
    expect shown("bo", :hip).shaved == 2
  })
}

// ## Naming the bell

test "after a mount that's refused, a cut that names its bell doesn't go to another" {
  with_measured_bell(() => {
    _ = send("ann", "cast re")
    join("bo")
    expect send("bo", "cast mi\nmount 3").ends_with("Bell 3 turns on lathe 2.")
    uncut = ask("ann", "show 1\nshow 2\nshow 3")

    expect send("ann", "mount 22") == no_such_bell(22)
    for id in [2, 3, 22] {
      expect send("ann", "cut {id} crown 8") == not_on_lathe(id)
      expect send("ann", "trim {id} crown 0.0") == not_on_lathe(id)
    }

    expect send("ann", "show 1\nshow 2\nshow 3") == uncut
    expect send("ann", "cut 1 crown 8") == eight_off_the_crown
    expect send("ann", "cut crown 1")
      == "Bronze curls away from bell 1.\n  The crown is 14.8 mm thick, with 28 shavings left."

    _ = send("ann", "unmount")
    expect send("ann", "cut 1 crown 1") == not_on_lathe(1)
    expect send("ann", "cut crown 1") == nothing_mounted
    expect shown("ann", :crown).shaved == 9
  })
}

test "a repeated trim that names its bell spares one that was mounted from another connection" {
  with_measured_bell(() => {
    Random.below.answer_next(playing.measured_seed)
    _ = send("ann", "cast do")
    expect send("ann", "trim 1 hip 19.4").starts_with("Bronze curls away from bell 1.")
    expect send("ann", "trim 1 hip 19.4") == measures_that

    log_in("twin", "ann")
    expect send("twin", "mount 2") == "Bell 2 turns on lathe 1."
    uncut = send("twin", "show 2")
    expect send("ann", "trim 1 hip 19.4") == not_on_lathe(1)
    expect send("ann", "show 2") == uncut and shown("ann", :hip).shaved == 6
  })
}

test "a cut that races a mount lands on the bell that it names, or on none" {
  with_measured_bell(() => {
    _ = send("ann", "cast do")
    log_in("twin", "ann")
    uncut = send("ann", "show 2")
    (cut, _) = simulate(only: [], () => {
      tasks.all(() => send("ann", "cut 1 hip 2"), () => send("twin", "mount 2"))
    })

    expect cut.starts_with("Bronze curls away from bell 1.") or cut == not_on_lathe(1)
    expect shown("ann", :hip).shaved == if cut.starts_with("Bronze") { 2 } else { 0 }
    expect send("ann", "unmount") == "Bell 2 is back on your bench."
    expect send("ann", "show 2") == uncut
  })
}

test "a misplaced number is explained, and cuts nothing" {
  with_measured_bell(() => {
    uncut = send("ann", "show 1")
    for line in ["cut 1", "cut 1 crown", "cut 1 2 crown 8", "cut crown 8 1"] {
      expect send("ann", line)
        == "No: write `cut [BELL] BAND N ...` to shave N tenths of a millimeter off each band named."
    }

    for line in ["trim 1", "trim 1 crown 14"] { expect send("ann", line) == trim_usage }

    expect send("ann", "show 1") == uncut
  })
}

// ## When the outcome is unknown

const unsure = "Unsure: that may or may not have been done, and may show only after a restart. "
  + "If it was a cut, try again with trim."

test "a player whose cut may have been saved is told to trim, and that doesn't cut twice" {
  with_measured_bell(() => {
    set_disk_fault(:error)
    expect send("ann", "cut 1 crown 8") == unsure
    expect shown("ann", :crown).shaved == 0

    if each(false, true) { power_loss() } else { kill() }
    set_disk_fault(:ok)
    restart_for(["ann"])
    expect not send("ann", "trim 1 crown 14.9").starts_with("No:")
    expect shown("ann", :crown).shaved == 8
  })
}

// The disk takes so many more writes, syncs and truncations, and then fails them all.
fn break_disk_after(changes: Int) {
  scenarios.main_host().edit_disk(disk => {
    disk.failing_changes = List.filled_by(100, at => if at == 0 { changes } else { 0 })
  })
}

fn mend_disk() {
  scenarios.main_host().edit_disk(disk => disk.failing_changes.clear())
}

test "wherever the disk fails, a player who does as the reply says gets just the cut they wanted" {
  (changes, retries_at_once, loses_power) = (each(0..4), each(false, true), each(false, true))
  line = each("cut 1 crown 8", "trim 1 crown 14.9")
  with_measured_bell(() => {
    break_disk_after(changes)
    reply = send("ann", line)

    // Without other advice, a player repeats a cut that doesn't show.
    should_retry = shown("ann", :crown).shaved == 0
    retry = if reply.contains("try again with trim") { "trim 1 crown 14.9" } else { line }
    if should_retry and retries_at_once { _ = send("ann", retry) }
    if loses_power { power_loss() } else { kill() }
    mend_disk()
    restart_for(["ann"])
    if should_retry { _ = send("ann", retry) }
    expect shown("ann", :crown).shaved == 8
  })
}
