// Who keeps a bell, through handovers, shut benches and the clearing of a lathe.
import tasks
import server/scenarios { kill, move_clock, power_loss, start }
import ./helpers { come_back, join, join_and_mount, log_in, restart_for, send, shown, with_server }
import ./wording { bench_shut, handed_over, not_yours, nothing_mounted, wheeled }

with scenarios

test "whatever fails in a handover, the bell has one keeper and keeps its cuts" {
  with_server(() => {
    join("bo")
    join_and_mount("ann")
    _ = send("ann", "cut hip 2")
    reply = simulate(() => send("ann", "hand 1 bo"))

    power_loss()
    start([])
    ann_has_it = come_back("ann").contains("Bell 1")
    bo_has_it = come_back("bo").contains("Bell 1")
    expect ann_has_it != bo_has_it and shown("bo", :hip).shaved == 2
    expect not reply.starts_with(if bo_has_it { "No:" } else { "Bell 1 is on bo's bench" })
  })
}

test "a cut that races a handover lands before it, or not at all" {
  with_server(() => {
    join("bo")
    join_and_mount("ann")
    log_in("twin", "ann")
    (cut, handed) = simulate(only: [], () => {
      tasks.all(() => send("ann", "cut hip 2"), () => send("twin", "hand 1 bo"))
    })

    expect handed == handed_over(1, "bo")
    expect cut.starts_with("Bronze") or cut == nothing_mounted
    expect shown("ann", :hip).shaved == if cut.starts_with("Bronze") { 2 } else { 0 }
    expect send("ann", "show 1").starts_with("Bell 1 (do) is on bo's bench.")
  })
}

test "a shut bench takes no handover, even after a crash, and its owner plays on" {
  with_server(() => {
    join_and_mount("bo")
    join("ann")
    expect send("ann", "bench shut") == "Your bench is shut to handovers."
    kill()
    restart_for(["bo"])
    expect come_back("ann").ends_with("\nYour bench is shut to handovers.")
    join("cy")
    expect send("bo", "hand 1 ann") == bench_shut("ann")
    expect send("bo", "bells") == "Bell 1 (do) is with bo on lathe 1."
    expect send("cy", "hand 1 ann") == not_yours

    _ = send("bo", "leave 1")
    expect send("ann", "adopt 1").ends_with(wheeled(1))
    expect send("ann", "bells")
      == "Bell 1 (do) is on ann's bench.\nYour bench is shut to handovers."
    expect send("ann", "hand 1 bo") == handed_over(1, "bo")
    expect send("ann", "bench open") == "Your bench is open to handovers."
    expect send("bo", "hand 1 ann").ends_with(handed_over(1, "ann"))
  })
}

test "a handover that races the shutting of a bench lands before it, or not at all" {
  with_server(() => {
    join_and_mount("bo")
    join("ann")
    (seen, handed) = simulate(only: [], () => {
      tasks.all(() => send("ann", "bench shut\nbells"), () => send("bo", "hand 1 ann"))
    })

    expect handed
      == if seen.contains("You keep no bells.") { bench_shut("ann") } else { handed_over(1, "ann") }
  })
}

test "the store lets a player clear another's idle lathe, and the bell stays with its keeper" {
  with_server(() => {
    for number in 1..=24 {
      join("p{number}")
      expect send("p{number}", "cast do\nmount {number}").ends_with("on lathe {number}.")
    }

    join("ann")
    expect send("ann", "cast re\nmount 25").contains("No: every lathe is in use.")
    move_clock(30m)
    expect send("ann", "mount 25") == "Bell 25 turns on lathe 1."
    expect send("ann", "show 1").starts_with("Bell 1 (do) is on p1's bench.")
  })
}
