// The tower plays every hour.
import server/scenarios { move_clock, power_loss, set_disk_fault, wait }
import ./helpers { join, receive, restart_for, with_server }

with scenarios

test "everyone hears the tower once an hour, and a restart doesn't repeat it" {
  with_server(() => {
    join("ann")
    join("bo")
    next_hour = (Clock.now() + 1s).round_up(1h)
    move_clock(next_hour - Clock.now() - 10s)
    expect receive("ann") == ""
    wait(10s)
    heard = receive("ann")
    expect heard.starts_with("* It's ") and heard.count("empty tower") == 1
    expect receive("bo") == heard

    power_loss()
    restart_for(["ann"])
    wait(58m)
    expect receive("ann") == ""
    wait(3m)
    expect receive("ann").count("empty tower") == 1
  })
}

test "an hour that can't be saved is played as soon as it can be, unless that's too late" {
  (outage, plays) = each((4m, 1), (6m, 0))
  with_server(() => {
    join("ann")
    set_disk_fault(:full)
    move_clock((Clock.now() + 1s).round_up(1h) - Clock.now())
    wait(outage)
    expect receive("ann") == ""
    set_disk_fault(:ok)
    wait(9m)
    expect receive("ann").count("* It's ") == plays

    wait(55m)
    expect receive("ann").count("* It's ") == 1
  })
}
