// What the other players hear.
import server/scenarios { write_bytes }
import ./helpers { join, join_and_mount, knock, receive, send, with_server }
import ./wording { handed_over, no_such_bell, not_yours }

with scenarios

test "others hear of a handover at once, and its receiver is reminded on coming back" {
  with_server(() => {
    join("bo")
    join_and_mount("ann")
    expect receive("bo") == "* ann casts bell 1, a rough do."

    expect send("ann", "note 1 mind the hum") == "Your note on bell 1 is pinned up."
    expect send("ann", "hand 1 bo") == handed_over(1, "bo")
    expect send("ann", "scrap 1") == not_yours
    expect receive("bo") == "* ann notes on bell 1: mind the hum\n\n* ann hands bell 1 to bo."
    expect knock("later", "login bo tin and copper").ends_with("\nBell 1 (do) is on bo's bench.")
  })
}

test "a bell's casting, leaving, adoption and scrapping are news to all but whoever did them" {
  by_ann =
    "* ann casts bell 1, a rough do.\n\n* ann leaves bell 1 in the yard, for anyone to finish."
  by_bo = "* bo adopts bell 1.\n\n* bo scraps bell 1."
  with_server(() => {
    for name in ["ann", "bo", "cy"] { join(name) }
    expect not send("ann", "cast do\nleave 1").contains("* ")
    expect receive("bo") == by_ann
    expect not send("bo", "adopt 1\nscrap 1").contains("* ")
    expect receive("ann") == by_bo and receive("bo") == ""
    expect receive("cy") == "{by_ann}\n\n{by_bo}"

    expect send("cy", "ring 1 2") == "No: bell 1 isn't in the tower."
    expect send("cy", "ring 2 1") == no_such_bell(2)
  })
}

test "news doesn't disturb a line that's half typed" {
  with_server(() => {
    join("ann")
    join("bo")
    _ = write_bytes("bo", "bel", 1s)
    _ = send("ann", "cast re")
    expect receive("bo") == "* ann casts bell 1, a rough re."
    expect send("bo", "ls") == "You keep no bells."
  })
}
