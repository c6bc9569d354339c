// Logging in, and the limits on guessing a password.
import tasks
import server/scenarios { power_loss, start, wait }
import ./helpers { expect_turned_away, join, knock, log_in, send, with_server }
import ./wording { name_taken, too_many_guesses, wrong_password }

with scenarios

test "a player can come back after a power failure, but only with the password" {
  with_server(() => {
    join("ann")
    power_loss()
    start([])
    expect knock("thief", "login ann lead and zinc") == wrong_password
    expect knock("stranger", "login bo tin and copper") == wrong_password
    expect knock("copycat", "join ANN lead and zinc") == name_taken
    log_in("back", "ann")
  })
}

test "one player's password doesn't open another's name, even just after it was used" {
  with_server(() => {
    join("ann")
    expect knock("bo", "join bo lead and zinc").starts_with("Welcome, bo.")
    log_in("ann-again", "ann")
    expect knock("bo-again", "login BO lead and zinc").starts_with("Welcome, bo.")

    guess = each("lead and zinc", "tin and coppe", "tin and copper!", "Tin And Copper")
    expect_turned_away("login ann {guess}\ncast do", wrong_password)
    expect send("ann", "bells") == "You keep no bells."
  })
}

test "a sixth wrong password is told that there have been too many" {
  with_server(() => {
    join("ann")
    for i in 1..=5 {
      expect knock("thief-{i}", "login ann guess number {i}") == wrong_password
    }

    expect knock("thief-6", "login ann guess number 6") == too_many_guesses
  })
}

test "either limit on guesses is explained, even to the right password, and then wears off" {
  // The slow guesser earns two more tries in the minute that the first 30 take.
  (pause, allowed, rest) = each((0s, 5, 1.5s), (2s, 32, 30s))
  with_server(() => {
    join("ann")
    for i in 0..=allowed {
      wait(pause)
      expect knock("thief-{i}", "login ann guess number {i}")
        == if i < allowed { wrong_password } else { too_many_guesses }
    }

    expect knock("early", "login ann tin and copper") == too_many_guesses
    wait(rest)
    log_in("back", "ann")
  })
}

test "a thief who keeps guessing is slowed down, and never let in" {
  with_server(() => {
    join("ann")
    replies = tasks.map_index(12, i => knock("thief-{i}", "login ann guess number {i}"))
    slowed = replies.count(reply => reply == too_many_guesses)
    expect slowed > 0
    expect slowed + replies.count(reply => reply == wrong_password) == 12
  })
}
