# Notes

## Open questions
- SPEC.md doesn't say whether the tower ever fills. Here it doesn't: it takes any number of bells of each note, so the game has no end and no accepted bell is taken down.
- SPEC.md doesn't say who may work on a bell. Since a cut is for good, each unfinished bell has at most one keeper, and players sign in with a password.
- SPEC.md says that the tower exposes "any disagreement". It reports every pitch at which any two bells differ, but names only the two that are furthest apart there, so that the report stays short. `ring` compares any other pair.
- Should the yard be able to stop a vandal? SPEC.md doesn't say. Anyone may join, and nothing bans a player or removes a note, so one person can do each of these within the quotas:
  - Fill the memory for good, after which cuts and joins start to be refused. With a limit of 128 MB, one address did that in 14 seconds, with 156 names and 155,000 notes. Invitations would stop it. Keeping notes on disk, or dropping old ones, would only slow it, since bells and names are kept too.
  - Hold every lathe, with 24 names that each mount a bell every half hour. The alternative is a lathe for every player.
  - Keep a player from casting, by handing them unwanted bells. The alternative is to have the receiver agree.
- Should the yard follow a clock that's set back? It does, so the tower repeats hours that it has played, and a lathe that was used while the clock was fast takes that much longer to count as idle. If an hour were never repeated, a clock that was once far ahead would silence the tower.

## Rules that must always hold
1. Metal that has been shaved off never comes back, even if the server crashes.
2. A cut that would leave the wall too thin is refused, and takes nothing off.
3. The same cuts give the same tones in any order.
4. The tower accepts a bell only when every tone is within its posted tolerance, and a bell that hangs there never changes.
5. Nobody can cut, scrap or take my bell unless I hand it over.
6. I'm never given a casting that can't be tuned, and the forks never mislead me.
7. The tower plays once every hour, and any disagreement between its bells is heard.

## Other rules
- Pitches are exact to a tenth of a hertz, which is one pulse in ten seconds.
- The tolerances are 0.3 Hz for the hum, 0.4 for the prime, 0.5 for the tierce, 0.8 for the quint and 0.5 for the nominal, sharp or flat. A tone at the very edge of its tolerance is accepted.
- The forks run from 100 to 1000 Hz in steps of 5, and more than 60 pulses are too fast to count.
- A `cut` that names several bands makes all of its cuts or none.
- A bell can be struck, listened to and cut only on your own lathe. It can be offered from there or from your bench, and a refused offer costs nothing.
- There are 24 lathes, and a player has one at most, so mounting a second bell takes the first off.
- If every lathe is taken, `mount` clears the one that has gone the longest without a mount or a cut, provided that's 30 minutes or more. Its bell goes back to its keeper's bench.
- A player keeps five unfinished bells at most, and keeps them while away. A handover needs no consent, but is refused if the receiver has five.
- A scrapped bell keeps its number and its notes, and can't be recovered.
- The tower credits everyone who cut a bell.
- Anyone may pin a note on any bell. Notes can't be edited or removed.
- Lists show 20 entries at a time, newest first.
- News goes to the other players who are connected at the time. One who falls over 500 items behind misses the oldest.
- The tower plays on the hour by the server's clock, in UTC. An hour that can't be played within five minutes, as when the server is down, is skipped. If the clock is set back to an earlier hour, the hours are played again as it passes them.
- A name is 2 to 16 letters or digits, and its case is ignored. A password has at least 8 characters, at most 256 bytes and no control characters. It can't be a common one, and can't be changed.
- Before signing in, a wrong password, a line that isn't a command, a line that's too long or two minutes of silence closes the connection. Afterward, slips are explained and silence is fine, but a line has to be finished within five minutes.
- A line has 512 bytes at most, and no control characters. Only `login` allows them, since a saved password may have some.
- In an hour, a player may try 1,000 commands that change the yard, and an address may try to join 200 times.
