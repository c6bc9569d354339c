# Notes

## Open questions
None.

## Rules that must always hold
1. Metal that has been shaved off never comes back, even if the server crashes.
2. A cut that would leave the wall too thin is refused, and takes nothing off.
3. The same cuts give the same tones in any order.
4. The tower accepts a bell only when every tone is within its posted tolerance. A bell that it has accepted is never lost, cut or kept by anyone again.
5. Nobody can cut, scrap or take my bell unless I hand it over.
6. I'm never given a casting that can't be tuned, and the forks never mislead me.
7. The tower plays once every hour, and any disagreement between its seated bells is heard.
8. In a yard by invitation, nobody joins without a listed code, and no code ever makes two players.
9. Only I can shut or open my bench, and while it's shut nobody can hand me a bell.
10. A seat holds one bell at most, of its own note and within tolerance. That bell leaves only for a truer one, or at its ring's dedication.
11. A ring is dedicated only when it's finished, and exactly once, by the first hour that's played after that. A dedicated ring and its bells never change.
12. After a trim that isn't refused, each band that I named is exactly as thick as I asked, and no other has changed.
13. Sending the same trim twice in a row leaves the bell as sending it once does.
14. Once someone has joined my yard with a code, nobody joins without one unless I start it with `--open`.
15. A cut or trim that names a bell never takes metal off any other.
16. While the server runs, nobody adopts more than ten bells in an hour.
17. A trim that asks for a band to be thicker than it is takes nothing off any band. Unless another refusal comes first, it gets `No: the crown is thinner than that already. Nothing was cut.`, with that band's name.

## Other rules
- Pitches are exact to a tenth of a hertz, which is one pulse in ten seconds.
- The tolerances are 0.3 Hz for the hum, 0.4 for the prime, 0.5 for the tierce, 0.8 for the quint and 0.5 for the nominal, sharp or flat. A tone at the very edge of its tolerance is accepted.
- The forks run from 100 to 1000 Hz in steps of 5, and more than 60 pulses are too fast to count.
- A `cut` that names several bands makes all of its cuts or none.
- `cut` and `trim` may name their bell first, as `mount` does. If it's on the player's lathe, all is as without the number. Otherwise, even if there's no such bell, they're told that it isn't on their lathe, ahead of the refusals about lathes and bands.
- `trim [BELL] BAND MM ...` brings each band named to that thickness, all of them or none. MM is one or two digits, a point and one digit, so `06.0` is allowed. No band may be named twice.
- A trim counts as a cut in all of these rules, and has its refusals and its reply. That has a line for each band named, even one that was that thick already. It makes no news.
- If every band named is that thick already, a trim says so, earns no credit and doesn't keep the lathe from going idle. Every well-formed trim counts among the commands that change the yard.
- A trim is refused first for having no bell on a lathe, then for a band that would be too thin, and last for one that's already thinner than was asked. The refusal names the first such band that was typed.
- A bell can be struck, listened to and cut only on your own lathe. It can be offered from there or from your bench, and a refused offer costs nothing.
- There are 24 lathes, and a player has one at most, so mounting a second bell takes the first off.
- If every lathe is taken, `mount` clears the one that has gone the longest without a mount or a cut, provided that's 30 minutes or more. Its bell goes back to its keeper's bench.
- Since a cut is for good, each unfinished bell has one keeper at most, and players sign in with a password.
- A player keeps five unfinished bells at most, and keeps them while away.
- A handover needs no consent. It's refused if the receiver's bench is shut, or else if they keep five bells. Any other reason to refuse it comes before those two.
- A bench is open until its player sends `bench shut`, and then shut until `bench open`. Both are saved, can be repeated, count as commands that change the yard, and make no news.
- A shut bench stops only handovers to it. `bells` and the welcome end by saying that it's shut.
- A scrapped bell keeps its number and its notes, and can't be recovered.
- The tower credits everyone who cut a bell.
- The tower has one seat for each note. A bell's error is the sum of its five tones' distances from their posted pitches, in pulses.
- An offered bell that's within tolerance takes its note's seat if that's empty, or if its error is less than the sitting bell's. That bell then goes to the gallery for good, with its metal, tuners and notes.
- The hour and the tower's report use only the seated bells. The report has every pitch at which any two differ, and names the two that are furthest apart there. `ring` compares any two accepted bells, wherever they are.
- The ring is finished when all eight seats are filled and no two of its bells disagree. They needn't be true. It then takes no offers.
- An offer is refused first for its keeper or its tolerances, then for a finished ring, and last for its error.
- The next hour that's played plays a finished ring, dedicates it and empties the seats, all or nothing. A skipped hour dedicates nothing.
- Rings are numbered from 1. A ring is dated by the hour that dedicated it, and credits everyone who cut any of its bells, once each, in alphabetical order with digits first.
- When a yard that was saved before there were seats is opened, its truest bell of each note is seated, the lowest number on a tie, and the rest are in the gallery. That makes no news, and may leave a finished ring. If it can't be saved, the server stops before it listens.
- Anyone may pin a note on any bell. Notes can't be edited or removed.
- Lists show 20 entries at a time, newest first. The gallery goes by its bells' numbers, highest first.
- News goes to the other players who are connected at the time. One who falls over 500 items behind misses the oldest.
- The tower plays on the hour by the server's clock, in UTC. An hour that can't be played within five minutes, as when the server is down, is skipped.
- The yard follows a clock that's set back. The hours are played again as it passes them, and a lathe that was used while the clock was fast takes that much longer to count as idle.
- A name is 2 to 16 letters or digits, and its case is ignored. A password has at least 8 characters, at most 256 bytes and no control characters. It can't be a common one, and can't be changed.
- A new password can't be the name, ignoring case, and is refused for that however short it is. One that's already saved still works.
- Before signing in, a wrong password, a line that isn't a command, a line that's too long or two minutes of silence closes the connection. Afterward, slips are explained and silence is fine, but a line has to be finished within five minutes.
- Before signing in, a line that isn't UTF-8 is told so, and then the connection closes.
- Five minutes after connecting, anyone who hasn't signed in is sent away, whatever they've sent. A sign-in that's already being checked is still answered.
- A line has 512 bytes at most, and no control characters. Only `login` allows them, since a saved password may have some.
- In an hour, a player may try 1,000 commands that change the yard, and an address may try to join 200 times.
- A player may adopt ten bells in any hour, over all their connections, and that includes bells which they left themselves. A further try is refused, and leaves the bell in the yard, with no news. Setting the clock doesn't shorten or lengthen that hour.
- An adoption's other refusals come first and don't count among the ten, though a try that loses a race or can't be saved may. Handovers don't count.
- An address gets five wrong passwords at a name, and then one try every 1.5 seconds. After 30, it gets one every 30 seconds. A name gets 600 from all addresses together, and then one every 6 seconds. In between, even the right password is told that there have been too many, or that the gate is busy.
- A public address gets ten wrong passwords at all names together, and then its logins wait for a turn, at one a second.
- With `--invitations FILE`, the yard is by invitation and the form is `join NAME CODE PASSWORD`, as the greeting and the reply to a malformed `join` say. With `--open`, anyone may join for that run. Players log in the same way in both.
- With neither option, a yard where any player has joined with a code stops before it listens, with a failing exit status and the reason. Any other yard lets anyone join. Giving both options stops any yard.
- That file is read once, at the start. Each line is a code of 8 to 64 ASCII letters or digits, and case matters. Blank lines and surrounding white space are ignored, and a repeated code counts once. An empty file lets nobody join.
- An unreadable file or a bad line stops the server before it listens, with a failing exit status and the reason. A bad line is given by its number, and not its text.
- A well-formed `join` with an unknown or used code is told just that, even if the name is taken or the password poor, and the connection closes. It's well formed if it has a valid name, any word for the code, and a password.
- In a yard by invitation, every well-formed `join` counts among the address's 200 tries. Past those, good and bad codes get the same reply.
- A code is used exactly when it makes a player. It stays used through a crash, and if it's taken out of the file and put back.
- No reply, news or log line shows a code, except that one which a player types into a note, or takes as a name, is shown like any other words. A refusal may also echo a code to whoever typed it.
