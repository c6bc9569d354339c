# Notes

## Open questions
None.

## Rules that must always hold
1. Metal that has been shaved off never comes back, even if the server crashes.
2. A cut that would leave the wall too thin is refused, and takes nothing off.
3. The same cuts give the same tones in any order.
4. The tower accepts a bell only when every tone is within its posted tolerance. A bell that it has accepted is never lost, cut or kept by anyone again.
5. Nobody can cut, scrap or take my bell unless I hand it over.
6. I'm never given a casting that can't be tuned, and the forks never mislead me.
7. The tower plays once every hour, and any disagreement between its seated bells is heard.
8. In a yard by invitation, nobody joins without a listed code, and no code ever makes two players.
9. Only I can shut or open my bench, and while it's shut nobody can hand me a bell.
10. A seat holds one bell at most, of its own note and within tolerance. That bell leaves only for a truer one, or at its ring's dedication.
11. A ring is dedicated only when it's finished, and exactly once, by the first hour that's played after that. A dedicated ring and its bells never change.
12. After a trim that isn't refused, each band that I named is exactly as thick as I asked, and no other has changed.
13. Sending the same trim twice in a row leaves the bell as sending it once does.
14. Once someone has joined my yard with a code, nobody joins without one unless I start it with `--open`.
15. A cut or trim that names a bell never takes metal off any other.
16. While the server runs, nobody adopts more than ten bells in an hour.
17. A trim that asks for a band to be thicker than it is takes nothing off any band. Unless another refusal comes first, it gets `No: the crown is thinner than that already. Nothing was cut.`, with that band's name.

## Other rules
SPEC.md and README.md give the rest.

### Tuning
- Pitches are exact to a tenth of a hertz. The forks run from 100 to 1000 Hz in steps of 5, and more than 60 pulses in ten seconds are too fast to count.
- The tolerances are 0.3 Hz for the hum, 0.4 for the prime, 0.5 for the tierce, 0.8 for the quint and 0.5 for the nominal, sharp or flat. A tone at the very edge of its tolerance is accepted.
- A bell can be struck, listened to and cut only on your own lathe. It can be offered from there or from your bench, and a refused offer costs nothing.
- There are 24 lathes, and a player has one at most, so mounting a second bell takes the first off. If all are taken, `mount` clears the one that has gone the longest without a mount or a cut, provided that's 30 minutes or more.
- A cut or a trim of several bands is made whole or not at all. It's refused first for naming a bell that isn't on the player's lathe, even one that doesn't exist, and then for having no bell on a lathe. Next comes a band that would be too thin, and last one that's already thinner than a trim asks. The refusal names the first such band that was typed.
- A trim's thickness is one or two digits, a point and one digit, so `06.0` is allowed. It can't name a band twice.
- A trim counts as a cut, makes no news, and has a cut's reply, with a line even for a band that was that thick already. If every band named was, it says so, earns no credit and doesn't keep the lathe from going idle.

### Sharing
- A player keeps five unfinished bells at most, and keeps them while away.
- A handover needs no consent. It's refused if the receiver's bench is shut, or else if they keep five bells. Any other reason to refuse it comes before those two.
- A bench begins open. `bench shut` and `bench open` are saved, can be repeated and make no news. A shut bench stops only handovers to it, and `bells` and the welcome end by saying that it's shut.
- The ten adoptions are counted over all of a player's connections, and include bells that they left themselves. Setting the clock doesn't shorten or lengthen their hour. An eleventh leaves the bell in the yard, with no news. Other refusals come first and aren't counted, though a try that loses a race or can't be saved may be.
- Every well-formed `trim` or `bench` counts among the hour's 1,000 commands, even if it changes nothing.
- A scrapped bell keeps its number and its notes. No note can be edited or removed.
- Lists show 20 entries at a time, newest first. The gallery goes by its bells' numbers, highest first.
- News goes to the other players who are connected at the time. One who falls over 500 items behind misses the oldest.

### The tower
- An offer is refused first for its keeper or its tolerances, then for a finished ring, and last for its error.
- An accepted bell keeps its notes, and credits everyone who cut it.
- The hour and the tower's report use only the seated bells. The report has every pitch at which any two differ, and names the two that are furthest apart there. `ring` compares any two accepted bells, wherever they are.
- The hours go by the server's clock, in UTC. One that can't be played within five minutes, as when the server is down, is skipped, and dedicates nothing.
- Rings are numbered from 1, and their bells needn't be true. A ring is dated by the hour that played and dedicated it, and credits everyone who cut any of its bells, once each, in alphabetical order with digits first.
- Converting a yard from before there were seats gives each seat to the truest bell of its note, the lowest number on a tie, and puts the rest in the gallery. That makes no news, and may leave a finished ring. If it can't be saved, the server stops before it listens.

### The gate
- A name is 2 to 16 letters or digits, and its case is ignored.
- A new password has at least 8 characters, at most 256 bytes and no control characters, and can't be a common one. Nor can it be the name, ignoring case, and it's refused for that however short it is. One that's already saved still works.
- A line has 512 bytes at most, and no control characters. Only `login` allows them, since a saved password may have some.
- Before signing in, a wrong password, a line that isn't a command, a line that's too long or two minutes of silence closes the connection. So does a stay of five minutes, though a sign-in that's already being checked is still answered. Afterward, slips are explained and silence is fine, but a line has to be finished within five minutes.
- An address may try to join 200 times in an hour. In a yard by invitation every well-formed `join` counts, and past the limit, good and bad codes get the same reply.
- An address gets five wrong passwords at a name, and then one try every 1.5 seconds. After 30, it gets one every 30 seconds. A name gets 600 from all addresses together, and then one every 6 seconds. In between, even the right password is told that there have been too many, or that the gate is busy. A public address also gets ten at all names together, and then its logins wait for a turn, at one a second.

### Invitations
- A code's case matters. In the file, blank lines and surrounding white space are ignored, and a repeated code counts once. An empty file lets nobody join.
- A server that won't start, for its options, an unreadable file or a bad line, stops before it listens, with a failing exit status and the reason. A bad line is given by its number, and not its text.
- The greeting and the reply to a malformed `join` ask for a code. A `join` is well formed if it has a valid name, any word for the code, and a password. If that code is unknown or used, it's told just that, even if the name is taken or the password poor, and the connection closes.
- A code is used exactly when it makes a player. It stays used through a crash, and if it's taken out of the file and put back.
- No reply, news or log line shows a code, unless a player types it into a note, takes it as a name or has it echoed in a refusal.
