# The Bell Tuners' Yard

The Bell Tuners' Yard is a game about a communal bell foundry. One person runs the server, and players reach it over TCP with any line-by-line client.

You cast a rough bell, mount it on a lathe, measure it against tuning forks, and shave its wall until its five tones line up. Every shaving moves several tones, and none can be put back. Players share notes and hand over unfinished bells. Together they try to fill the tower with a ring of eight bells that agree.

## Running a yard

Build the server, and start it:

    stet build
    tmp/main --listen 127.0.0.1:7000 --data data

Everything is saved in the folder that `--data` names, and also has to fit in memory. The connection isn't encrypted, so players should make up a password for it.

A yard that was saved before the tower had seats is converted at the first start, and older builds can't open it after that. So back it up first.

**A yard that's open to strangers needs invitations.** Without them anyone who can connect may join, and one person can fill the memory for good or hold every lathe. Put one random code on each line of a file, 8 to 64 ASCII letters or digits, and give a code to each person that you invite:

    tmp/main --listen 127.0.0.1:7000 --data data --invitations codes.txt

They join with `join NAME CODE PASSWORD`, and each code makes one player. The file is read only at the start, so restart the server after you change it.

Once anyone has joined with a code, the yard won't start without `--invitations`, unless you give `--open` instead, which lets anyone join for that run. No yard starts with both. Until a code has been used, a yard that's started with neither is open to anyone, with no warning.

## Tuning a bell

Connect with `nc 127.0.0.1 7000`. This is a first visit to a new yard, in which you type the lines that are marked with `>`.

    The Bell Tuners' Yard
      join NAME PASSWORD    if you're new (it's sent in the clear, so make one up)
      login NAME PASSWORD   if you've been here before

    > join ann tin and copper
    Welcome, ann. Type guide to learn the craft, or help for the commands.
    You keep no bells.

    > cast sol
    You break the mold off bell 1, a rough sol, and set it on your bench.

    > mount 1
    Bell 1 turns on lathe 1.

    > strike
    You strike the bell. It clangs like a bucket.
      hum      nearest the 190 fork, and should be 180.0
      prime    nearest the 365 fork, and should be 360.0
      tierce   nearest the 445 fork, and should be 432.0
      quint    nearest the 550 fork, and should be 540.0
      nominal  nearest the 735 fork, and should be 720.0

    > cut 1 crown 8
    Bronze curls away from bell 1.
      The crown is 15.3 mm thick, with 33 shavings left.

    > listen hum 185
    You sound the hum, and count for ten seconds.
      fork 185: 14 pulses  OOOooo......______.....oooOOOOOOooo.....

    > note 1 eight off the crown so far
    Your note on bell 1 is pinned up.

    > offer 1
    No: the tower finds these out of tolerance: hum, prime, tierce, quint, nominal.

    > trim 1 hip 18.1
    Bronze curls away from bell 1.
      The hip is 18.1 mm thick, with 21 shavings left.

    > trim 1 hip 18.1
    Bell 1 measures that already. Nothing was cut.

    > quit
    Goodbye.

These lines work for any casting, but every casting is different. So your nearest forks, your count of pulses and its drawing, the crown's thickness and the shavings left will differ from these. In a yard that others have used, your bell and your lathe will have other numbers too. That trim can take the hip a little past true, so measure first when the bell matters. To come back to any yard, send `login NAME PASSWORD`.

`guide` teaches the craft, and `help` lists the commands. In short, you repeat three steps.

1. **Measure.** `strike` tells you which fork each tone is nearest, and `listen` counts the pulses between a tone and a fork. Ten pulses mean that they're 1 Hz apart, but not which is higher. Two forks settle that, as in `listen hum 185 190`.
2. **Shave.** The wall has six bands, and `show 1` gives their thickness. `cut` takes off a number of shavings, each a tenth of a millimeter. `trim` cuts a band down to a thickness in millimeters, and is refused if it's already thinner. Unlike a cut, a trim is safe to send again after a dropped connection. Either can name several bands.
3. **Offer.** The tower accepts the bell only when every tone is within the tolerance that `show` posts. Until then it names the tones that are out.

A `cut` or a `trim` that names its bell is refused unless that bell is on your lathe. You can leave the number out, but then the metal comes off whichever bell you have mounted. That may not be the one that you meant, if a `mount` was refused or you've mounted another from a second connection.

## Sharing the work

An unfinished bell has one keeper at most, and only they can work on it. `hand` gives it to another player. `bench shut` stops other players from handing you bells, until you send `bench open`. Anyone can pin a `note` on any bell, and `notes` reads them.

`leave` puts a bell in the yard, for anyone to `adopt`. In any hour, a player may adopt ten bells, not counting handovers, and may try 1,000 commands that change the yard. A restart begins both counts afresh.

## The tower

The tower has one seat for each of the eight notes, and `tower` lists them. It also gives each bell's error, which is the sum of its five tones' distances from their posted pitches, in pulses. An offered bell takes its note's seat if that's empty, or if it has less error than the sitting bell, which then goes to the `gallery`.

On the hour the tower plays to everyone, and names the bells that disagree, which means that they should share a pitch and don't quite. When all eight seats are filled and no two bells disagree, the ring is finished, and takes no more offers. The next hour that's played dedicates it, and empties the seats for a new one. `rings` lists the rings that have been dedicated.

## Lines and replies

Each message ends with an empty line. A refusal begins with `No:`, and news with `* `. If the disk fails while a command is being saved, the reply begins with `Unsure:`. The command may have been done, and yet show only after a restart, so don't repeat a `cut`. Send a `trim` to the thickness that you wanted.

Lines have to be UTF-8. You can play with telnet, but a client that negotiates sends bytes that aren't UTF-8, so its first line gets `No: a line has to be UTF-8 text, with no control characters.` and the connection closes. Turn its negotiation off, or use `nc`.

## Limits

- **A mistyped password** at `join` loses the account and its invitation. It's typed only once, and nobody can reset it or free the bells that the player keeps.
- **A mistaken handover** can be undone only by its receiver. If they never come back, nobody can finish that bell.
- **A clock that's set back** is followed. Hours are played again, a ring may be dated before an earlier one, and a lathe that was used while the clock was fast takes that much longer to count as idle.
- **Guessers at many addresses** can keep a player from logging in for as long as they keep guessing at that name. They need no invitation.

## What's proved, and what's only tested

A proof covers every input, while a test covers the cases that it tries. `stet prove --thorough` checks the proofs, which assume that Stet's libraries work, such as its store. `stet test --thorough --scripts` runs the tests, in which races, power failures and failing disks are simulated.

A proof about *saved changes* covers everything that the server saves, including any command that's added later, and is checked again on every save. The other proofs cover a rule, and not the commands that use it. It's only tested that a command passes on the right bell and what was typed, saves the result, and prints the right answer.

These are the 17 rules that must always hold, numbered as in NOTES.md.

1. **Removed metal never comes back.**
   - Proved: No saved change puts metal back on a bell, or removes a bell.
   - Only tested: A confirmed cut or trim survives a crash, and nobody sees a cut before it's saved.
2. **A cut that would leave the wall too thin is refused.**
   - Proved: No band is ever thinner than its limit. The keeper of a mounted bell can make any cuts within the limits, and they take off just what was asked. Other cuts are refused, and take nothing off.
   - Only tested: Each band's limit is the right number.
3. **The order of cuts doesn't matter.**
   - Proved: The same cuts leave the same wall, and so the same tones, in any order and however they're split between commands.
   - Only tested: A shaving moves each tone as far as the guide's chart says.
4. **The tower accepts only bells that are in tune, and keeps them.**
   - Proved: A bell passes the tower's test exactly when its keeper offers it and every tone is within the tolerances in NOTES.md. Every accepted bell is within them. No saved change alters its metal or its tuners, or gives it a keeper again.
   - Only tested: The posted pitches are the right numbers, and `show` prints them and the tolerances.
5. **Nobody can cut, scrap or take your bell.**
   - Proved: A saved change alters a kept bell only in its keeper's name, except that anyone can send it back to that keeper's bench, as it is, after 30 idle minutes on a lathe. A bell in the yard can only go to the bench of whoever adopts it, and one on the scrap heap stays there. No saved change removes a player or replaces a password. A player gets in only if they've just joined under a name that was nobody's, or the account library has accepted a password.
   - Only tested: That library compares the typed password with the player's own, and the player then acts in their own name. `mount` and `cut` start the 30 minutes afresh.
6. **Every casting can be tuned, and the forks never mislead.**
   - Proved: A saved change adds a bell only if it's uncut, and any uncut casting can be cut exactly true. A count of pulses is the exact distance from the fork. Every tone has two forks close enough to count against, and those two counts settle its pitch.
   - Only tested: A player who knows only what the server says can get a bell of each note accepted.
7. **The tower plays every hour, and its disagreements are heard.**
   - Proved: An hour can be played at any time in its first five minutes, and makes one item of news. It isn't played twice, unless the clock is set back. Comparing two bells finds exactly the pairs of tones that disagree, and a report has a line for each disagreement that was found.
   - Only tested: The tower really does play every hour, through a restart or a full disk. Its report names the widest disagreement at each pitch across the whole tower, and the players hear it.
8. **Joining by invitation takes a listed code, which works once.**
   - Proved: Given a list of invitations, the server makes a player only with a code from that list, and records the code as used. No saved change gives one code to two players, or frees a code that's been used.
   - Only tested: `--invitations` puts the file's list in force, and an unused code lets its holder join.
9. **Your bench is yours to shut.**
   - Proved: A saved change shuts or opens a bench only in its owner's name. While it's shut, nobody else can put a bell in their keeping.
   - Only tested: A player acts in their own name, as in rule 5.
10. **A seat holds one bell, which gives way only to a truer one.**
    - Proved: No saved change puts two bells in one note's seat. A seated bell leaves only at its ring's dedication, or for the gallery, when the ring is unfinished and a truer one takes the seat. It stays in the gallery, except when a yard from before there were seats is converted. A bell that has passed the tower's test is refused its seat exactly when the ring is finished, or the sitting bell's error is no greater than its own. That error is the sum described above.
11. **A finished ring is dedicated once, and never changes.**
    - Proved: The ring counts as finished exactly when all eight seats are filled and no two bells disagree. A saved change dedicates it exactly when an hour is played while it's finished. The ring takes the next number and all eight bells, and leaves the seats empty. After that it never changes, and neither gains nor loses a bell.
    - Only tested: The hour is really played, as in rule 7, and a dedication is all or nothing through a crash.
12. **A trim gives exactly the thickness that you ask for.**
    - Proved: The keeper of a mounted bell can trim a band to any thickness between its limit and what it measures now. Each band named is then exactly that thick, and no other has changed. Other trims are refused, and change nothing.
13. **A trim is safe to repeat.**
    - Proved: The same trim twice in a row leaves the bell as it does once.
14. **A yard by invitation isn't opened by accident.**
    - Proved: Without a list of invitations, the server listens only if it was given `--open`, or has found that no player joined with a code.
    - Only tested: It looks for those players in the saved yard, and a yard with none does start.
15. **A cut or a trim that names a bell spares every other.**
    - Proved: It changes no other bell, and is refused unless the named one is on the player's lathe.
    - Only tested: It's given the number that was typed, and is accepted when it should be.
16. **Nobody adopts more than ten bells in an hour.**
    - Proved: An `adopt` is saved only after the rate library has counted it among that player's ten an hour.
    - Only tested: The library stops at ten, and a refused try isn't counted.
17. **A trim to a thicker band takes nothing off.**
    - Proved: Such a trim is refused, and changes nothing.
    - Only tested: The refusal has the right words, names the right band and comes in the right order.

Two more things are proved:

- A trim that takes metal off credits its tuner and marks the lathe as used. One that takes none off leaves the bell as it was.
- No command that only looks at the yard, such as `show` or `tower`, gives away anything about a password. For other commands there's no proof, but the compiler lets only the code for joining and logging in read a password's hash, or sign a player in. Whether a name is taken is public.

Everything else is only tested, including these things:

- Commands are read correctly, are accepted when they should be, and get the right replies. Generated games, offers and hours are compared with a plain list of bells.
- The lathes, quotas, notes, news, pages of a list and thanks for a ring follow NOTES.md. So do the rules for passwords, and the limits on one address's guesses and on time at the gate.
- A refused join leaves its code unused, and joining puts no code in a reply, the news or the log. A refusal of another command may echo a code to whoever typed it.
- Confirmed handovers and offers survive a power failure, and players who race get one winner.
- A player who follows the advice after `Unsure:` gets just the cut that they wanted.
- A yard that was saved before there were invitations, shut benches or seats still opens, and its truest bells are the ones that are seated.

## The code

The program is in src/.

- `scale`, `casting` and `forks` are the model of sound, and `bell` has the rules for one bell.
- `gate` lets a connection in, and `invitations` reads the file of codes. `talk` handles the connection after that, and `protocol` reads its lines.
- `actions` and `queries` carry out the commands, and `quotas` limits each player.
- `state` is what's saved, and `state_rules` has the rules for every saved change.
- `seats` decides who has a seat, `tower` finds disagreements, `hours` plays them, and `rings` dedicates a finished ring.

A module's tests are beside it, and src/playing.tests has the helpers that they share. Those in src/main.tests and src/scenes/ run the whole server on a simulated network, disk and clock. test/run.py plays the built program over real sockets, and runs the example on this page.
