# The Bell Tuners' Yard

A communal bell foundry, played over TCP with any line-by-line client. Cast a rough bell, mount it on a lathe, count its pulses against tuning forks, and shave its wall until its five tones line up. Every shaving moves several tones, and none can be put back. Players share notes and hand over unfinished bells. The tower seats the truest bell of each note, plays to everyone on the hour, and names the bells that disagree. When all eight agree, the next hour dedicates the ring, and a new one begins.

## Running it

    stet build
    tmp/main --listen 127.0.0.1:7000 --data data

Everything is saved in the folder that `--data` names, and also has to fit in memory. The connection isn't encrypted, so players should make up a password for it.

A yard that was saved before there were seats is converted at the first start, and older builds can't open it after that. So back it up first.

**A yard that's open to strangers needs invitations.** Without them anyone who can connect may join, and one person can fill the memory for good or hold every lathe. Put one random code on each line of a file, 8 to 64 ASCII letters or digits, and give a code to each person that you invite:

    tmp/main --listen 127.0.0.1:7000 --data data --invitations codes.txt

They join with `join NAME CODE PASSWORD`, and each code makes one player. The file is read at the start, so restart the server after you change it.

Once anyone has joined with a code, the yard won't start without `--invitations`, unless you give `--open` instead, which lets anyone join for that run. Until a code has been used, a yard that's started with neither is open to anyone, with no warning.

## Playing

Connect with `nc 127.0.0.1 7000`, or telnet. `guide` teaches the craft, and `help` lists the commands. Every casting is different, so your numbers will be too.

Lines have to be UTF-8. A telnet client that negotiates sends bytes that aren't, so its first line gets `No: a line has to be UTF-8 text, with no control characters.` and the connection closes. Turn its negotiation off, or use `nc`.

    > join ann tin and copper
    > cast sol
    You break the mold off bell 1, a rough sol, and set it on your bench.
    > mount 1
    Bell 1 turns on lathe 1.
    > strike
    You strike the bell. It clangs like a bucket.
      hum      nearest the 185 fork, and should be 180.0
      ...
    > listen hum 185 190
    You sound the hum, and count for ten seconds.
      fork 185: 14 pulses  OOOooo......______.....oooOOOOOOooo.....
      fork 190: 36 pulses  OOo..__..oOOOo..__..ooOOo..__...oOOo..__
    > note 1 the hum started at 186.4
    Your note on bell 1 is pinned up.
    > cut 1 crown 8
    Bronze curls away from bell 1.
      The crown is 14.9 mm thick, with 29 shavings left.
    > offer 1
    No: the tower finds these out of tolerance: hum, prime, tierce, quint, nominal.

`trim 1 crown 14.9 hip 19.5` cuts each band down to that many millimeters. Unlike a `cut`, it's safe to send again after a dropped connection. It's refused if a band is already thinner than you ask.

A `cut` or a `trim` that names its bell is refused unless that bell is on your lathe. You can leave the number out, but then the metal comes off whichever bell you have mounted. That may not be the one that you meant, if a `mount` was refused or you've mounted another from a second connection.

`tower` lists the eight seats, and how many pulses from true each bell is. A truer bell takes the seat, and sends the other to the `gallery`. `rings` lists the rings that have been dedicated.

`leave` puts a bell in the yard, for anyone to `adopt`. A player may adopt ten bells in any hour, and handovers don't count. A restart begins that count afresh, as it does a player's 1,000 commands an hour.

`bench shut` stops other players from handing you bells, until you send `bench open`.

Each message ends with an empty line. A refusal begins with `No:`, and news with `* `. If the disk fails while a command is being saved, the reply begins with `Unsure:`. The command may have been done, and yet show only after a restart, so don't repeat a `cut`. Send a `trim` to the thickness that you wanted.

## Limits

- **A mistyped password** at `join` loses the account and its invitation. It's typed only once, and nobody can reset it or free the bells that the player keeps.
- **A mistaken handover** can be undone only by its receiver. If they never come back, nobody can finish that bell.
- **A clock that's set back** is followed. Hours are played again, a ring may be dated before an earlier one, and a lathe that was used while the clock was fast takes that much longer to count as idle.
- **Guessers at many addresses** can keep a player from logging in for as long as they keep guessing at that name. They need no invitation.

## What's proved

**Of every change that the server saves,** including any command that's added later. These assume that the store library works, and are checked again on every save.

- No metal goes back on a bell, and no bell is removed.
- A bell that the tower has accepted keeps its metal and its tuners, and nobody keeps it again.
- A seat holds one bell at most, of its own note. That bell leaves only for the gallery, when the ring is unfinished and a truer one takes the seat, or at its ring's dedication.
- A bell in the gallery stays there, except when a yard from before there were seats is converted.
- A ring is dedicated exactly when an hour is played while it's finished. It takes the next number and all eight bells, and leaves the seats empty. After that it never changes, and neither gains nor loses a bell.
- Only a bell's keeper can cut it, move it, hand it over, scrap it or hang it. But once it has been idle on a lathe for 30 minutes, anyone can send it back to its keeper's bench, as it is. That `mount` and `cut` start those minutes afresh is only tested.
- A bell that's left in the yard can only go to the bench of whoever adopts it, and one on the scrap heap stays there.
- A new bell is uncut.
- No player is removed, and no password is replaced.
- No two players have joined with the same code, and a code that's been used stays used.
- Only a bench's owner can shut or open it. While it's shut, nobody else can put a bell in their keeping.

**Of `cut`, `trim` and `adopt`.**

- A cut or a trim that names a bell changes no other bell, and is refused unless that one is on the player's lathe. That the number which was typed is the one that it's given, and that it's accepted when it should be, are only tested.
- An `adopt` is saved only after the rate library has counted it among that player's ten an hour. That the library keeps the count, and that a refused try isn't counted, are only tested.

The proofs below cover the rules, and not the commands that use them. It's only tested that a command passes on the right bells and what was typed, saves the result, and prints the right answer, such as the counts that `listen` gives.

**Of a bell.**

- No band is ever thinner than its limit. The keeper of a mounted bell can make any cuts within the limits, and they take off just what was asked. Other cuts are refused, and take nothing off.
- The keeper of a mounted bell can trim a band to any thickness between its limit and what it measures now. Other trims are refused, and change nothing.
- After a trim that isn't refused, each band named is exactly as thick as was asked, and no other has changed.
- The same trim twice in a row leaves the bell as it does once.
- A trim that takes metal off credits its tuner and marks the lathe as used. One that takes none off leaves the bell as it was.
- The same cuts leave the same wall, and so the same tones, in any order and however they're split between commands.
- A bell passes the tower's test exactly when its keeper offers it and every tone is as near its posted pitch as the tolerances in NOTES.md require. Every accepted bell is within them, wherever it is.
- A bell's error is the sum of its five tones' distances from their posted pitches.
- Any uncut casting can be cut exactly true.
- A count of pulses is the exact distance from the fork. Every tone has two forks close enough to count against, and those two counts settle its pitch.

The game's own numbers are only tested: each band's limit, each note's posted pitches, and how far a shaving moves each tone.

**Of the tower.**

- The ring counts as finished exactly when all eight seats are filled, and their bells sound the same pitch wherever they should share one.
- A bell that has passed the test is refused its seat exactly when the ring is finished, or the sitting bell's error is no greater than its own.
- Comparing two bells finds exactly the pairs of tones that should share a pitch and don't.
- A report has a line for each disagreement that was found. Finding them across the whole tower is only tested.
- An hour can be played at any time in its first five minutes, and makes one item of news. It isn't played twice, unless the clock is set back.

That the tower really plays every hour, and that the players then hear its report, are only tested. So are who is thanked for a ring, and the order of an offer's refusals.

**Of joining and logging in.**

- A player gets in only if they've just joined under a name that was nobody's, or the account library has accepted a password. That it compares the typed password with that player's own is only tested. So is that they then act in their own name, which the rules about keepers and benches rest on.
- Given a list of invitations, the server makes a player only with a code from that list, and records the code as used. That `--invitations` puts the file's list in force is only tested.
- Without such a list, the server listens only if it was given `--open`, or has found that no player joined with a code. That it looks in the saved yard for them, and that a yard with none does start, are only tested.
- No command that only looks at the yard, such as `show` or `tower`, gives away anything about a password. For other commands there's no proof, but the compiler lets only the code for joining and logging in read a password's hash, or sign a player in. Whether a name is taken is public.

## What's only tested

- Reading commands and wording replies. The posted pitches and tolerances and the guide's chart are compared with fixed numbers, and each tone of each note is offered at both edges of its tolerance and just past them.
- That a player can log in with the password that they joined with, up to the longest.
- That a new password can't be the name, the limits on one address's guesses at a name, the five minutes at the gate, and its reply to a line that isn't UTF-8.
- That an unused code lets its holder join, that a refused join leaves it unused, and that joining puts no code in a reply, the news or the log. A refusal of another command may echo a code to whoever typed it. Races and crashes are simulated.
- That a yard that was saved before there were invitations, shut benches or seats still opens, and that its truest bells are the ones that are seated.
- That commands are accepted when they should be. Generated games, and generated offers and hours, are compared with a plain list of bells.
- Sharing the lathes, the quotas, notes, news and the pages of a list.
- That confirmed cuts, trims, handovers and offers survive a crash or a power failure, that a dedication is all or nothing through one, that nobody sees a cut before it's saved, and that players who race get one winner. These are simulated.
- That a player who follows the advice after `Unsure:` gets just the cut that they wanted. The disk's failures are simulated.
- That the tower plays every hour, through a restart or a full disk, and names the widest disagreement at each pitch. The words of `tower` and `ring` are compared with trying every pair of tones, and the hourly report with `tower`'s.
- That a player who knows only what the server says can get a bell of each note accepted, and that the tower's verdicts and report agree with that player's forks. test/run.py does so against the built program.

## The code

In src/, `scale`, `casting` and `forks` are the model of sound, and `bell` has the rules for one bell. `protocol` reads a line, `actions` and `queries` carry it out on the saved `state`, and `gate` and `talk` handle the connection. `invitations` reads the file of codes. `seats` decides who has a seat, `tower` finds disagreements, `hours` plays them, and `rings` dedicates a finished ring.
