# The Bell Tuners' Yard

A communal bell foundry, played over TCP with any line-by-line client. Cast a rough bell, mount it on a lathe, count its pulses against tuning forks, and shave its wall until its five tones line up. Every shaving moves several tones, and none can be put back. Players share notes and hand over unfinished bells. Accepted bells join a tower that plays to everyone on the hour, and names the bells that disagree.

## Running it

    stet build
    tmp/main --listen 127.0.0.1:7000 --data data

Everything is saved in the folder that `--data` names. The connection isn't encrypted, so players should make up a password for it.

## Playing

Connect with `nc 127.0.0.1 7000`, or telnet. `guide` teaches the craft, and `help` lists the commands. Every casting is different, so your numbers will be too.

    > join ann tin and copper
    > cast sol
    You break the mold off bell 1, a rough sol, and set it on your bench.
    > mount 1
    Bell 1 turns on lathe 1.
    > strike
    You strike the bell. It clangs like a bucket.
      hum      nearest the 185 fork, and should be 180.0
      ...
    > listen hum 185 190
    You sound the hum, and count for ten seconds.
      fork 185: 14 pulses  OOOooo......______.....oooOOOOOOooo.....
      fork 190: 36 pulses  OOo..__..oOOOo..__..ooOOo..__...oOOo..__
    > note 1 the hum started at 186.4
    Your note on bell 1 is pinned up.
    > cut crown 8
    Bronze curls away from bell 1.
      The crown is 14.9 mm thick, with 29 shavings left.
    > offer 1
    No: the tower finds these out of tolerance: hum, prime, tierce, quint, nominal.

Each message ends with an empty line. A refusal begins with `No:`, and news with `* `. If the disk fails while a command is being saved, the reply begins with `Unsure:`.

## What's proved

- No change that the server saves puts metal back on a bell, or alters a bell in the tower. Both are checked again on every save.
- No wall is ever too thin. The keeper of a mounted bell can make exactly the cuts that the wall allows, and they take off just what was asked. Refused cuts take nothing off.
- The same cuts leave the same wall, and so the same tones, in any order and however they're split between commands.
- The tower accepts a bell from its keeper exactly when every tone is within tolerance.
- A bell refuses to be mounted, cut, handed over, left, scrapped or offered by anyone but its keeper, and can be adopted only if it was left in the yard. That each command acts in the name of the player who sent it is only tested.
- Every new casting can be cut exactly true.
- A count of pulses is the exact distance from the fork, and counts against two forks settle a pitch.

## What's only tested

- Reading commands and wording replies, including the posted tolerances and the chart of what each band does.
- Signing in, sharing the lathes, the quotas, notes and news.
- That confirmed cuts survive a crash or a power failure, and that players who race get one winner. These are simulated.
- That the tower plays once an hour, and finds the widest disagreement at each pitch. That's compared with trying every pair of tones.
- That a player who knows only what the server says can get a bell of each note accepted. test/run.py does so against the built program.

## The code

In src/, `scale`, `casting` and `forks` are the model of sound, and `bell` has the rules for one bell. `protocol` reads a line, `actions` and `queries` carry it out on the saved `state`, and `gate` and `talk` handle the connection. `tower` finds disagreements, and `hours` plays them.
