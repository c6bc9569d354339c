# Reviews

The owner has since decided all nine questions below. Five were mended, and README.md gives the other four as limits.

## 2027-01-08, at c273070

**No bug was found.**

### What was tried
All of this was against the built server, over sockets.

- **Input:** odd thicknesses and numbers, Unicode notes and passwords, lines on both sides of 512 bytes with LF and CRLF, and a `cut` or `join` whose connection drops in mid-line. Files of codes that are empty or have CRLF or a byte order mark.
- **The tower:** 500 bells were tuned by ear, spoiled a little and offered. Every verdict, report, `ring` pair and page of `gallery` and `yard` agreed with a separate model.
- **The real clock:** a finished ring was dedicated once, on the hour, with a kill before and after. Idle lathes were cleared in the right order after 30 minutes, and a trim that cut nothing didn't hold one. The two- and five-minute limits held.
- **Races and crashes:** up to 12 callers at once on `cast`, `mount`, `cut`, `trim` and `adopt`. In 60 kills during a run of trims, none was half made and no confirmed one was lost.
- **Saved data:** files cut short, altered or removed, and the folder replaced while in use, linked, or opened twice. Nothing was lost without a message.
- **Load:** 3,000 listeners, 100,000 notes, 200,000 queries sent without waiting, and a player who stops reading. The limits on commands, joins and guesses held.

A full disk, the limit on a public address and the opening of old yards weren't tried.

### For the owner to decide
These follow README.md and NOTES.md, but could hurt a player. The worst is first.

1. **Should a stranger be able to keep a player out?** It takes no invitation. After 650 wrong passwords at `ann` from 130 addresses, sent in 14 seconds, the guesser kept going from 100 others. Ann's right password, from the address that she joined from, was refused all 17 times in 40 seconds.
2. **Should `cut` and `trim` name their bell?** They go to whichever is mounted, and the metal is gone for good. Ann sent `trim hip 19.4` for bell 1, mounted bell 2 from a second connection, and sent the trim again on the first. It cut bell 2, and that connection hadn't been told of the mount. Likewise `mount 22`, a refused slip for `mount 2`, and then `cut crown 8` cut bell 1.
3. **Should a yard remember that it's by invitation?** One that had used codes was restarted without `--invitations`. A stranger joined at once, and the log gave no warning. No player or note can be removed afterward.
4. **Should a handover be recoverable?** `hand 1 bob`, a slip for `bo`, can be undone only by bob. If he never comes back, nobody can finish that bell.
5. **Should the yard follow a clock that's set back?** This was tried in a throwaway test. After 24 mounts with the clock a day fast, no lathe could be cleared 11 hours after it was put right. Setting it back an hour also dated ring 2 before ring 1, for good.

Two harmless cases fall outside the words of NOTES.md. A restart gives a player a fresh 1,000 commands within the hour. And a code that's typed where a name or a bell belongs is echoed to its sender, as in `No: nobody here is called 12345678.`

## 2027-01-08, at 9e91d5c

**No bug was found.** This review looked where the one above didn't.

### What was tried
All of this was against built servers, over sockets. Disk faults and a public address were faked, with strace or a limit on file size.

- **Old yards:** five earlier builds, from 0dd2f7c to 853518e, each saved a yard of some 70 bells, and were killed or stopped. Today's build showed the same bells and notes, seated the truest, and took every old password, even with control characters. A conversion that was killed or ran out of disk was finished by the next start. Builds without seats refused the converted yard.
- **A full, failing or slow disk:** of 8,000 notes from 16 players while writes failed now and then, every confirmed one was saved and heard once, and no refused one was. Twelve kills around a rewrite of the store's log lost nothing.
- **Full memory:** after 155,000 notes in 128 MB, further notes were refused. The yard still restarted, and players logged in.
- **The hour, on the real clock:** an old yard's finished ring was dedicated once with memory full, in another time zone, and after a failing disk or a paused process recovered at 4 minutes 40. After a recovery at 5 minutes 5, it was left waiting.
- **The gate:** 40 kills as six people raced for a code, 150 joins or logins at once, names such as `root` and `anonymous`, and the limit on a public address.
- **Connections:** SIGTERM during a flood of notes, scripts that close their sending side, telnet's control bytes, an overlong line that never ends, a full listener, and the server's own output sent back to it.

### For the owner to decide
The five questions above are still open. These could also hurt a player, and the worst is first.

1. **Should one player be able to destroy every bell that's left in the yard?** Ann left 400 "for anyone to finish". Vic sent `adopt N` and `scrap N` for each, and all were gone for good in under a second, within his 1,000 commands.
2. **Should there be a way back from a mistyped password?** Bo joined with `tin and coper`, which he typed only once. Then `login bo tin and copper` was refused, and so was joining again with his code. The owner can't reset the password, or free any bells that he keeps.
3. **Should `Unsure:` say when to look?** With the disk failing both to sync and to truncate, `cut crown 8` was told "Look before you repeat it". `show 1` had 0 shavings off, then and five seconds later, and a repeat was refused. After a restart it had 8, so sending the cut again on the strength of that look took off 16. Only a look after the restart was right.
4. **Should the gate say why it drops a line that isn't UTF-8?** `join di café au lait` in Latin-1 closed the connection with no reply. So did a right `login` after the bytes `FF FD 03`, which a telnet client sends if it negotiates. README.md suggests telnet. A player who has signed in gets an explanation.
