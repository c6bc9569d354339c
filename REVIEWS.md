# Reviews

## 2027-01-08, at c273070

**No bug was found.**

### What was tried
All of this was against the built server, over sockets.

- **Input:** odd thicknesses and numbers, Unicode notes and passwords, lines on both sides of 512 bytes with LF and CRLF, and a `cut` or `join` whose connection drops in mid-line. Files of codes that are empty or have CRLF or a byte order mark.
- **The tower:** 500 bells were tuned by ear, spoiled a little and offered. Every verdict, report, `ring` pair and page of `gallery` and `yard` agreed with a separate model.
- **The real clock:** a finished ring was dedicated once, on the hour, with a kill before and after. Idle lathes were cleared in the right order after 30 minutes, and a trim that cut nothing didn't hold one. The two- and five-minute limits held.
- **Races and crashes:** up to 12 callers at once on `cast`, `mount`, `cut`, `trim` and `adopt`. In 60 kills during a run of trims, none was half made and no confirmed one was lost.
- **Saved data:** files cut short, altered or removed, and the folder replaced while in use, linked, or opened twice. Nothing was lost without a message.
- **Load:** 3,000 listeners, 100,000 notes, 200,000 queries sent without waiting, and a player who stops reading. The limits on commands, joins and guesses held.

A full disk, the limit on a public address and the opening of old yards weren't tried.

### For the owner to decide
These follow README.md and NOTES.md, but could hurt a player. The worst is first.

1. **Should a stranger be able to keep a player out?** It takes no invitation. After 650 wrong passwords at `ann` from 130 addresses, sent in 14 seconds, the guesser kept going from 100 others. Ann's right password, from the address that she joined from, was refused all 17 times in 40 seconds.
2. **Should `cut` and `trim` name their bell?** They go to whichever is mounted, and the metal is gone for good. Ann sent `trim hip 19.4` for bell 1, mounted bell 2 from a second connection, and sent the trim again on the first. It cut bell 2, and that connection hadn't been told of the mount. Likewise `mount 22`, a refused slip for `mount 2`, and then `cut crown 8` cut bell 1.
3. **Should a yard remember that it's by invitation?** One that had used codes was restarted without `--invitations`. A stranger joined at once, and the log gave no warning. No player or note can be removed afterward.
4. **Should a handover be recoverable?** `hand 1 bob`, a slip for `bo`, can be undone only by bob. If he never comes back, nobody can finish that bell.
5. **Should the yard follow a clock that's set back?** This was tried in a throwaway test. After 24 mounts with the clock a day fast, no lathe could be cleared 11 hours after it was put right. Setting it back an hour also dated ring 2 before ring 1, for good.

Two harmless cases fall outside the words of NOTES.md. A restart gives a player a fresh 1,000 commands within the hour. And a code that's typed where a name or a bell belongs is echoed to its sender, as in `No: nobody here is called 12345678.`
