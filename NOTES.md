# Notes

## Open questions
- SPEC.md doesn't say whether the tower ever fills. Here it doesn't: it takes any number of bells of each note, so the game has no end and no accepted bell is taken down.
- SPEC.md doesn't say who may work on a bell. Since a cut is for good, each unfinished bell has at most one keeper, and players sign in with a password.

## Rules that must always hold
1. Metal that has been shaved off never comes back, even if the server crashes.
2. A cut that would leave the wall too thin is refused, and takes nothing off.
3. The same cuts give the same tones in any order.
4. The tower accepts a bell only when every tone is within its posted tolerance, and a bell that hangs there never changes.
5. Nobody can cut, scrap or take my bell unless I hand it over.
6. I'm never given a casting that can't be tuned, and the forks never mislead me.
7. The tower plays once every hour, and any disagreement between its bells is heard.
