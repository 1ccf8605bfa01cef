# Reviews

## 2027-01-06, at 859e4c5
Everything below was seen in the built server, on 4 cores. No case showed a hidden value to the wrong caller, or returned a wrong entry.

### What was tried
- 2,800 random sorted searches from four callers at once, against a separate model, with mixed privacy, ties, empty values, odd Unicode and size limits. 58,000 characters in names. 8,000 damaged messages, and messages at the 4 KiB and 256 KiB edges.
- Odd passwords, guesses from one address and from many, and hashes that a reload replaces or removes.
- About 40 odd or damaged files, with repeated keys, nulls, misplaced hashes, a cut and a doubling. Reloads through changed links, of a replaced folder and of a missing file, and 1,600 in a row.
- Crowds that search, sort and leave, with reloads meanwhile. Few descriptors, little memory, and up to 2.2 million members.

### Bugs, worst first
**1. Anonymous searches hold up the next reload for minutes after their connections are closed, so a withdrawn detail stays on show.**
- Input:
  1. Serve 100,000 members, `uid=m0` to `uid=m99999`, with `cn` "Member Number N" and a public `city` of "London". Leave `STET_MEMORY` unset (the machine had 24 GB).
  2. On each of 900 anonymous connections, send one unsorted subtree search, whose filter is an or of 19 copies of `(cn=*m*e*m*b*e*r*n*u*m*b*e*r*z*)`. That's 20 parts and under 1 KB, and takes 0.3 s alone.
  3. A second later, send SIGHUP, and wait for the ok line.
  4. Rename in a file that makes m7's city private, and send SIGHUP again.
- Right answer: the second ok line in about 11 s. README.md and NOTES.md say that the next reload waits for the old file's connections to be closed, which happens 10 s after the line. A reload of this file takes about a second.
- What it did: every one of those connections had been answered or reset at 10.0 s, but the second line came after **262 s**. Until then the log said nothing, and anonymous callers were still given m7's city, each within 0.02 s. With `STET_MEMORY=1500M`, and 300 clients that had all closed their connections before the first signal, it came after 85 s.

**2. A sort of 1.8 million matches resets the connection, with no reply.**
- Input: 1,800,000 members with `cn` "Member NNNNNNN", shuffled, on a machine with 24 GB. Search the subtree for `(objectClass=*)`, sorted by `cn`, with a size limit of 50.
- Right answer: the first 50 and sizeLimitExceeded, as in rule 15 of NOTES.md. The file loads, and no document limits the number of members or the size of a sort.
- What it did: it reset the connection, and sent no result or notice. With 2.2 million it did the same, and logged `task stopped: Memory`, though the server was using only about 2.4 GB. There the same search worked unsorted. With 1.5 million the sort works, in 1.3 s.

### For the owner to decide
README.md or NOTES.md allows for most of these, but each could hurt a user.
- **Should the sorts of clients that have left still hold up everyone else's?** On 100,000 members, 200 anonymous clients each sent a sort with a 20-part filter like the one above, and closed. A sort with one match then waited 79 s.
- **Should a guesser be able to lock out a member who shares their address,** as everyone does behind the proxy that README.md suggests? While one connection kept guessing at her name, her right password got busy 57 times out of 57, over a minute. README.md calls this a delay. From another address she signed in.
- **Should a cheap search of over 20 parts wait behind heavy ones?** Beside 100 searches of 1,000 parts, an or of 25 `uid` lookups had no answer for 11 s, and then a reload reset its connection.
- **Should reading the file have a time limit?** With a named pipe at its path and no writer, a reload logged nothing. Nor did the next SIGHUP in 100 s, after a good file was renamed into place.
- **May a refusal quote an undeclared attribute?** The slip `"Analytical Engines": ["employer"]` puts Ada's private employer in the reason, which rule 12 is meant to prevent.
- **Is it all right that Turkish names need their exact i?** `(cn=IŞIK)` doesn't find "Işık", nor `(cn=istanbul)` "İstanbul".
- **Is it all right that a hash with one mistyped character loads?** Its member then gets invalidCredentials, and nothing is logged.
