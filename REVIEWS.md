# Reviews

## 2027-01-06, at 859e4c5
Everything below was seen in the built server, on 4 cores. No case showed a hidden value to the wrong caller, or returned a wrong entry.

### What was tried
- 2,800 random sorted searches from four callers at once, against a separate model, with mixed privacy, ties, empty values, odd Unicode and size limits. 58,000 characters in names. 8,000 damaged messages, and messages at the 4 KiB and 256 KiB edges.
- Odd passwords, guesses from one address and from many, and hashes that a reload replaces or removes.
- About 40 odd or damaged files, with repeated keys, nulls, misplaced hashes, a cut and a doubling. Reloads through changed links, of a replaced folder and of a missing file, and 1,600 in a row.
- Crowds that search, sort and leave, with reloads meanwhile. Few descriptors, little memory, and up to 2.2 million members.

### Bugs, worst first
**1. Anonymous searches hold up the next reload for minutes after their connections are closed, so a withdrawn detail stays on show.**
- Input:
  1. Serve 100,000 members, `uid=m0` to `uid=m99999`, with `cn` "Member Number N" and a public `city` of "London". Leave `STET_MEMORY` unset (the machine had 24 GB).
  2. On each of 900 anonymous connections, send one unsorted subtree search, whose filter is an or of 19 copies of `(cn=*m*e*m*b*e*r*n*u*m*b*e*r*z*)`. That's 20 parts and under 1 KB, and takes 0.3 s alone.
  3. A second later, send SIGHUP, and wait for the ok line.
  4. Rename in a file that makes m7's city private, and send SIGHUP again.
- Right answer: the second ok line in about 11 s. README.md and NOTES.md say that the next reload waits for the old file's connections to be closed, which happens 10 s after the line. A reload of this file takes about a second.
- What it did: every one of those connections had been answered or reset at 10.0 s, but the second line came after **262 s**. Until then the log said nothing, and anonymous callers were still given m7's city, each within 0.02 s. With `STET_MEMORY=1500M`, and 300 clients that had all closed their connections before the first signal, it came after 85 s.

**2. A sort of 1.8 million matches resets the connection, with no reply.**
- Input: 1,800,000 members with `cn` "Member NNNNNNN", shuffled, on a machine with 24 GB. Search the subtree for `(objectClass=*)`, sorted by `cn`, with a size limit of 50.
- Right answer: the first 50 and sizeLimitExceeded, as in rule 15 of NOTES.md. The file loads, and no document limits the number of members or the size of a sort.
- What it did: it reset the connection, and sent no result or notice. With 2.2 million it did the same, and logged `task stopped: Memory`, though the server was using only about 2.4 GB. There the same search worked unsorted. With 1.5 million the sort works, in 1.3 s.

### For the owner to decide
README.md or NOTES.md allows for most of these, but each could hurt a user.
- **Should the sorts of clients that have left still hold up everyone else's?** On 100,000 members, 200 anonymous clients each sent a sort with a 20-part filter like the one above, and closed. A sort with one match then waited 79 s.
- **Should a guesser be able to lock out a member who shares their address,** as everyone does behind the proxy that README.md suggests? While one connection kept guessing at her name, her right password got busy 57 times out of 57, over a minute. README.md calls this a delay. From another address she signed in.
- **Should a cheap search of over 20 parts wait behind heavy ones?** Beside 100 searches of 1,000 parts, an or of 25 `uid` lookups had no answer for 11 s, and then a reload reset its connection.
- **Should reading the file have a time limit?** With a named pipe at its path and no writer, a reload logged nothing. Nor did the next SIGHUP in 100 s, after a good file was renamed into place.
- **May a refusal quote an undeclared attribute?** The slip `"Analytical Engines": ["employer"]` puts Ada's private employer in the reason, which rule 12 is meant to prevent.
- **Is it all right that Turkish names need their exact i?** `(cn=IŞIK)` doesn't find "Işık", nor `(cn=istanbul)` "İstanbul".
- **Is it all right that a hash with one mistyped character loads?** Its member then gets invalidCredentials, and nothing is logged.

## 2027-01-06, a second review, at a0abd2d
This one looked where the first didn't, again in the built server on 4 cores. The code is the same, so the bugs and questions above still stand. No case showed a value that the file in use hides from the caller, or returned a wrong entry.

### What was tried
- 20,000 random unsorted searches against a separate model, with nested filters, substrings around spaces and accents, all three scopes in a deep tree, a hidden objectClass, and changes of caller.
- 7,600 copies of the example with a slip in their punctuation or a few tokens missing. No reason quoted a value or a hash. Also escaped duplicate keys, a million open brackets, and a false ok line inside a name.
- 100,000 members as full as the example's, with a wide schema, and with a group of everyone. 25 reloads of a file that's too large, while others searched, sorted and signed in. 25 reloads that each left a member signed in and idle.
- 400 right passwords at once, for one member and for many. Sign-ins, large messages and reloads beside heavy searches, and lookups and reloads beside floods of pipelined requests.
- The 30 s and 60 s timeouts, and the cut-off after a reload for clients that had half closed or sent too long a message. `nohup`, a log that can't be written, and a restart in the middle of an answer.

### Bugs, worst first
**1. With the memory that README.md asks for, anonymous clients can get a good file refused again and again, so a withdrawn detail stays on show.**
- Input:
  1. Take example/alumni.json, and replace its three members with 100,000 copies of Ada, Ben and Cleo in turn, changing only the `uid` in the name and the attribute, to m0 up to m99999. Indented by two spaces, that's 61 MB. Serve it with `STET_MEMORY=1500M`.
  2. On each of 430 anonymous connections, send two searches together, and read nothing. The first is of the subtree of `ou=people`, for an or of `(objectClass=*)` and a substring filter on `cn` with 780 middle pieces, each U+FDFA. That's 3,999 bytes. The second is for a `cn` equal to 100,000 x's.
  3. After 30 s, rename in the same file with m0's city private, and send SIGHUP.
- Right answer: `reload 1: ok, entries: 100002`, and m0's city hidden. README.md says that for 100,000 members, 1.5 GB "lets a reload fit while the server is full of clients that don't read". `check` accepts the file.
- What it did: `reload 1: refused: "the work ran out of memory"`, in three runs of four, and an anonymous `(city=london)` still found m0. In a run where each client read 150 KB every 20 s to stay connected, **all nine reloads in three minutes were refused**. Once the clients had left, the same file loaded in a second.
- With either of these changes to the file, one ordinary `(objectClass=*)` search on each connection, left unread for 5 s, was enough in three runs of three:
  - It declares 25 more attributes, which nobody has filled in, and 420 clients ask for everyone.
  - It has one more entry, `cn=everyone`, whose public `member` values are the 100,000 names, and just 100 clients ask for that entry.
- The reload did fit with the smaller members that test/harness.py writes.

**2. An entry may have `supportedControl`, though the file doesn't declare it.** This one is minor.
- Input: in example/alumni.json, replace Cleo's `"cn": ["Cleo Tanaka"]` with `"supportedControl": ["secret"]`.
- Right answer: a refusal that names Cleo and the attribute. README.md says that a file with an undeclared attribute is refused, and NOTES.md that the root's operational attributes aren't declared.
- What it did: `check` and a reload both said `ok, entries: 5`. The server also starts on a file with such an entry, and an anonymous search finds it by that value.

### For the owner to decide
- **Should guesses at other names delay every sign-in from the same address,** as behind a proxy or a web app? While 100 connections kept guessing, members whom nobody had guessed at each waited 12.6 s for their right password to be accepted. It usually takes 0.01 s. README.md mentions a delay, but NOTES.md only gives the limit on each name.
- **Is it all right that a name needs its exact apostrophe or hyphen?** `(cn=O'Brien)` doesn't find "O’Brien", which is how many phones type it. Nor does `(cn=Anne-Marie)` find that name with a non-breaking hyphen.
