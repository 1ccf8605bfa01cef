# Notes

## Open question
- **Should rule 3 hold when someone who may see a value sends a large request, and leaves the reply unread?** Today its part on waiting doesn't. A message over 4 KiB keeps its room until its replies have been sent. If Ada asks for her own entry in a message of 250 KB and reads nothing, an anonymous message of that size from her address is answered at once when her private `mail` is one byte, and gets busy after 30 s when it's 30 MB.

## Rules that must always hold
1. **Nobody learns what I've hidden.** My choice in the file decides who sees an attribute. Two directories that differ only in values hidden from a caller give that caller identical answers, including their order, result counts and size limit errors.
2. **Nobody can even tell whether I filled it in.** A test on an attribute that's hidden from the caller is undefined, whether or not a value is stored, and so is its negation.
3. **Whether I'm admitted, or have to wait for room, doesn't depend on a value that's hidden from me.**
4. **A search finds the people that I asked for.** It returns exactly the entries in scope whose filter is true, and says so when the size limit left some out.
5. **Sorting changes only the order of the entries that I get.** With a size limit, I get the start of the whole sorted list, and I'm told if there were more.
6. **If a file loads, anyone can find each of its entries** by an equality search for a value in the first component of its name. The one exception is a value that's too long for a message of 256 KiB, which still loads.
7. **I see my own hidden details, and only my password makes someone me.** After a failed sign-in, a connection is anonymous.
8. **A reload never makes a connection someone else, or leaves it signed in on a password that's gone,** even if its bind was under way at the reload. Once it's signed out, no later file signs it in again.
9. **Once the server says ok, nothing that I've withdrawn in that file is shown in answer to a later request.** No answer mixes two files.
10. **No client can hold up my withdrawal** much beyond the 10 s that the old file's requests get, or get it refused. With the memory that README.md asks for, a file of 100,000 members that reloads on a quiet server reloads whatever clients do.
11. **Memory doesn't grow with the number of reloads,** whatever clients do.
12. **A refused file changes no answer and no sign-in.**
13. **The reason for refusing a file never has a hash, or a stored value other than in an entry's name,** even one that was typed where an attribute's name belongs. So it quotes a name from an entry's attributes or choices only if that's declared, or is objectClass. It may quote a bad name from the file's declarations, which belong to no member.
14. **No caller can change the directory.**
15. **Someone else's malformed message never disturbs my connection.**
16. **However many wrong passwords are sent, the same line isn't logged twice within a minute.**

## Other rules that a user would notice

### Searching and comparing
- Only values are secret. A caller may be able to tell that an attribute is hidden, as `(|(city=*)(!(city=*)))` finds just those who show it. A compare on a hidden attribute gets insufficientAccessRights, whether or not a value is stored.
- Unless they're sorted, entries come back in the file's order, and attributes in the order that they're declared. A hidden attribute is left out just as an empty one is.
- The server has no size limit of its own on results.
- A search of the empty name returns the root entry for the base scope, and the whole tree for the subtree scope.
- A test on an undeclared attribute, or with a value that isn't UTF-8, is undefined. An approximate match is equality. An empty and is true, and an empty or is false.
- Accents count in a match, and a Turkish i, an apostrophe or a hyphen has to be the same character. So "Zurich" doesn't find "Zürich", nor "Istanbul" "İstanbul", nor "IŞIK" "Işık", nor "O'Brien" "O’Brien".
- A filter may have 1,000 parts, nested 100 deep. A larger one gets adminLimitExceeded.
- In a sort, an empty value is a value, and the least of all.

### Controls
- Apart from a sort control on a search, a critical control gets unavailableCriticalExtension, with no response control, and any other is ignored.
- A sort control's value is unreadable if it's missing, or has anything in it or after it that RFC 2891 doesn't give. That doesn't end the connection. Two sort controls are critical if either one is. A search's own failure, such as a missing base, wins over a sort that can't be done.

### Signing in
- A bind with a name and no password gets unwillingToPerform, as do add, delete, modify and rename.
- A wrong password leaves the connection open. After five for a member's name, binds to it from that address get busy, apart from one every 1.5 s, and later every 30 s. A reload neither resets that count nor moves it to someone else.
- hash-password refuses a password that's common or under 8 characters, and ignores a byte-order mark before it.

### The file
- objectClass needn't be declared, and is then public. An entry that has none gets "top", which will do for a name that begins `objectClass=top`.
- The root's operational attributes, `supportedControl`, `supportedLDAPVersion` and `namingContexts`, are never declared. So a file is refused if it declares one, or if an entry has one in its attributes, its choices or its name, and a sort by one gets noSuchAttribute.
- A hash that has the right form but a mistyped character still loads, and matches no password.

### Connections
- A connection's requests are answered in order, so an abandon does nothing.
- A message that's malformed or over 256 KiB gets a notice of disconnection, and its connection is closed.
- A connection is closed after 60 s of silence, or if a message takes over 30 s to arrive. One that's ending stays open until the client's machine has received its replies, and is reset if it takes none for 60 s.

### Waiting
- Messages over 4 KiB share a limited amount of memory, of which one address may hold half. One that has waited 30 s for room gets a notice that the server is busy, and its connection is closed.
- Sorted searches with up to 20 parts run one at a time, so each waits for those ahead of it, however long that takes, and even if their clients have left.
- A search with over 20 parts gets busy if it's still running a second after its client has closed the connection, or just its sending side.
- While a reload loads its file, searches with over 20 parts and messages over 4 KiB wait for it. Work on one that had begun starts again afterward.

### Reloading
- A SIGHUP while the server is starting causes a reload once it's listening.
- For the 10 s that the old file's requests get, a request lasts from when the server starts to answer it until the client's machine has received all of its replies. One that outlasts them has its connection reset, and its work stops.
- If a reload takes the directory past 131,000 entries, or past a doubling of that, the server admits fewer connections from then on, and turns a new one away at its first request. Those that it has answered stay, and until they leave may hold more than the clients' share of memory. It never admits more than at the start.
- The runtime's count of memory varies by a few MB, so a file that's within that of the reload's share may load one time and not the next.
