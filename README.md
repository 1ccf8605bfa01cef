# Alumni directory

This is a read-only LDAP server (RFC 4511) through which graduates look each other up. Members choose who sees each of their attributes, such as their city or employer, and no search reveals what they've hidden, even indirectly.

## Try it
Build the server, and start it on the example directory. It prints `listening on 127.0.0.1:3890`, and then runs until you press Ctrl-C, so **leave it running.**

    stet build
    tmp/main serve --directory example/alumni.json --listen 127.0.0.1:3890

In a second terminal, ask who lives in London. Any LDAP client will do, such as a curl that's built with LDAP.

    people=ou=people,dc=alumni,dc=example
    curl -s "ldap://127.0.0.1:3890/$people?cn?one?(city=london)" | grep .

Ada and Cleo both do, but Cleo keeps that private, so an anonymous caller only finds Ada:

    DN: uid=ada,ou=people,dc=alumni,dc=example
    	cn: Ada Okafor
    	cn: Ada Byron

Now ask again, signed in as Cleo:

    curl -s "ldap://127.0.0.1:3890/$people?cn?one?(city=london)" -u "uid=cleo,$people:cleo-example-password" | grep .

Members see their own hidden attributes, so she finds herself too:

    DN: uid=ada,ou=people,dc=alumni,dc=example
    	cn: Ada Okafor
    	cn: Ada Byron
    DN: uid=cleo,ou=people,dc=alumni,dc=example
    	cn: Cleo Tanaka

## Before you deploy it
**There's no encryption,** so passwords and results cross the network as plain text. Listen on loopback or a network that you trust, or put a TLS proxy in front. Clients that share an address, as all do behind a proxy, can delay each other's sign-ins and large searches. A guesser there can keep a member out for as long as they keep guessing. The proxy has to limit each client.

A search has no time limit, so heavy searches can keep every core busy.

The log goes to standard error. While the server runs, any one line is written at once and then at most once a minute, and never holds back a different line. Only the runtime's own reports, such as that of a panic, bypass this.

## The directory file
The file is JSON, and is read at the start and on each SIGHUP. Reading it has no time limit, so it should be an ordinary file, and not a pipe. example/alumni.json is a whole one.

    {
      "attributes": {"dc": "public", "uid": "public", "cn": "public", "city": "members"},
      "entries": [
        {"name": "dc=example", "attributes": {"dc": ["example"]}},
        {
          "name": "uid=ada,dc=example",
          "attributes": {"uid": ["ada"], "cn": ["Ada Okafor"], "city": ["London"]},
          "privacy": {"city": "private"}
        }
      ]
    }

The first `attributes` declares every attribute, with its level for those who haven't chosen one. An entry's `privacy` has its member's choices.

| Level | Who sees it |
|-|-|
| `public` | anyone |
| `members` | anyone who has signed in |
| `private` | only the entry's own member |

- The first entry is the top of the tree, and each other one comes after its parent.
- **Every entry's name is public,** so the attributes in it have to be public too.
- An entry needs each value in the first component of its name, as an equality filter compares them. So `uid=ada,dc=example` needs "ada" among its `uid` values, and needs no `dc`.
- An entry that has a `password_hash` can sign in, by its name. To make one: `echo 'a long password' | tmp/main hash-password`
- A reason gives an undeclared attribute by its entry and its position in the list, counting from 1, since it may be a private value that was typed in the wrong place.
- The server won't start if the file has an undeclared attribute, an unknown field, a repeated choice, an entry that lacks a value in its name, or a `password_hash` that isn't in the form that `hash-password` prints.

## Changing the file
Check the new file, rename it into place, signal the server, and look for the line. Here the server was started on alumni.json, its process id is in `server_pid`, and its standard error goes to alumni.log:

    tmp/main check --directory alumni.new.json &&
      mv alumni.new.json alumni.json &&
      kill -HUP "$server_pid"
    tail -f alumni.log | grep '^reload'

`check` prints `ok, entries: 5` and exits with 0, or gives the server's reason for refusing the file and exits with 1. Each reload ends with one line, which is never held back:

    reload 1: ok, entries: 5
    reload 2: refused: the entry "uid=ada,dc=example" needs public, members or private as its level for city

- **Nothing is withdrawn until the line says ok.** Every request that's sent after that is answered from the new file. After a refusal, the server carries on with its last good one.
- Connections stay open, and are answered meanwhile, though large requests wait while the file loads. One that's still getting an answer from the old file 10 s after the line is closed, and the next reload waits for that.
- A member stays signed in if the new file has their name with the same `password_hash`. Otherwise their connection is anonymous until it binds again.

**For 100,000 members, give the server at least 1.5 GB.** With members like the example's, it takes about 300 MB at the start and 600 MB in a reload, which holds two directories. Its limit is `STET_MEMORY`, or else the container's or the machine's memory, and it's shared out so that clients can't get a file refused:

- **Clients have a tenth of the limit.** That's about 135 connections for each GB, or 200 in 1.5 GB, for a directory of up to 131,000 entries. A larger one gets fewer, about half as many each time it doubles. The rest are turned away as busy, though a few more can come from addresses that have no connection yet.
- **The directory in use, the file and its loading have 65% between them.** A file that needs more is refused even if no client is connected, which `check` can't foresee. Give the server more memory.

## What it supports
The server has anonymous and simple binds, compare, the root entry, and search with all three scopes, size limits, sorting and a choice of attributes. Filters can use equality, substrings, presence, and, or and not. Values are text, and match without regard to case or extra spaces.

Any test on an attribute that's hidden from the caller is undefined, so neither `(employer=*)` nor `(!(employer=*))` finds a member who hides it.

Writes are refused. These are left out:
- TLS and StartTLS, SASL, LDAPv2, and all extended operations, and every control but sorting, such as paging
- referrals, aliases, and a search's time limit
- `>=`, `<=` and extensible filters, which are undefined
- schema discovery, binary values, and an attribute's other names, options and OID

## Sorting
A search can carry the sort control of RFC 2891, 1.2.840.113556.1.4.473, which the root entry lists in `supportedControl`. It takes one key, forward or reversed, which may be any declared attribute or objectClass.

- Values are compared as equality sees them, without regard to case or extra spaces, and then by Unicode code point. **So "10" comes before "9", and "Émile" after "Zoe".**
- An entry is placed by its least value, and ties keep the file's order, in either direction.
- Entries with no value come last, or first when the order is reversed. A value that's hidden from the caller counts as none.
- The size limit applies after sorting. Any number of entries can be sorted, which takes up to 60 bytes of memory for each while it lasts.

The last reply carries the response control, 1.2.840.113556.1.4.474, unless the search fails for another reason, such as a missing base.

| Sort result | When |
|-|-|
| success | It sorted, even if nobody matched |
| unwillingToPerform | No key or several, an ordering rule, an unreadable value, or two sort controls |
| noSuchAttribute | Otherwise, an undeclared attribute |

If it can't sort, a critical control gets unavailableCriticalExtension and no entries, and any other gets the unsorted answer.

## What is proved, and what is only tested
`stet prove --thorough` checks the proofs, which cover every input. `stet test --thorough --scripts` runs the tests. NOTES.md lists the rules that must always hold, and this section says how each is checked. These gaps apply to all of them:

- **Reading and writing LDAP is only tested.** The proofs begin with a decoded request, and don't show that it's what the client meant, or that a reply is encoded as the RFC says. Splitting a name into its parts, and ignoring case and extra spaces, are only tested too.
- **Nothing is proved about time or memory,** so no proof says that an answer or a reload will come. A search with over 20 parts may be turned away as busy, and a connection may end early, as when the server is full or after a reload.
- **Which searches are refused for their sort control is only tested.** The proofs of what a search finds are for those that aren't refused.
- Stet's own libraries are taken as given, such as its JSON reader and its password check.

### Nobody learns what I've hidden
- **Proved:** If two files load, and differ only in values hidden from a caller, that caller is sent the same bytes in reply to any request but a bind. This covers the order of sorted results, counts, size limit errors, refusals and missing names. Stored values are only looked up to answer a request, and never for a bind.
- **Only tested:** Changing hidden values doesn't stop a file from loading, or change a bind's reply or a notice of disconnection.
- **Not checked:** Response times aren't compared, though a search never reads a value that's hidden from its caller.

### My choices are obeyed
- **Proved:** If a file loads, each attribute has the level that its member chose, or else the file's default. No choice is dropped, no attribute in an entry's name is hidden, and an entry only has objectClass and the attributes that the file declares. Just its own member can read a private attribute, just those who have signed in can read one for members, and anyone can read a public one.
- **Only tested:** A good file loads, and a doubtful one is refused.

### Nobody can even tell whether I filled it in
- **Proved:** Any test on a hidden attribute is undefined, whether or not a value is stored, and so is its negation. And, or and not follow the RFC's three-valued rules.

### Whether I'm admitted, or have to wait for room, doesn't depend on a hidden value
- **Proved:** Stored values are only looked up to answer a request, so the limit on connections isn't worked out from them. The rule itself isn't proved.
- **Only tested:** A full server admits the same callers whether a member's private attribute has one byte or 30 MB, even while she's being sent it and reads nothing.
- **Not checked:** No test covers waiting for room, and that part has a known gap, which is the open question in NOTES.md.

### A search finds the people that I asked for
- **Proved:** A search finds exactly the entries in scope whose filter is true, up to its size limit, and reports the limit exactly when there are more. Each comes with the file's values for the attributes that were asked for and may be seen, and no others. A compare agrees with an equality filter on that entry.
- **Only tested:** The root entry has the right values, and a missing name is answered with the nearest one above it.

### Sorting changes only the order
- **Proved:** With no size limit, a sorted search finds the same entries as it would unsorted. They're in order of the least value that the caller may see, with ties and missing values placed as above. With a size limit, it finds the start of that list, and reports the limit exactly when there are more.
- **Only tested:** Values compare by code point, the sort result is right, and a sort that can't be done is handled as above.

### Anyone can find me by the value in my name
- **Proved:** If a file loads, any caller finds each entry by an equality search for any value in the first component of its name. The proof is for a search of the whole tree, with no size limit.
- **Only tested:** A file whose entries have those values loads.

### Only my password makes someone me
- **Proved:** A connection begins as anonymous, and only a bind makes it a member. It becomes the member that it named exactly when the check of its password against that member's hash passes. Any other bind leaves it anonymous. A bind is told of success only if that check passed or the bind was anonymous. The compiler lets only the sign-in module read a hash or make a caller a member.
- **Only tested:** A bind of a kind that's left out, such as LDAPv2's, signs the caller out and gets an error. Guessing is slowed down, and a malformed hash stops a file from loading.

### A reload never makes me someone else
- **Proved:** After a reload, a connection is still the same member if the new file has that name with the same hash, and otherwise it's anonymous. Once it's anonymous, no later file signs it in.
- **Only tested:** The same holds across a series of reloads, and for a bind that's under way. A replaced password stops working, and counts of wrong passwords stay with their names.

### What I've withdrawn isn't shown after an ok
- **Proved:** A reload puts the new file in use before it logs ok. Each request is answered from just one file, which is chosen after the request arrives.
- **Only tested:** The file that's chosen is the latest, each SIGHUP leads to a reload, and a slow reader is cut off after 10 s.

### Clients can't hold up a reload, get it refused or make memory grow
- **Proved:** The compiler bans the library's kind of long work that can't be stopped, and keeps the helper threads behind one module. The rule itself isn't proved.
- **Only tested:** Reloads succeed promptly beside crowds that search, read slowly or read nothing, and memory stays level over 20 reloads.

### A refused file changes nothing, and its reason gives nothing away
- **Proved:** Only a reload replaces what's served, and not if its file fails to load. A reload that finishes has logged exactly one line.
- **Only tested:** The reason is the same at the start, in a reload and in a check. It has no hash, no stored value, and no undeclared name from an entry's attributes or choices.

### No caller can change the directory
- **Proved:** The compiler ensures that a connection can only read the directory, and package.stet lets the program neither write a file nor connect anywhere.
- **Only tested:** A write gets the right result code.

### A malformed message disturbs nobody else
- **Proved:** Decoding a message never panics, unless it runs out of stack.
- **Only tested:** The limit on a filter's depth keeps it within the stack. Only the sender's connection ends, and others are answered meanwhile.

### Wrong passwords can't flood the log
- **Proved:** The log's filter holds a line back exactly when it let that same line through less than a minute before.
- **Only tested:** The server's lines all go through the filter, and those that it lets through are written.

## The code
| In src/ | What it does |
|-|-|
| main | reads the command line, and starts the server |
| session, sign_in | read and answer a connection's messages, and check its binds |
| admission | decides how many connections fit |
| scheduling | decides where a request's work runs, and what it waits for |
| privacy | keeps the values, and decides who sees them |
| filter, search, sorting, compare | answer queries |
| name, matching | compare names and text |
| directory, schema, password_hash | hold the entries, their attributes and their hashes |
| directory_file, directory_file_problems | load the file, and word the reasons for refusing one |
| request, request_controls, request_filter | decode what clients send |
| response, response_entry | encode and send what the server replies |
| ber, pieces | read and write BER, and cut a reply's bytes into pieces |
| reload, edition, live, delivery | take up a changed file, keep track of who's being answered from which, and tell when their replies have arrived |
| helper_threads, memory_shares | keep clients from taking the threads and the memory that a reload needs |
| quiet_log | keeps repeated lines out of the log |
| directory_file_meaning, promised_replies | say what a file means, and which bytes have to answer a request, for the proofs |
| directory_file_secrecy, search_secrecy | have the lemmas from which promised_replies proves that replies ignore hidden values |

## The tests
A module's own tests are beside it, in a .tests file of the same name.

The tests in src/scenes/ run the whole server on a simulated network and clock, and have a file for each subject. They share the steps in main.tests, the LDAP client in client.tests, and the directory files in samples.tests. Those in against_model.tests generate trees and requests, and compare the answers with those of the plain model in model.tests. One of them then requires the same bytes once the hidden values are changed, and the other compares the answers across a reload.

The scripts in test/ run the built server. One tries OpenLDAP's client library with real hashes, and one fills the server to see who is admitted. The others serve 100,000 members, and send the largest requests, sort for many clients at once, and reload beside crowds. At that size a simple search takes about 3 ms, a sort of everyone about 40 ms, and a reload about half a second. The scripts share an LDAP client in client.py, large files in directories.py, crowds in crowds.py, and the running server in harness.py.

The scripts in slow/ take several minutes each, so they're run by hand, in an empty folder, with the built program's path in `PROGRAM` and a free port in `PORT`. One finds files that only just reload on a quiet server, and reloads them beside each kind of crowd. The other sorts up to 2.4 million members, where 1.8 million take about 1.5 s.
