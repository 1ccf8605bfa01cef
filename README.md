# Alumni directory

A read-only LDAP server (RFC 4511) for an alumni directory. Members choose who sees each of their attributes, and no search reveals what they've hidden, even indirectly.

    stet build
    tmp/main serve --directory example/alumni.json --listen 127.0.0.1:3890

Any LDAP client will do, such as curl. Ada and Cleo both live in London, but Cleo keeps that private, so only the second search finds her:

    people=ou=people,dc=alumni,dc=example
    curl "ldap://127.0.0.1:3890/$people?cn,city?one?(city=london)"
    curl "ldap://127.0.0.1:3890/$people?cn,city?one?(city=london)" -u "uid=cleo,$people:cleo-example-password"

**There's no encryption,** so passwords and results cross the network as plain text. Listen on loopback or a network that you trust, or put a TLS proxy in front. Clients that share an address, as all do behind a proxy, can delay each other's sign-ins and large searches. A guesser there can keep a member out for as long as they keep guessing. The proxy has to limit each client.

A search has no time limit, so heavy searches can keep every core busy.

The log goes to standard error. While the server runs, any one line is written at once and then at most once a minute, and never holds back a different line. Only the runtime's own reports, such as that of a panic, bypass this.

## The directory file
The file is JSON, and is read at the start and on each SIGHUP. Reading it has no time limit, so it should be an ordinary file, and not a pipe. example/alumni.json is a whole one.

    {
      "attributes": {"dc": "public", "uid": "public", "cn": "public", "city": "members"},
      "entries": [
        {"name": "dc=example", "attributes": {"dc": ["example"]}},
        {
          "name": "uid=ada,dc=example",
          "attributes": {"uid": ["ada"], "cn": ["Ada Okafor"], "city": ["London"]},
          "privacy": {"city": "private"}
        }
      ]
    }

The first `attributes` declares every attribute, with its level for those who haven't chosen one. An entry's `privacy` has its member's choices.

| Level | Who sees it |
|-|-|
| `public` | anyone |
| `members` | anyone who has signed in |
| `private` | only the entry's own member |

- The first entry is the top of the tree, and each other one comes after its parent.
- **Every entry's name is public,** so the attributes in it have to be public too.
- An entry needs each value in the first component of its name, as an equality filter compares them. So `uid=ada,dc=example` needs "ada" among its `uid` values, and needs no `dc`.
- An entry that has a `password_hash` can sign in, by its name. To make one: `echo 'a long password' | tmp/main hash-password`
- A reason gives an undeclared attribute by its entry and its position in the list, counting from 1, since it may be a private value that was typed in the wrong place.
- The server won't start if the file has an undeclared attribute, an unknown field, a repeated choice, an entry that lacks a value in its name, or a `password_hash` that isn't in the form that `hash-password` prints.

## Changing the file
Check the new file, rename it into place, signal the server, and look for the line. Here the server's standard error goes to alumni.log:

    tmp/main check --directory alumni.new.json &&
      mv alumni.new.json alumni.json &&
      kill -HUP "$server_pid"
    tail -f alumni.log | grep '^reload'

`check` prints `ok, entries: 5` and exits with 0, or gives the server's reason for refusing the file and exits with 1. Each reload ends with one line, which is never held back:

    reload 1: ok, entries: 5
    reload 2: refused: the entry "uid=ada,dc=example" needs public, members or private as its level for city

- **Nothing is withdrawn until the line says ok.** Every request that's sent after that is answered from the new file. After a refusal, the server carries on with its last good one.
- Connections stay open, and are answered meanwhile, though large requests wait while the file loads. One that's still getting an answer from the old file 10 s after the line is closed, and the next reload waits for that.
- A member stays signed in if the new file has their name with the same `password_hash`. Otherwise their connection is anonymous until it binds again.

**For 100,000 members, give the server at least 1.5 GB.** With members like the example's, it takes about 300 MB at the start and 600 MB in a reload, which holds two directories. Its limit is `STET_MEMORY`, or else the container's or the machine's memory, and it's shared out so that clients can't get a file refused:

- **Clients have a tenth of the limit.** That's about 135 connections for each GB, or 200 in 1.5 GB, for a directory of up to 131,000 entries. A larger one gets fewer, about half as many each time it doubles. The rest are turned away as busy, though a few more can come from addresses that have no connection yet.
- **The directory in use, the file and its loading have 65% between them.** A file that needs more is refused even if no client is connected, which `check` can't foresee. Give the server more memory.

## What it supports
It has anonymous and simple binds, compare, the root entry, and search with all three scopes, size limits, sorting and a choice of attributes. Filters can use equality, substrings, presence, and, or and not. Values are text, and match without regard to case or extra spaces.

Any test on an attribute that's hidden from the caller is undefined, so neither `(employer=*)` nor `(!(employer=*))` finds a member who hides it.

Writes are refused. These are left out:
- TLS and StartTLS, SASL, LDAPv2, and all extended operations, and every control but sorting, such as paging
- referrals, aliases, and a search's time limit
- `>=`, `<=` and extensible filters, which are undefined
- schema discovery, binary values, and an attribute's other names, options and OID

## Sorting
A search can carry the sort control of RFC 2891, 1.2.840.113556.1.4.473, which the root entry lists in `supportedControl`. It takes one key, forward or reversed, which may be any declared attribute or objectClass.

- Values are compared as equality sees them, without regard to case or extra spaces, and then by Unicode code point. **So "10" comes before "9", and "Émile" after "Zoe".**
- An entry is placed by its least value, and ties keep the file's order, in either direction.
- Entries with no value come last, or first when the order is reversed. A value that's hidden from the caller counts as none.
- The size limit applies after sorting. Any number of entries can be sorted, which takes up to 60 bytes of memory for each while it lasts.

The last reply carries the response control, 1.2.840.113556.1.4.474, unless the search fails for another reason, such as a missing base.

| Sort result | When |
|-|-|
| success | It sorted, even if nobody matched |
| unwillingToPerform | No key or several, an ordering rule, an unreadable value, or two sort controls |
| noSuchAttribute | Otherwise, an undeclared attribute |

If it can't sort, a critical control gets unavailableCriticalExtension and no entries, and any other gets the unsorted answer.

## How far it's checked
The table says which part of each rule is proved. These gaps apply to all of it:

- **Reading and writing LDAP is only tested.** The proofs begin with a decoded request, and don't show that it's what the client meant, or that a reply is encoded as the RFC says. Splitting a name into its parts, and ignoring case and extra spaces, are only tested too.
- **Nothing is proved about time or memory,** so no proof says that an answer or a reload will come. A search with over 20 parts may be turned away as busy, and a connection may end early, as when the server is full or after a reload.
- **Which searches are refused for their sort control is only tested.** The rules about what a search finds are for those that aren't refused.
- Stet's own libraries are taken as given, such as its JSON reader and its password check.

| Rule | Proved | Only tested |
|-|-|-|
| Nobody learns what I've hidden | If two files load, and differ only in values hidden from a caller, that caller is sent the same bytes in reply to any request but a bind. That includes the order of sorted results, counts, size limit errors, refusals and missing names. Stored values are only looked up to answer a request, and never for a bind | That changing hidden values doesn't stop a file from loading, or change a bind's reply or a notice of disconnection |
| My choices are obeyed | If a file loads, each attribute has the level that its member chose, or else the file's default. No choice is dropped, no attribute in the entry's name is hidden, and the entry only has attributes that the file declares, or objectClass. A private attribute can be read by just its own member, one for members by just those who have signed in, and a public one by anyone | That a good file loads, and that a doubtful one is refused |
| Nobody can tell whether I filled it in | Any test on a hidden attribute is undefined, whether or not a value is stored, and so is its negation. And, or and not follow the RFC's three-valued rules | |
| A search finds what I asked for | A search finds exactly the entries in scope whose filter is true, up to its size limit, and reports the limit exactly when there are more. Each comes with the file's values for the attributes that were asked for and may be seen, and no others. A compare agrees with an equality filter on that entry | The root entry's values, and which name is given as nearest to a missing one |
| Sorting changes only the order | With no size limit, a sorted search finds the same entries as it would unsorted. They're in order of the least value that the caller may see, with ties and missing values placed as above. With a size limit, it finds the start of that list, and reports the limit exactly when there are more | That values compare by code point, the sort result, and what happens when it can't sort |
| Anyone can find me by the value in my name | If a file loads, any caller finds each entry by an equality search for any value in the first component of its name. That's for a search of the whole tree, with no size limit | That a file whose entries have those values loads |
| Only my password makes someone me | A connection begins as anonymous, and only a bind makes it a member. It becomes the member that it named exactly when the check of its password against that member's hash passes. Any other bind leaves it anonymous. A bind is told of success only if that check passed or the bind was anonymous | That a bind of a kind that's left out, such as LDAPv2's, signs the caller out and gets an error, and the limits on guessing |
| What I've withdrawn isn't shown after an ok | A reload puts the new file in use before it logs ok. Each request is answered from just one file, which is chosen after the request arrives | That the one chosen is the latest, that each SIGHUP leads to a reload, that a slow reader is cut off after 10 s, that memory doesn't grow, and that clients can't hold a reload up or get it refused |
| A reload never makes me someone else | After a reload, a connection is still the same member if the new file has that name with the same hash, and otherwise it's anonymous. Once it's anonymous, no later file signs it in | That this holds across a series of reloads and for a bind that's under way, that a replaced password stops working, and that counts of wrong passwords stay with their names |
| A refused file changes nothing | Only a reload replaces what's served, and not if its file fails to load. A reload that finishes has logged exactly one line | That the reason is the same at the start, in a reload and in a check, and has no hash, stored value or undeclared name from an entry's attributes or choices |
| No caller can change the directory | The compiler ensures it: a connection can only read the directory, and package.stet lets the program neither write a file nor connect anywhere | The result code that a write gets |
| A malformed message disturbs nobody else | Decoding a message never panics, unless it runs out of stack | That the limit on a filter's depth keeps it within the stack, that only the sender's connection ends, and that others are answered meanwhile |
| Wrong passwords can't flood the log | The log's filter holds a line back exactly when it let that same line through less than a minute before | That the server's lines all go through the filter, and that those it lets through are written |

package.stet also lets only the sign-in module read a hash or make a caller a member. It bans the library's kind of long work that can't be stopped, and keeps the helper threads behind one module. The form of each `password_hash` is checked as the file is read.

One test runs the whole server on generated trees, with sorted and unsorted searches, compares and changes of caller on one connection. It compares the answers with a plain model's, and then requires the same bytes once the hidden values are changed. Another compares them across a reload. The scripts in test/ try OpenLDAP's client library with real hashes, and the largest requests on 100,000 members, from clients that send them in bursts, read nothing or leave. They also reload that many members while crowds search, read slowly or read nothing, and sort them for many clients at once. At that size a simple search takes about 3 ms, a sort of everyone about 40 ms, and a reload about half a second.

The scripts in slow/ take several minutes each, so they're run by hand, in an empty folder, with the built program's path in `PROGRAM` and a free port in `PORT`. One finds files that only just reload on a quiet server, and reloads them beside each kind of crowd. The other sorts up to 2.4 million members, where 1.8 million take about 1.5 s.

Response times aren't checked, though a search never reads a value that's hidden from its caller.

## The code
| In src/ | What it does |
|-|-|
| privacy | keeps the values, and decides who sees them |
| filter, search, sorting, compare | answer queries |
| directory, schema, directory_file, password_hash | hold the entries, and load them. directory_file_meaning says what a file means |
| name, matching | compare names and text |
| ber, request, request_controls, request_filter, response | read and write messages |
| output | sends a reply in pieces, and encodes an entry as it goes |
| replies | says which bytes answer a request, and proves that they ignore hidden values, from the lemmas in directory_file_secrecy and search_secrecy |
| main, session, sign_in | start the server, and serve a connection |
| reload, edition, live, delivery | take up a changed file, keep track of who's being answered from which, and tell when their replies have arrived |
| helper_threads, memory_shares | keep clients from taking the threads and the memory that a reload needs |
| quiet_log | keeps repeated lines out of the log |
