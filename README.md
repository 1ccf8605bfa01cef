# Alumni directory

A read-only LDAP server (RFC 4511) for an alumni directory. Members choose who sees each of their attributes, and no search reveals what they've hidden, even indirectly.

    stet build
    tmp/main serve --directory example/alumni.json --listen 127.0.0.1:3890

Any LDAP client will do, such as curl. Ada and Cleo both live in London, but Cleo keeps that private, so only the second search finds her:

    people=ou=people,dc=alumni,dc=example
    curl "ldap://127.0.0.1:3890/$people?cn,city?one?(city=london)"
    curl "ldap://127.0.0.1:3890/$people?cn,city?one?(city=london)" -u "uid=cleo,$people:cleo-example-password"

**There's no encryption,** so passwords and results cross the network as plain text. Listen on loopback or a network that you trust, or put a TLS proxy in front.

## The directory file
The file is JSON, and is read once, at the start. example/alumni.json is a whole one.

    {
      "attributes": {"dc": "public", "uid": "public", "cn": "public", "city": "members"},
      "entries": [
        {"name": "dc=example", "attributes": {"dc": ["example"]}},
        {
          "name": "uid=ada,dc=example",
          "attributes": {"uid": ["ada"], "cn": ["Ada Okafor"], "city": ["London"]},
          "privacy": {"city": "private"}
        }
      ]
    }

The first `attributes` declares every attribute, with its level for those who haven't chosen one. An entry's `privacy` has its member's choices.

| Level | Who sees it |
|-|-|
| `public` | anyone |
| `members` | anyone who has signed in |
| `private` | only the entry's own member |

- The first entry is the top of the tree, and each other one comes after its parent.
- **Every entry's name is public,** so the attributes in it have to be public too.
- An entry that has a `password_hash` can sign in, by its name. To make one: `echo 'a long password' | tmp/main hash-password`
- The server won't start if the file has an undeclared attribute, an unknown field, a repeated choice, or a `password_hash` that isn't in the form that `hash-password` prints.

## What it supports
It has anonymous and simple binds, compare, the root entry, and search with all three scopes, size limits and a choice of attributes. Filters can use equality, substrings, presence, and, or and not. Values are text, and match without regard to case or extra spaces.

Any test on an attribute that's hidden from the caller is undefined, so neither `(employer=*)` nor `(!(employer=*))` finds a member who hides it.

Writes are refused. These are left out:
- TLS and StartTLS, SASL, LDAPv2, and all extended operations and controls, such as paging
- referrals, aliases, and a search's time limit
- `>=`, `<=` and extensible filters, which are undefined
- schema discovery, binary values, and an attribute's other names, options and OID

## How far it's checked
Proved:
- Two files that load, and differ only in values hidden from a caller, give that caller the same bytes in reply to any request but a bind, which reads no values. A large search may instead be turned away as busy.
- A file that loads gives each entry its own name, values and password hash, and each attribute the level that its member chose, or else the file's default. No choice is dropped, and no attribute in a name is hidden.
- Any test on a hidden attribute is undefined, whether or not a value is stored, and so is its negation. And, or and not follow the RFC's three-valued rules.
- The one function that reads stored values gives a private attribute only to its own member, gives anonymous callers only public ones, and gives members all of their own.
- A search finds exactly the entries in scope whose filter is true, and reports the size limit exactly when there are more. The scopes are stated apart from the code, as the base, its children and its subtree. A test is true exactly when some value is there, is equal, or has the pieces in order. Splitting a name into its parts, and folding case and spaces, are only tested.
- An entry comes back with exactly the attributes that were asked for, are filled in and may be seen, and a compare gives its filter's answer.
- A bind makes the caller a member only if the password check passed, and only the member that it named. The check is given the password that was sent and that member's own hash, and a password that passes it is never refused. The check itself is the server library's.
- A connection begins as anonymous, only a bind changes its caller, and a bind that fails leaves it anonymous and never reports success.
- Decoding a message never panics, apart from running out of stack, which the limit on a filter's depth is there to prevent.

Enforced by package.stet: the program can't write a file or connect anywhere, and only the sign-in module can read a hash or make a caller a member.

Only tested: that a good file loads, BER and the responses' encoding, and that a malformed message ends only its own connection. One test runs the whole server on generated directories, compares its answers with a plain model's, and then requires the same bytes once the hidden values are changed. The scripts in test/ try OpenLDAP's client library, and the largest requests on 100,000 members. At that size the server takes about 230 MB, and a simple search about 3 ms.

Response times aren't checked, though a search never reads a value that's hidden from its caller.

## The code
| In src/ | What it does |
|-|-|
| privacy | keeps the values, and decides who sees them |
| filter, search, compare | answer queries |
| directory, schema, directory_file, password_hash | hold the entries, and load them |
| name, matching | compare names and text |
| ber, request, request_filter, response | read and write messages |
| replies | says which bytes answer a request, and proves that they ignore hidden values |
| main, session, sign_in | start the server, and serve a connection |
