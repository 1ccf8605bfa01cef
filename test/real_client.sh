#!/bin/sh
# Searches the built server with curl, which speaks LDAP through OpenLDAP's client library.
set -e
if ! curl --version | grep -q OpenLDAP; then
  echo "this needs a curl that's built with OpenLDAP" > "$SKIP_FILE"
  exit 0
fi

"$PROGRAM" serve --directory "$(dirname "$0")/../example/alumni.json" --listen "127.0.0.1:$PORT" > log &
server=$!
trap 'kill $server' EXIT
for _ in $(seq 100); do
  if grep -qs listening log; then break; fi
  sleep 0.1
done

people=ou=people,dc=alumni,dc=example

# Takes the lines to expect, the end of an LDAP URL, and any more of curl's options.
check() {
  expected=$1
  query=$2
  shift 2
  curl -sS --noproxy '*' "$@" "ldap://127.0.0.1:$PORT/$people?$query" > answer
  found=$(grep -v '^DN' answer | xargs)
  if [ "$found" != "$expected" ]; then
    echo "$query: expected '$expected', but found '$found'"
    exit 1
  fi
}

check "uid: ada" 'uid?one?(city=london)'
check "uid: ada uid: cleo" 'uid?one?(city=london)' -u "uid=cleo,$people:cleo-example-password"
check "" 'uid?one?(!(employer=*))'
check "uid: ben" 'uid?sub?(&(graduationYear=2009)(|(cn=b*m*ler)(mail=ada*)))'
check "mail: ada@engines.example" 'mail?one?(uid=ada)' -u "uid=ada,$people:ada-example-password"

# curl exits with 67 when a sign-in is refused. Cleo's password has just worked for Cleo.
for password in wrong cleo-example-password; do
  status=0
  curl -s --noproxy '*' -u "uid=ada,$people:$password" "ldap://127.0.0.1:$PORT/$people" || status=$?
  test "$status" = 67
done
