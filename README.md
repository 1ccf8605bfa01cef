# Alumni directory

A read-only LDAP server for an alumni directory. SPEC.md describes it, and NOTES.md has its rules.
