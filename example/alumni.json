{
  "attributes": {
    "objectClass": "public",
    "dc": "public",
    "ou": "public",
    "uid": "public",
    "cn": "public",
    "graduationYear": "public",
    "city": "members",
    "employer": "members",
    "mail": "private"
  },
  "entries": [
    {
      "name": "dc=alumni,dc=example",
      "attributes": {"objectClass": ["domain"], "dc": ["alumni"]}
    },
    {
      "name": "ou=people,dc=alumni,dc=example",
      "attributes": {"objectClass": ["organizationalUnit"], "ou": ["people"]}
    },
    {
      "name": "uid=ada,ou=people,dc=alumni,dc=example",
      "password_hash": "$argon2id$v=19$m=7168,t=5,p=1$dxrzKALQcI0D4NP8z0wVCQ$5wFbLhad+p12Z26jLz8ygsywfmZ2yNzR+2jMRjNcL8s",
      "attributes": {
        "objectClass": ["person"],
        "uid": ["ada"],
        "cn": ["Ada Okafor", "Ada Byron"],
        "graduationYear": ["2009"],
        "city": ["London"],
        "employer": ["Analytical Engines"],
        "mail": ["ada@engines.example"]
      },
      "privacy": {"city": "public", "employer": "private"}
    },
    {
      "name": "uid=ben,ou=people,dc=alumni,dc=example",
      "password_hash": "$argon2id$v=19$m=7168,t=5,p=1$WGs7R/8CpgJOHlv3Rj54FQ$DSf9rMQJQC+jqLv8leKt9IpnwVdY8FjYkJ9SgRvogvk",
      "attributes": {
        "objectClass": ["person"],
        "uid": ["ben"],
        "cn": ["Ben Müller"],
        "graduationYear": ["2009"],
        "city": ["Zürich"],
        "employer": ["Alpine Rail"],
        "mail": ["ben@rail.example"]
      },
      "privacy": {"mail": "members"}
    },
    {
      "name": "uid=cleo,ou=people,dc=alumni,dc=example",
      "password_hash": "$argon2id$v=19$m=7168,t=5,p=1$eYMFI7zdEQFuom8WGY7Ouw$zWO9LOPSkDgtAl7lcJEFbcxh1OrgQPxR53M+LQxlggA",
      "attributes": {
        "objectClass": ["person"],
        "uid": ["cleo"],
        "cn": ["Cleo Tanaka"],
        "graduationYear": ["2014"],
        "city": ["London"]
      },
      "privacy": {"city": "private", "employer": "private"}
    }
  ]
}
