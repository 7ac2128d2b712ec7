[
  { "title": "Letter", "max_length": 60 },
  {
    "title": "Statement",
    "max_length": 35,
    "characters": "ABCDEFGHIJKLMNOPQRSTUVWXYZabcdefghijklmnopqrstuvwxyzÀÂÆÇÉÈÊËÎÏÔŒÙÛÜŸàâæçéèêëîïôœùûüÿ '-.,"
  },
  {
    "title": "Card",
    "max_length": 21,
    "characters": "ABCDEFGHIJKLMNOPQRSTUVWXYZ '-.",
    "is_in_capitals": true
  },
  {
    "title": "Older system",
    "max_length": 18,
    "characters": "ABCDEFGHIJKLMNOPQRSTUVWXYZ ",
    "is_in_capitals": true,
    "is_family_first": true
  }
]
