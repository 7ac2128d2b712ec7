{
  "saved_at": "2027-01-07T19:08:13.192671Z",
  "record": {
    "name": {
      "full": "Ana García-López",
      "parts": [
        {
          "text": "Ana",
          "role": "given",
          "is_essential": true,
          "own_spelling": "",
          "choices": {}
        },
        {
          "text": "García",
          "role": "family",
          "is_essential": true,
          "own_spelling": "",
          "choices": {}
        },
        {
          "text": "-López",
          "role": "family",
          "is_essential": true,
          "own_spelling": "",
          "choices": {}
        }
      ],
      "greeting": "",
      "language": "General"
    },
    "documents": [],
    "versions": [
      {
        "format": {
          "title": "Card",
          "max_length": 21,
          "characters": "ABCDEFGHIJKLMNOPQRSTUVWXYZ '-.",
          "is_in_capitals": true,
          "is_family_first": false
        },
        "text": "ANA GARCIA -LOPEZ",
        "differences": [
          "“García” is spelled “GARCIA”.",
          "“-López” is spelled “-LOPEZ”.",
          "It's written in capitals."
        ]
      }
    ],
    "accepted_differences": [
      "Card: “García” is spelled “GARCIA”.",
      "Card: “-López” is spelled “-LOPEZ”.",
      "Card: It's written in capitals."
    ]
  }
}
