{
  "saved_at": "2027-01-07T22:27:31.164362Z",
  "record": {
    "name": {
      "full": "Christopher ‎ Wood III",
      "parts": [
        {
          "text": "Christopher",
          "role": "given",
          "is_essential": false,
          "own_spelling": "",
          "choices": {},
          "cuts": []
        },
        {
          "text": "‎",
          "role": "unstated",
          "is_essential": true,
          "own_spelling": "",
          "choices": {
            "Older system": "left_out"
          },
          "cuts": []
        },
        {
          "text": "Wood",
          "role": "family",
          "is_essential": true,
          "own_spelling": "",
          "choices": {},
          "cuts": []
        },
        {
          "text": "III",
          "role": "other",
          "is_essential": false,
          "own_spelling": "",
          "choices": {},
          "cuts": []
        }
      ],
      "greeting": "",
      "language": "General"
    },
    "documents": [],
    "versions": [
      {
        "format": {
          "title": "Older system",
          "max_length": 18,
          "characters": "ABCDEFGHIJKLMNOPQRSTUVWXYZ ",
          "is_in_capitals": true,
          "is_family_first": true
        },
        "text": "WOOD CHRISTOPHER I",
        "differences": [
          "“‎” is left out, as the customer chose.",
          "“III” is shortened to “I”, to fit.",
          "The family name is put first.",
          "It's written in capitals."
        ]
      }
    ],
    "accepted_differences": [
      "Older system: “‎” is left out, as the customer chose.",
      "Older system: “III” is shortened to “I”, to fit.",
      "Older system: The family name is put first.",
      "Older system: It's written in capitals."
    ]
  }
}
