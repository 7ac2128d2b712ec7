{
  "saved_at": "2027-01-07T23:45:09.717988Z",
  "record": {
    "name": {
      "full": "Jean-Paul MacRae",
      "parts": [
        {
          "text": "Jean-",
          "role": "unstated",
          "is_essential": true,
          "own_spelling": "",
          "choices": {},
          "cuts": [
            {
              "number": 1,
              "hyphen": "-",
              "is_first_half": true,
              "at": 5
            }
          ],
          "seams": []
        },
        {
          "text": "Paul",
          "role": "unstated",
          "is_essential": true,
          "own_spelling": "",
          "choices": {},
          "cuts": [
            {
              "number": 1,
              "hyphen": "-",
              "is_first_half": false,
              "at": 0
            }
          ],
          "seams": []
        },
        {
          "text": "Mac",
          "role": "unstated",
          "is_essential": true,
          "own_spelling": "",
          "choices": {},
          "cuts": [],
          "seams": [
            {
              "number": 1,
              "at": 3
            }
          ]
        },
        {
          "text": "Rae",
          "role": "unstated",
          "is_essential": true,
          "own_spelling": "",
          "choices": {},
          "cuts": [],
          "seams": [
            {
              "number": 1,
              "at": 0
            }
          ]
        }
      ],
      "greeting": "",
      "language": "General"
    },
    "documents": [],
    "versions": [
      {
        "format": {
          "title": "Letter",
          "max_length": 60,
          "is_in_capitals": false,
          "is_family_first": false
        },
        "text": "Jean-Paul MacRae",
        "differences": []
      },
      {
        "format": {
          "title": "Statement",
          "max_length": 35,
          "characters": "ABCDEFGHIJKLMNOPQRSTUVWXYZabcdefghijklmnopqrstuvwxyzÀÂÆÇÉÈÊËÎÏÔŒÙÛÜŸàâæçéèêëîïôœùûüÿ '-.,",
          "is_in_capitals": false,
          "is_family_first": false
        },
        "text": "Jean-Paul MacRae",
        "differences": []
      },
      {
        "format": {
          "title": "Card",
          "max_length": 21,
          "characters": "ABCDEFGHIJKLMNOPQRSTUVWXYZ '-.",
          "is_in_capitals": true,
          "is_family_first": false
        },
        "text": "JEAN-PAUL MACRAE",
        "differences": [
          "It's written in capitals."
        ]
      },
      {
        "format": {
          "title": "Older system",
          "max_length": 18,
          "characters": "ABCDEFGHIJKLMNOPQRSTUVWXYZ ",
          "is_in_capitals": true,
          "is_family_first": true
        },
        "text": "JEAN PAUL MACRAE",
        "differences": [
          "“Jean-Paul” is spelled “JEAN PAUL”.",
          "It's written in capitals."
        ]
      }
    ],
    "accepted_differences": [
      "Card: It's written in capitals.",
      "Older system: “Jean-Paul” is spelled “JEAN PAUL”.",
      "Older system: It's written in capitals."
    ]
  }
}
