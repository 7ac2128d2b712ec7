{
  "saved_at": "2027-01-07T23:45:09.109057Z",
  "record": {
    "name": {
      "full": "王秀英 Amy",
      "parts": [
        {
          "text": "王",
          "role": "unstated",
          "is_essential": true,
          "own_spelling": "Wang",
          "choices": {},
          "cuts": []
        },
        {
          "text": "秀英",
          "role": "unstated",
          "is_essential": true,
          "own_spelling": "Xiuying",
          "choices": {},
          "cuts": []
        },
        {
          "text": "Amy",
          "role": "unstated",
          "is_essential": true,
          "own_spelling": "",
          "choices": {},
          "cuts": []
        }
      ],
      "greeting": "",
      "language": "General"
    },
    "documents": [],
    "versions": [
      {
        "format": {
          "title": "Letter",
          "max_length": 60,
          "is_in_capitals": false,
          "is_family_first": false
        },
        "text": "王秀英 Amy",
        "differences": []
      },
      {
        "format": {
          "title": "Statement",
          "max_length": 35,
          "characters": "ABCDEFGHIJKLMNOPQRSTUVWXYZabcdefghijklmnopqrstuvwxyzÀÂÆÇÉÈÊËÎÏÔŒÙÛÜŸàâæçéèêëîïôœùûüÿ '-.,",
          "is_in_capitals": false,
          "is_family_first": false
        },
        "text": "Wang Xiuying Amy",
        "differences": [
          "“王” is spelled “Wang”, from the customer's own spelling.",
          "“秀英” is spelled “Xiuying”, from the customer's own spelling.",
          "A space is put between “王” and “秀英”."
        ]
      },
      {
        "format": {
          "title": "Card",
          "max_length": 21,
          "characters": "ABCDEFGHIJKLMNOPQRSTUVWXYZ '-.",
          "is_in_capitals": true,
          "is_family_first": false
        },
        "text": "WANG XIUYING AMY",
        "differences": [
          "“王” is spelled “WANG”, from the customer's own spelling.",
          "“秀英” is spelled “XIUYING”, from the customer's own spelling.",
          "A space is put between “王” and “秀英”.",
          "It's written in capitals."
        ]
      },
      {
        "format": {
          "title": "Older system",
          "max_length": 18,
          "characters": "ABCDEFGHIJKLMNOPQRSTUVWXYZ ",
          "is_in_capitals": true,
          "is_family_first": true
        },
        "text": "WANG XIUYING AMY",
        "differences": [
          "“王” is spelled “WANG”, from the customer's own spelling.",
          "“秀英” is spelled “XIUYING”, from the customer's own spelling.",
          "A space is put between “王” and “秀英”.",
          "It's written in capitals."
        ]
      }
    ],
    "accepted_differences": [
      "Statement: “王” is spelled “Wang”, from the customer's own spelling.",
      "Statement: “秀英” is spelled “Xiuying”, from the customer's own spelling.",
      "Statement: A space is put between “王” and “秀英”.",
      "Card: “王” is spelled “WANG”, from the customer's own spelling.",
      "Card: “秀英” is spelled “XIUYING”, from the customer's own spelling.",
      "Card: A space is put between “王” and “秀英”.",
      "Card: It's written in capitals.",
      "Older system: “王” is spelled “WANG”, from the customer's own spelling.",
      "Older system: “秀英” is spelled “XIUYING”, from the customer's own spelling.",
      "Older system: A space is put between “王” and “秀英”.",
      "Older system: It's written in capitals."
    ]
  }
}
