[
  { "name": "Archive", "paper": "cotton", "cover": "cloth", "copies": 2, "spine": "Roy", "one_sided": true },
  { "name": "Committee", "paper": "bond", "cover": "card", "copies": 4, "no_color": true }
]
