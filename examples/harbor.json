{
  "subject": "Harbor Foods",
  "thresholds": {
    "ownership": "more than 25%",
    "votes": "more than 25%",
    "board": "more than 50%"
  },
  "people": ["Ana Silva", "Ben Okafor", "Chen Wei", "Dina Haddad"],
  "companies": ["Harbor Foods", "North Holdings", "South Holdings", "Palm Nominees"],
  "holdings": [
    { "holder": "Ana Silva", "in": "Harbor Foods", "shares": "15%" },
    { "holder": "Chen Wei", "in": "Harbor Foods", "shares": "20%" },
    { "holder": "Dina Haddad", "in": "Harbor Foods", "shares": "10%" },
    { "holder": "North Holdings", "in": "Harbor Foods", "shares": "45%" },
    { "holder": "Palm Nominees", "in": "Harbor Foods", "shares": "10%" },

    { "holder": "Ana Silva", "in": "North Holdings", "shares": "50%", "votes": "40%" },
    { "holder": "South Holdings", "in": "North Holdings", "shares": "50%", "votes": "60%" },

    { "holder": "Ben Okafor", "in": "South Holdings", "shares": "60%", "board": "2/3" },
    { "holder": "North Holdings", "in": "South Holdings", "shares": "40%" }
  ]
}
