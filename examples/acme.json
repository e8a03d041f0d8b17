{
  "subject": "Acme",
  "thresholds": { "ownership": "more than 25%", "votes": "more than 25%", "board": "more than 50%" },
  "people": ["Ann", "Bob", "Cy"],
  "companies": ["Acme", "Holdco", "Nominee"],
  "holdings": [
    { "holder": "Holdco", "in": "Acme", "shares": "70%" },
    { "holder": "Bob", "in": "Acme", "shares": "20%" },
    { "holder": "Nominee", "in": "Acme", "shares": "10%" },
    { "holder": "Ann", "in": "Holdco", "shares": "80%" },
    { "holder": "Cy", "in": "Holdco", "shares": "20%" }
  ]
}
