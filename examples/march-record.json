{
  "month": "2027-03",
  "paid": [
    {"need": "Rent", "by": "Mom", "amount": 900},
    {"need": "Pills", "by": "Ann", "amount": 70},
    {"need": "Pills", "by": "Ann", "amount": 60},
    {"need": "Shopping", "by": "Ben", "amount": 70}
  ],
  "done": [
    {"need": "Shopping", "by": "Ann", "times": 3}
  ],
  "sent": [
    {"from": "Ben", "to": "Mom", "amount": 300}
  ]
}
