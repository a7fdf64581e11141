{
  "month": "2027-03",
  "hour_value": 20,
  "parent": {"name": "Mom", "money": 500},
  "siblings": [
    {"name": "Ann", "money": 200, "hours": 20, "travel_hours": 0.5, "carried": 200},
    {"name": "Ben", "money": 1000, "hours": 10, "travel_hours": 2, "carried": -200}
  ],
  "essential": [
    {"type": "bill", "name": "Rent", "amount": 900},
    {"type": "bill", "name": "Pills", "amount": 100},
    {"type": "task", "name": "Shopping", "hours": 1.5, "times": 4, "hire_price": 60}
  ],
  "optional": [
    {"type": "bill", "name": "Cable", "amount": 50}
  ]
}
