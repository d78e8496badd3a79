{
  "grace_days": 14,
  "plans": {
    "digital": ["access"],
    "sunday": ["access", "delivery"],
    "daily": ["access", "delivery"]
  },
  "exports": {
    "billing": "cat billing.csv",
    "access": "cat access.csv",
    "delivery": "cat delivery.csv"
  }
}
