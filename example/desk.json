{
  "grace_days": 14,
  "removal_limit": 25,
  "plans": {
    "digital": ["access"],
    "sunday": ["access", "delivery"],
    "daily": ["access", "delivery"]
  },
  "exports": {
    "billing": "cat billing.csv",
    "access": "cat access.csv",
    "delivery": "cat delivery.csv"
  },
  "updates": {
    "access": "cat > access.sent",
    "delivery": "cat > delivery.sent"
  }
}
