{
  "kinds": [
    {
      "name": "Regulars", "families": 64,
      "free_evenings": ["tue", "wed", "thu", "fri", "sat"],
      "wish_percent": 12, "sit_percent": 30,
      "reserve": 6, "plenty": 20, "stays_years": 5
    },
    {
      "name": "Weekenders", "families": 40,
      "free_evenings": ["fri", "sat", "sun"],
      "wish_percent": 25, "sit_percent": 50,
      "reserve": 4, "plenty": 14, "stays_years": 4
    },
    {
      "name": "Homebodies", "families": 32,
      "free_evenings": ["mon", "tue", "wed", "thu", "fri", "sat", "sun"],
      "wish_percent": 3, "sit_percent": 30,
      "reserve": 10, "plenty": 30, "stays_years": 8
    },
    {
      "name": "Shift workers", "families": 16,
      "free_evenings": ["sun", "mon", "tue"],
      "wish_percent": 20, "sit_percent": 45,
      "reserve": 4, "plenty": 12, "stays_years": 3
    },
    {
      "name": "Single parents", "families": 16,
      "free_evenings": ["thu", "fri", "sat"],
      "wish_percent": 20, "sit_percent": 30,
      "reserve": 5, "plenty": 16, "stays_years": 4
    }
  ]
}
