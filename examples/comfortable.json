{
  "kinds": [
    {
      "name": "Regulars", "families": 16,
      "free_evenings": ["tue", "wed", "thu", "fri", "sat"],
      "wish_percent": 12, "sit_percent": 30,
      "reserve": 6, "plenty": 20, "stays_years": 5,
      "balances": [12, 14, 10, 14, 12, 12, 16, 12, 12, 13, 14, 12, 13, 10, 11, 11]
    },
    {
      "name": "Weekenders", "families": 10,
      "free_evenings": ["fri", "sat", "sun"],
      "wish_percent": 25, "sit_percent": 50,
      "reserve": 4, "plenty": 14, "stays_years": 4,
      "balances": [9, 9, 9, 11, 11, 11, 11, 9, 11, 12]
    },
    {
      "name": "Homebodies", "families": 8,
      "free_evenings": ["mon", "tue", "wed", "thu", "fri", "sat", "sun"],
      "wish_percent": 3, "sit_percent": 30,
      "reserve": 10, "plenty": 30, "stays_years": 8,
      "balances": [15, 12, 13, 9, 13, 9, 11, 16]
    },
    {
      "name": "Shift workers", "families": 4,
      "free_evenings": ["sun", "mon", "tue"],
      "wish_percent": 20, "sit_percent": 45,
      "reserve": 4, "plenty": 12, "stays_years": 3,
      "balances": [9, 12, 11, 10]
    },
    {
      "name": "Single parents", "families": 4,
      "free_evenings": ["thu", "fri", "sat"],
      "wish_percent": 20, "sit_percent": 30,
      "reserve": 5, "plenty": 16, "stays_years": 4,
      "balances": [12, 12, 13, 11]
    }
  ]
}
