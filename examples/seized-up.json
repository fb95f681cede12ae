{
  "kinds": [
    {
      "name": "Regulars", "families": 16,
      "free_evenings": ["tue", "wed", "thu", "fri", "sat"],
      "wish_percent": 12, "sit_percent": 30,
      "reserve": 6, "plenty": 20, "stays_years": 5,
      "balances": [3, 5, 1, 5, 3, 3, 7, 3, 3, 4, 5, 3, 4, 1, 2, 2]
    },
    {
      "name": "Weekenders", "families": 10,
      "free_evenings": ["fri", "sat", "sun"],
      "wish_percent": 25, "sit_percent": 50,
      "reserve": 4, "plenty": 14, "stays_years": 4,
      "balances": [0, 0, 0, 2, 2, 2, 2, 0, 2, 3]
    },
    {
      "name": "Homebodies", "families": 8,
      "free_evenings": ["mon", "tue", "wed", "thu", "fri", "sat", "sun"],
      "wish_percent": 3, "sit_percent": 30,
      "reserve": 10, "plenty": 30, "stays_years": 8,
      "balances": [6, 3, 4, 0, 4, 0, 2, 7]
    },
    {
      "name": "Shift workers", "families": 4,
      "free_evenings": ["sun", "mon", "tue"],
      "wish_percent": 20, "sit_percent": 45,
      "reserve": 4, "plenty": 12, "stays_years": 3,
      "balances": [0, 3, 2, 1]
    },
    {
      "name": "Single parents", "families": 4,
      "free_evenings": ["thu", "fri", "sat"],
      "wish_percent": 20, "sit_percent": 30,
      "reserve": 5, "plenty": 16, "stays_years": 4,
      "balances": [3, 3, 4, 2]
    }
  ]
}
