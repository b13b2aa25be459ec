{
  "name": "Dubai standard",
  "currency": "AED",
  "smallest_coin": 0.25,
  "example_pesos": [1000, 5000, 10000, 20000, 50000],
  "methods": [
    {
      "name": "Cash pickup",
      "payout_step": 1,
      "max_payment": 3000,
      "bands": [
        {"from": 50, "fee": 15, "rate": 15.2},
        {"from": 1000, "fee": 20, "rate": 15.3}
      ],
      "promotions": [{"name": "Pasalubong", "from": 500, "bonus": 100}]
    },
    {
      "name": "Bank deposit",
      "max_payment": 35000,
      "bands": [
        {"from": 50, "fee": 5, "fee_percent": 1, "rate": 15.25},
        {"from": 2000, "fee": 25, "rate": 15.35}
      ],
      "promotions": [
        {
          "name": "Pasko",
          "starts": "2027-12-16T00:00:00+04:00",
          "ends": "2027-12-26T00:00:00+04:00",
          "fee_off": 25,
          "extra_rate": 0.05
        }
      ]
    }
  ]
}
