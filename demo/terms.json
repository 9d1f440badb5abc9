{
  "period": {"first_day": "2026-01-01", "last_day": "2026-03-31"},
  "repeat_window_minutes": 30,
  "fallback": "spread_evenly",
  "works": [
    {"id": "admiralty", "royalty_percent": 15, "minimum": 400.00, "authors": [{"name": "Okafor"}]},
    {"id": "mergers", "royalty_percent": 20, "authors": [{"name": "Brandt"}]},
    {"id": "probate", "royalty_percent": 20, "minimum": 900.00,
     "authors": [{"name": "Chen", "parts": 2}, {"name": "Okafor"}]},
    {"id": "tenancy", "royalty_percent": 12.5, "authors": [{"name": "Diaz"}]}
  ],
  "collections": [
    {"id": "complete", "works": ["admiralty", "mergers", "probate", "tenancy"]},
    {"id": "private-client", "works": ["probate", "tenancy"]}
  ],
  "subscriptions": [
    {"firm": "Goliath", "collection": "complete", "fee": 9000.00},
    {"firm": "Hart", "collection": "private-client", "fee": 6000.00},
    {"firm": "Idle", "collection": "complete", "fee": 3000.00}
  ]
}
