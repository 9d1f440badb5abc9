firm,reader,work,at
Goliath,ann,mergers,2026-01-05T09:00:00Z
Goliath,ann,mergers,2026-01-05T09:04:00Z
Goliath,ann,mergers,2026-01-05T09:31:00Z
Goliath,ann,mergers,2026-01-05T14:00:00Z
Goliath,bob,mergers,2026-01-05T09:02:00Z
Goliath,bob,mergers,2026-01-12T10:00:00Z
Goliath,bob,mergers,2026-01-19T10:00:00Z
Goliath,bob,mergers,2026-02-02T10:00:00Z
Goliath,eve,mergers,2026-02-09T16:45:00Z
Goliath,eve,mergers,2026-03-02T08:15:00Z
Goliath,eve,tenancy,2026-03-02T08:20:00Z
Hart,joy,probate,2026-01-20T11:00:00Z
Hart,joy,probate,2026-02-17T15:30:00Z
Hart,joy,tenancy,2026-03-10T09:00:00Z
Hart,joy,mergers,2026-03-11T09:00:00Z
Idle,sam,admiralty,2025-12-30T12:00:00Z
