Royalties, 2026-01-01 to 2026-03-31

Totals                                Paid  If pooled  Difference
Authors                           3,281.25   3,375.00      -93.75
Publisher                        14,718.75  14,625.00      +93.75
All fees                         18,000.00  18,000.00        0.00
Guarantees met by the publisher       0.00       0.00        0.00

Work        Revenue    Earned  Minimum  Guarantees      Paid  If pooled  Difference
admiralty    750.00    112.50   400.00     +287.50    400.00     400.00        0.00
mergers    8,750.00  1,750.00     0.00     -221.76  1,528.24   1,794.59     -266.35
probate    4,750.00    950.00   900.00       -6.34    943.66     900.00      +43.66
tenancy    3,750.00    468.75     0.00      -59.40    409.35     280.41     +128.94

Author      Paid  If pooled  Difference
Brandt  1,528.24   1,794.59     -266.35
Chen      629.11     600.00      +29.11
Diaz      409.35     280.41     +128.94
Okafor    714.55     700.00      +14.55

Reading                   Count
Views in the period          15
Views outside the period      1
Uses counted                 12

Not subscribed, so not counted  Uses
Hart: mergers                      1
