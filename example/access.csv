1001,daily,2026-07-01,2027-06-30
1003,digital,2026-01-01,2027-12-31
1004,digital,2026-01-01,2027-12-31
1005,sunday,2026-07-01,2027-06-30
END,4
