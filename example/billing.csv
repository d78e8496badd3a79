1001,daily,2026-07-01,2027-06-30,,,active
1002,digital,2027-01-01,2027-01-31,,,active
1003,digital,2026-01-01,2026-12-31,,,active
1004,digital,2026-01-01,2026-11-30,,,active
1005,sunday,2026-07-01,2027-06-30,2027-01-04,2027-01-17,active
1006,daily,2026-07-01,2027-06-30,,,active
1006,sunday,2026-07-01,2027-06-30,,,active
END,7
