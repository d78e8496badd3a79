1001,sunday,2026-07-01,2027-06-30,,
END,1
