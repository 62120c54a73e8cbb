1|20260105|25.00
2|20260106|25.00
