2027-01-01 allowance acme base 100
2027-01-03 trial acme welcome 50 until 2027-01-20 for search
2027-01-05 use acme u1 30 of search
