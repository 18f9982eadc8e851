# Three customers, over two months.
2027-01-01 allowance acme  base    100
2027-01-01 allowance birch base    100 rollover 50
2027-01-01 allowance cedar base    100
2027-01-03 trial     acme  welcome  50 until 2027-01-20 for search
2027-01-04 pack      cedar extra   500 until 2027-06-30
2027-01-05 use       acme  u1       30 of search
2027-01-09 use       birch u1       20 of api
2027-01-12 use       cedar u1      140 of api
2027-01-25 use       acme  u2       90 of api
2027-01-31 month-end
2027-02-02 correct   acme  u2       85
2027-02-03 correct   cedar u1      120
2027-02-10 use       birch u2       10 of api
2027-02-28 month-end
