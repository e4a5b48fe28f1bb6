2010-04-01 PO-1 purchase 100 Draw 1 for Acme
2012-07-01 UP-1 upgrade 80 of PO-1 to 80 Draw 2
2013-01-10 PO-2 purchase 20 Draw 2 for Acme

# One contract covers both orders, but only 55 seats are renewed.
2014-01-01 MA-1 maintain 80 of UP-1 and 20 of PO-2 until 2018-12-31
2019-01-01 MA-2 maintain 55 of MA-1 until 2024-06-30

2019-06-01 TI-1 trade-in 10 of MA-1 part 1 and 20 of MA-1 part 2 to 15 "Studio Suite" 2018
2021-03-01 TR-1 transfer 20 of PO-1 to "Acme Labs"
2025-01-06 RE-1 reinstate 30 of MA-2 until 2027-12-31
