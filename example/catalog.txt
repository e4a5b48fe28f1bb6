# Each product's versions, from the lowest.
release Draw 1 2010-03-01
release Draw 2 2012-06-01
release Draw 3 2015-09-15
release Draw 4 2019-04-02
release Draw 5 2024-10-01
release "Studio Suite" 2018 2018-01-15
release "Studio Suite" 2025 2025-02-03

# Upgrades and trade-ins.
path Draw 1 to Draw 2 until 2015-12-31
path Draw 3 to Draw 5 at 4:3
path Draw 4 to Draw 5
path Draw 3 to "Studio Suite" 2018 at 2:1 from 2018-01-15 until 2020-12-31
path Draw 4 to "Studio Suite" 2025 at 3:1

reinstate Draw within 730 days
