Måken, 2027-01-04 to 2027-01-06 UTC
Top speed 9 knots. Insured for Coast.
Silences of up to 12:00 between reports from one harbor count as time there.

Time          Hours
In harbor     53:35
At sea        11:36
Unknown        6:49
Whole period  72:00

Waters            Cover    Certain  Possible
Coast             insured     5:28     13:24
Bank              outer       5:01     11:22
Open sea          outer       0:00      0:00
All outer waters              5:01     11:22

Charges                  Hours           Rate       NOK
At sea                   11:36  480.00 / 24 h    232.00
Top-up to 8:00 a voyage   4:54  480.00 / 24 h     98.00
Bank                      5:01      25.00 / h    125.41
All outer waters          5:01     150.00 / h    752.50
Total                                          1,207.91
