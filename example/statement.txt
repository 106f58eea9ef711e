Måken, 2027-01-04 to 2027-01-06 UTC
Top speed 9 knots. Insured for Coast.
Silences of up to 12:00 between reports from one harbor count as time there.

Time          Hours
In harbor     53:35
At sea        11:36
Unknown        6:49
Whole period  72:00

Waters            Cover    Certain  Possible
Coast             insured     5:28     13:24
Bank              outer       5:01     11:22
Open sea          outer       0:00      0:00
All outer waters              5:01     11:22

Charges           Hours           Rate       NOK
At sea            11:36  480.00 / 24 h    232.00
Bank               5:01      25.00 / h    125.41
All outer waters   5:01     150.00 / h    752.50
Total                                   1,109.91


Havørn, 2027-01-04 to 2027-01-06 UTC
Top speed 11.5 knots. Insured for Coast, Bank.
Silences of up to 12:00 between reports from one harbor count as time there.

Time          Hours
In harbor      0:00
At sea        20:45
Unknown       51:15
Whole period  72:00

Waters            Cover    Certain  Possible
Coast             insured     0:00     60:26
Bank              insured     9:46     68:12
Open sea          outer       0:00     49:40
All outer waters              0:00     49:40

Charges           Hours           Rate     NOK
At sea            20:45  480.00 / 24 h  415.00
Bank               9:46      25.00 / h  244.16
All outer waters   0:00     150.00 / h    0.00
Total                                   659.16
