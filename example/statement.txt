Måken, 2027-01-04 to 2027-01-06 UTC
Top speed 9 knots. Insured for Coast.
Silences of up to 12:00 between reports from one harbor count as time there.

Time          Hours
In harbor     53:38
At sea        11:42
Unknown        6:40
Whole period  72:00

Waters            Cover    Certain  Possible
Coast             insured     5:36     13:19
Bank              outer       5:03     11:18
Open sea          outer       0:00      0:00
All outer waters              5:03     11:18

Charges           Hours           Rate       NOK
At sea            11:42  480.00 / 24 h    234.00
Bank               5:03      25.00 / h    126.25
All outer waters   5:03     150.00 / h    757.50
Total                                   1,117.75


Havørn, 2027-01-04 to 2027-01-06 UTC
Top speed 11.5 knots. Insured for Coast, Bank.
Silences of up to 12:00 between reports from one harbor count as time there.

Time          Hours
In harbor      0:00
At sea        20:50
Unknown       51:10
Whole period  72:00

Waters            Cover    Certain  Possible
Coast             insured     0:00     60:16
Bank              insured     9:56     68:08
Open sea          outer       0:00     49:31
All outer waters              0:00     49:31

Charges           Hours           Rate     NOK
At sea            20:50  480.00 / 24 h  416.66
Bank               9:56      25.00 / h  248.33
All outer waters   0:00     150.00 / h    0.00
Total                                   664.99
