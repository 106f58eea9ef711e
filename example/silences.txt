Måken, 2027-01-04 to 2027-01-06 UTC
Top speed 9 knots. Insured for Coast.
Silences of up to 12:00 between reports from one harbor count as time there.
A report is due every 2:00 at sea. Up to 12:00 overdue is charged for each silence.

Last report          From   Next report          Overdue  Charged  Possibly outer  Note
2027-01-05 05:00:00  Coast  2027-01-05 12:00:00     4:58     4:58            3:56


Havørn, 2027-01-04 to 2027-01-06 UTC
Top speed 11.5 knots. Insured for Coast, Bank.
Silences of up to 12:00 between reports from one harbor count as time there.
A report is due every 2:00 at sea. Up to 12:00 overdue is charged for each silence.

Last report          From     Next report          Overdue  Charged  Possibly outer  Note
2027-01-03 22:00:00  Andenes  2027-01-04 02:00:00     0:17     0:17            0:00
2027-01-04 02:00:00  Bank     2027-01-04 06:00:00     1:58     1:58            1:00
2027-01-04 06:00:00  Bank     2027-01-04 10:00:00     1:58     1:58            1:07
2027-01-04 10:00:00  Bank     2027-01-05 01:00:00    12:58     7:01           12:06  excused, over the limit
2027-01-05 01:00:00  Bank     2027-01-05 05:00:00     1:58     1:58            0:00
