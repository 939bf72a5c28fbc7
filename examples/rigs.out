Build 3 prototypes. No plan has fewer. Testing ends on day 10 of 10.

P1: voltage = 230V
  days 1-5   Heat ageing  uses chamber 1; leaves it aged
  days 6-10  Insulation   uses power meter 1

P2: voltage = 120V
  days 6-10  Energy  uses chamber 1, power meter 2

P3: voltage = 120V
  days 1-4  Slam  leaves it worn

Bookings for chamber 1
  days 1-5   P1  Heat ageing
  days 6-10  P2  Energy

Bookings for power meter 1
  days 6-10  P1  Insulation

Bookings for power meter 2
  days 6-10  P2  Energy

Why each additional prototype is needed
  P2 is needed for 'Energy', which can't go on
    P1: it needs voltage = 120V, and the tests there need voltage = 230V
  P3 is needed for 'Slam', which can't go on
    P1: it needs voltage = 120V, and the tests there need voltage = 230V
    P2: waiting for chamber would run past the deadline

Why no plan has fewer than 3
  With no limit on rigs, 2 would do, but no timetable fits the rigs on fewer than 3.
