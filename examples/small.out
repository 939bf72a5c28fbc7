Build 3 prototypes. No plan has fewer. Testing ends on day 17 of 20.

P1: voltage = 230V
  days 1-5   Energy use      sample 1 of 2
  day 6      Leak before
  days 7-16  Door endurance  leaves it worn
  day 17     Leak after

P2: voltage = 230V
  days 1-5  Energy use  sample 2 of 2
  day 6     Drop        leaves it dropped

P3: voltage = 120V
  day 1  Flammability  destroys it

Why each additional prototype is needed
  P2 is needed for 'Energy use', which can't go on
    P1: its 2 samples have to be different units
  P3 is needed for 'Flammability', which can't go on
    P1, P2: it needs voltage = 120V, and the tests there need voltage = 230V

Why no plan has fewer than 3
  2 units for 'Energy use'
  1 unit for 'Flammability'
  No unit can serve two of those lines, because their tests need different builds.
