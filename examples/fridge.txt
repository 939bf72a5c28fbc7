# Design validation for a two-door refrigerator.
deadline: 30 days

option voltage: 230V, 120V
option door: steel, glass
option ice maker: no, yes

conditions: drilled, worn, dropped, corroded

test: Energy use EU
  days: 6
  samples: 3
  build: voltage = 230V, ice maker = no

test: Energy use US
  days: 6
  samples: 2
  build: voltage = 120V, ice maker = yes

test: Noise
  days: 2
  samples: 2

test: Ice production
  days: 4
  build: ice maker = yes
  accepts: worn, drilled

test: Door condensation
  days: 3
  build: door = glass

test: Fit thermocouples
  days: 1
  leaves: drilled

test: Tropical pull-down
  days: 5
  needs: drilled

test: Gasket leak before
  days: 1
  samples: 2

test: Door endurance
  days: 14
  samples: 2
  leaves: worn

test: Gasket leak after
  days: 1
  samples: 2
  needs: worn

same unit: Gasket leak before, Door endurance, Gasket leak after

test: Hinge overload
  days: 1
  build: door = glass
  needs: worn
  leaves: destroyed

test: Transport drop
  days: 2
  samples: 2
  leaves: dropped

test: Leak check after drop
  days: 1
  samples: 2
  needs: dropped

same unit: Transport drop, Leak check after drop

test: Salt spray
  days: 10
  build: door = steel
  accepts: anything but dropped
  leaves: corroded

test: Flammability
  days: 1
  accepts: anything
  leaves: destroyed

test: Locked compressor
  days: 15
  build: voltage = 120V
  accepts: worn, drilled
  leaves: destroyed
