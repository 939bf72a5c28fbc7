deadline: 20 days
option voltage: 230V, 120V
conditions: worn, dropped

test: Energy use
  days: 5
  samples: 2
  build: voltage = 230V

test: Leak before
  days: 1
test: Door endurance
  days: 10
  leaves: worn
test: Leak after
  days: 1
  needs: worn
same unit: Leak before, Door endurance, Leak after

test: Drop
  days: 1
  leaves: dropped

test: Flammability
  days: 1
  build: voltage = 120V
  accepts: anything
  leaves: destroyed
