deadline: 10 days
option voltage: 230V, 120V
conditions: aged, worn
rig chamber: 1
rig power meter: 2

test: Heat ageing
  days: 5
  build: voltage = 230V
  uses: chamber
  leaves: aged

test: Insulation
  days: 5
  needs: aged
  uses: power meter

test: Energy
  days: 5
  build: voltage = 120V
  uses: chamber, power meter

test: Slam
  days: 4
  build: voltage = 120V
  leaves: worn
