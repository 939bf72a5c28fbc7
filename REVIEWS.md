# Reviews

## 2027-01-09, at f403983

I found one bug. I saw no wrong plan, wrong verdict or panic.

### Bug: eight long series that share rigs run for minutes, with no answer

**Input A** has 96 one-sample tests in eight series, on three rigs that are 75%, 60% and 47% booked.
Each line is a series, and `c6` is a test of 6 days in rig c.

    awk 'BEGIN { print "deadline: 259\nrig c: 1\nrig s: 1\nrig d: 1" }
      { names = ""
        for (j = 1; j <= NF; j++) {
          print "test: S" NR "." j "\ndays: " substr($j, 2) "\nuses: " substr($j, 1, 1)
          names = names (j > 1 ? ", " : "") "S" NR "." j }
        print "same unit: " names }' > a.txt <<END
    c6 d7 c1 c9 d6 d1 c4 s2 c7 c4 s9 d1
    c2 d1 c7 c4 c9 s5 d3 d2 d5 c3 s4 d2
    d2 d1 s4 s9 s6 s8 c5 d3 c4 d5 s8 s8
    c2 s9 s3 s3 c7 d2 s6 d6 d8 c8 s2 d8
    c2 d5 s8 d7 c6 s8 d3 s2 c1 c5 s4 s7
    c2 s8 s9 s3 s9 s7 c7 c3 c3 d4 c4 d8
    s3 c5 s3 s9 c6 d9 s1 s9 s7 c7 d8 c7
    c4 s4 c3 d6 c1 d1 d3 s2 c1 d4 c7 s5
    END

- **Right answer:** a plan within seconds, with "Fewer may be possible" if need be. README.md says
  that giving up "takes some seconds", and the ticket on rigs asks for a plan within ten seconds for
  100 tests with three rigs up to three-quarters booked.
- **What it did:** at the default effort, it had printed nothing when I stopped it after 300 s. With
  one more test at the end (`test: Label`, `days: 1`), it prints a plan of 3 prototypes in 4 s. Of
  20 files drawn in this shape, two others took 88 s and 113 s.

**Input B** has eight series of seven tests, with a measurement in the chamber before and after each
of three other tests. The chamber is fully booked.

    awk 'BEGIN { print "deadline: 80\nrig chamber: 2"
      for (s = 1; s <= 8; s++) { names = ""
        for (j = 1; j <= 7; j++) {
          print "test: S" s "." j "\ndays: " (j % 2 ? "5\nuses: chamber" : s + 2)
          names = names (j > 1 ? ", " : "") "S" s "." j }
        print "same unit: " names }
      print "test: Label\ndays: 1" }' > b.txt

- **Right answer:** `protoplan b.txt` prints a plan in 1.3 s, so `protoplan --without Label b.txt`
  should print one, or give up, in seconds too.
- **What it did:** with `--without Label`, it had printed nothing when I stopped it after 400 s. A
  file with just the eight series printed nothing in 480 s.

### For the owner to decide

1. **May "before" be measured on a unit that's already worn?** Take `same unit: Before, Endurance,
   After`, where Endurance leaves the unit worn and After needs that. Slam, listed first, also leaves
   it worn, and Slam, Before and Endurance accept `worn`. The plan runs Slam, Before, Endurance,
   After, with no warning, though Slam could go last at no cost. The rules allow it, but the lab
   compares two measurements of a worn unit, which is the harm that NOTES.md's rule 8 is there for.
2. **Should a near miss of `destroyed` be refused?** With `conditions: destroyed.` and `leaves:
   destroyed.`, or with `destroyed # scrap` in both, it's an ordinary condition. The row says "leaves
   it destroyed.", and a test that accepts anything follows it. README.md does say that only
   `destroyed` counts, and that a comment starts its line.
3. **Is giving up acceptable where two tests plainly rule a plan out?** In 30 days, Age takes 21,
   and Energy then needs the aged unit for 5 in a chamber with one place. Each has 2 samples, so
   there's no plan. Among 98 short tests that use another rig, it exits 4 with "there may be one; try
   a higher --effort", and doesn't name the chamber, which is only a third booked.

### What I tried

- 30,000 random programs of up to eight samples, with options, conditions, series and rigs, and
  often `--without`, against a brute-force planner of my own. The exit codes, counts, rows, bookings,
  rigs at fault and "Left out" lines agreed. No unit waited needlessly, and no test that a reason
  named could have gone on an earlier unit.
- 500 programs of 20 to 100 tests with three rigs up to three-quarters booked, and 600 that were
  built from a known plan. Each got a sound plan within ten seconds.
- Some 450 programs of eight or nine series that share rigs, which is where the bug showed.
- 3,000 tests, ten tests of 1,000 samples, 1,000 places, and a deadline of 2^63 - 1 days.
- Names that look like options or have colons, quotes and odd Unicode; repeated, empty and unknown
  names for `--without`; a link, a pipe, a folder, an empty file, a plan as input, and a full disk.

## 2027-01-09, at 5647a84

I found no new bug. The one above is still open, since the code hasn't changed.

### For the owner to decide

1. **Is giving up acceptable on eight tests, with one chamber that's 57% booked?** It's rare, and it
   says so, but README.md and NOTES.md only warn of rigs that are almost fully booked, and of many
   tests that compete for few prepared units. Here every treatment has its own follow-up test:

       tr ';' '\n' > c.txt <<END
       deadline: 30; conditions: fitted, worn, soaked, aged; rig chamber: 5
       test: Fit;    days: 2;  samples: 8; uses: chamber; leaves: fitted
       test: Cycle;  days: 20; samples: 8; needs: fitted; leaves: worn
       test: Energy; days: 3;  samples: 8; uses: chamber; needs: fitted, worn
       test: Soak;   days: 5;  samples: 5; uses: chamber; leaves: soaked
       test: Age;    days: 14; samples: 5; needs: soaked; leaves: aged
       test: Cool;   days: 4;  samples: 5; uses: chamber; needs: soaked, aged
       test: Noise;  days: 7;  samples: 5
       test: Wiring; days: 6;  samples: 5
       END

   It exits 4 within a second: "no plan was found, though there may be one". Yet `--without Wiring`
   gets a plan, and Wiring needs no rig or treatment, so five more units would do. `--effort 2`
   finds a plan of 18.
2. **Does the ticket's "ordinary program of 100 tests" include chains of treatments?** Of 5,000
   programs that I built from a known plan, with 12 to 100 tests, up to ten samples each, treatments
   that need other treatments, and rigs at most three-quarters booked, 14 exited 4 within 4 s. All
   14 had 100 tests, and one had no rig. At least two get a plan with `--effort 20`.

### What I tried

- 6,000 random programs of 5 to 16 tests, mostly with more than eight samples, each also shuffled
  and with its days tripled. A checker of my own found every plan sound, and every reason and every
  count under "Why no plan has fewer" true. No two verdicts on one program contradicted each other.
- The 5,000 programs above. Every plan and reason was right, and no "not fewer than" was above the
  known plan. Of some 9,600 more with chains of treatments and a known plan, three gave up.
- 2,500 programs with up to 1,000 tests, 1,000 samples, 40 rigs or 20 options. None panicked, and
  none of 100 tests took over ten seconds. The slowest took 57 s, with 1,000 tests and ten rigs.
- 650 programs of series with up to five samples, on three busy rigs. The slowest took 6 s.
- Three tests that rule each other out in a circle, the edges of `--effort`, two files joined, a
  decimal comma, `5 weeks`, a missing colon, and a test's line below `same unit:`.
