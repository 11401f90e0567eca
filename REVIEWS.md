# Reviews

## 2027-01-08, at 31ddc8f

**No bug found.**

### What was tried
- A separate model of the rules in README.md and NOTES.md, written after reading the code, with the
  same random numbers. It agreed with the report, `--readings` and `--containers` on all of 6,000
  random yards. These mixed every kind of event, often in the same second, with spans of 0s and of
  39s to 41s, `capacity 1`, `penalty 0`, and capacities, penalties and spots up to 2^32 - 1.
- The 24 given cases, and README.md's figures for the wall and the deep block. All match.
- Each mistaken kind of `restart`, bad numbers and times, an empty scenario, a byte-order mark, CR LF,
  tabs, text that isn't UTF-8, extreme seeds, a link, a pipe, a folder, the report fed back in as a
  scenario, and a full or closed output.
- The deep block with `patience 10s`, after gateway outages, lost acknowledgments, and a restart of
  every radio at once. It recovered each time.
- Size. A day with 1,000 containers took 23 s. It took 85 s with `patience 1s` and the greatest
  penalty, and 98 s and 950 MB with 8 million readings. Restarting 20,000 containers at once and then
  sending them away took 3 s.

### For the owner to decide
None of these breaks a written rule, but each could mislead a user. Questions that a ticket has
settled are left out. The seed is 1, and `;` separates a scenario's lines.

1. **Should the readings that an outage prevents be counted?** With `gateway G 0,0 tier 1; reefers
   1,0 A; outage A for 59m`, the report shows 1 taken, 1 delivered and a longest delay of 0s. Nothing
   in it shows that 59 are missing. Only `stalest_s` does.
2. **Should a container that's due to leave just as the run ends count as gone?** With `reefers 0,0
   A; at 59m depart A in 60s`, there's no departure, and 16 readings are "still queued". With `59s`,
   all 16 "left undelivered".
3. **Should a restart's beacon count against the link if it's lost?** The ticket says that "the
   restart itself" lowers no estimate, and NOTES.md says that a lost one counts. Take `run 4m; penalty
   0; gateway G 0,0 tier 1; reefers 1,0 A; reefers 2,0 B; at 100s noise 100% for 20s`. B's reading of
   135s arrives at 136s. If A restarts in each second of the noise, it arrives at 157s.
4. **May a restart use up a short notice?** With `run 20m; penalty 20; reefers 0,0 A B; at 606s depart
   A in 10s`, A hands off 6 of its 10 readings. Add `at 606s restart A`, and it hands off 1. A ticket
   accepted that wait for a move. This bears on the open question in NOTES.md.
5. **Is README.md's warning about `patience` in a cut-off yard strong enough?** It says that some
   radios "may fill sooner". Give the deep block `patience 10s` and `at 2h outage G for 4h`. Its radios
   hold 4 readings when the outage starts, have 5,760 places, and take 5,760 readings during it. Copies
   fill them, and 2,998 readings find no room.
6. **Should README.md warn that `penalty 0` can lengthen delays?** It says that "fewer readings wait".
   With `run 24h; interval 1h; gateway G 0,0 tier 1; reefers 3,0 A B`, the median delay is 0s. With
   `penalty 0` it's 2m41s, and the longest is 14m15s, though both radios can reach the gateway.
7. **Should `capacity 1` come with a warning?** With `capacity 1; gateway G 0,0 tier 1; reefers 1,0 A;
   reefers 2,0 B`, none of B's 60 readings arrives, over perfect links. Only NOTES.md says why.
8. **Should a `#` inside a word be refused?** `reefers 2,0 C#1 C#2` silently makes one reefer, `C`.

## 2027-01-08, at 7496a0b

**No bug found.** The review above could share a misreading with the code, so this one mostly used
checks that don't follow the radios' rules.

### What was tried
- 3,000 random yards with every kind of event. For 42,009 sampled deliveries, a separate geometry found
  a path in time, past no steel and through no node that was off or departing. The three outputs'
  totals and delays agreed. A shorter run gave the start of a longer one's `--readings`, shifting the
  yard changed nothing, and restarts changed no temperature.
- Two tickets' promises of the same output, seed for seed, against builds of ad86e08 (before restarts)
  and ef1fbcc (before blanks). Both hold on all of those yards that they apply to.
- The random numbers. Measured losses match README.md at six distances, with and without each kind of
  interference. Over 6,000 seeds, first readings and temperatures are evenly spread.
- Whether readings arrive, with `patience`, in 9,008 yards where every radio has a path to a gateway.
  In the 6,494 with no events, none waited 4 minutes with `penalty 1`. For `penalty 0`, see question 9.
- Keywords as names, control characters, a scenario given twice, odd options and a closed input.
- Other kinds of size: a 32 MB report, 100,000 boxes with 20,000 moves, 900 gateways, 86,400 `noise`
  lines, a stack of 2,000, and a year's run. Each took under 4 s.

### For the owner to decide
These follow the written rules too, and are numbered on from those above. The seed is 1 unless given.

9. **Should README.md warn that `penalty 0` can defeat `patience`?** Two radios can pass one reading
   back and forth every second, so neither is ever stuck, and no blank is made. Take `run 24h; interval
   1h; patience 10s; gateway G 0,0 tier 1; reefers 4,0 A; reefers 5,0 B`. The longest delay is 37s,
   and with `penalty 0` it's 1h8s. At worst nothing arrives. With `run 24h; interval 15m; capacity 1;
   penalty 0; patience 10s; gateway G 0,0 tier 1; reefers 3,0 A B` and seed 6, none of 192 readings is
   delivered, and 191 find no room, though both radios can reach the gateway. This is question 6's
   harm, but larger, and README.md's Blanks would lead a user to expect `patience` to cure it.
10. **Should README.md say that, without `patience`, some readings never move?** It says that they
    wait for newer ones, "which can take many hours". With `run 168h; capacity 2; gateway G 0,0 tier 1;
    reefers 1,0 A; reefers 2,0 B; reefers 3,0 C`, none of C's 10,080 arrives, over perfect links. The
    same goes for `penalty 8` at the default capacity. So question 7 isn't only about `capacity 1`.
11. **What should overlapping faults do?** Neither README.md nor NOTES.md says, and a later line never
    replaces an earlier one. With `gateway G 0,0 tier 1; reefers 1,0 A; noise 100% for 1h; at 10m noise
    0% for 50m`, nothing arrives. Two `lose-acks 50%` at once lose 75%, and a second `outage` can't
    shorten the first.
12. **Should `tier`, `in` and `for` be refused after a container's name, as `at` is?** `reefers 2,0 B
    tier 2`, written like a gateway's line, silently makes three reefers: `B`, `tier` and `2`. So does
    `reefers 2,0 B in 5m`. A ticket kept every name but `at` legal, and the report may show no sign of it.
13. **Should a file whose lines end in CR alone be refused?** It's read as one line. If that begins
    with `#`, as examples/wall.txt does, the program reports on an empty yard and exits with 0.
