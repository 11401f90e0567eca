# Reviews

## 2027-01-08, at 31ddc8f

**No bug found.**

### What was tried
- A separate model of the rules in README.md and NOTES.md, written after reading the code, with the
  same random numbers. It agreed with the report, `--readings` and `--containers` on all of 6,000
  random yards. These mixed every kind of event, often in the same second, with spans of 0s and of
  39s to 41s, `capacity 1`, `penalty 0`, and capacities, penalties and spots up to 2^32 - 1.
- The 24 given cases, and README.md's figures for the wall and the deep block. All match.
- Each mistaken kind of `restart`, bad numbers and times, an empty scenario, a byte-order mark, CR LF,
  tabs, text that isn't UTF-8, extreme seeds, a link, a pipe, a folder, the report fed back in as a
  scenario, and a full or closed output.
- The deep block with `patience 10s`, after gateway outages, lost acknowledgments, and a restart of
  every radio at once. It recovered each time.
- Size. A day with 1,000 containers took 23 s. It took 85 s with `patience 1s` and the greatest
  penalty, and 98 s and 950 MB with 8 million readings. Restarting 20,000 containers at once and then
  sending them away took 3 s.

### For the owner to decide
None of these breaks a written rule, but each could mislead a user. Questions that a ticket has
settled are left out. The seed is 1, and `;` separates a scenario's lines.

1. **Should the readings that an outage prevents be counted?** With `gateway G 0,0 tier 1; reefers
   1,0 A; outage A for 59m`, the report shows 1 taken, 1 delivered and a longest delay of 0s. Nothing
   in it shows that 59 are missing. Only `stalest_s` does.
2. **Should a container that's due to leave just as the run ends count as gone?** With `reefers 0,0
   A; at 59m depart A in 60s`, there's no departure, and 16 readings are "still queued". With `59s`,
   all 16 "left undelivered".
3. **Should a restart's beacon count against the link if it's lost?** The ticket says that "the
   restart itself" lowers no estimate, and NOTES.md says that a lost one counts. Take `run 4m; penalty
   0; gateway G 0,0 tier 1; reefers 1,0 A; reefers 2,0 B; at 100s noise 100% for 20s`. B's reading of
   135s arrives at 136s. If A restarts in each second of the noise, it arrives at 157s.
4. **May a restart use up a short notice?** With `run 20m; penalty 20; reefers 0,0 A B; at 606s depart
   A in 10s`, A hands off 6 of its 10 readings. Add `at 606s restart A`, and it hands off 1. A ticket
   accepted that wait for a move. This bears on the open question in NOTES.md.
5. **Is README.md's warning about `patience` in a cut-off yard strong enough?** It says that some
   radios "may fill sooner". Give the deep block `patience 10s` and `at 2h outage G for 4h`. Its radios
   hold 4 readings when the outage starts, have 5,760 places, and take 5,760 readings during it. Copies
   fill them, and 2,998 readings find no room.
6. **Should README.md warn that `penalty 0` can lengthen delays?** It says that "fewer readings wait".
   With `run 24h; interval 1h; gateway G 0,0 tier 1; reefers 3,0 A B`, the median delay is 0s. With
   `penalty 0` it's 2m41s, and the longest is 14m15s, though both radios can reach the gateway.
7. **Should `capacity 1` come with a warning?** With `capacity 1; gateway G 0,0 tier 1; reefers 1,0 A;
   reefers 2,0 B`, none of B's 60 readings arrives, over perfect links. Only NOTES.md says why.
8. **Should a `#` inside a word be refused?** `reefers 2,0 C#1 C#2` silently makes one reefer, `C`.
