# Reviews

## 2027-01-09, of aa3f214 (lengths with four decimals)
**No bug was found.** All of this was sent to the built server:
- About 1,900,000 drawn requests of 1 to 300 legs: loops, roads, grids and zigzags, with zeniths,
  scales, three and four decimals, and tolerances right at the miss. Every check, correction and
  coordinate matched a model written apart from the server, byte for byte. Each of 1,400,000 `fits`
  values closed when it was sent again, and a fourth decimal of 0 never changed an answer.
- About 800,000 planted blunders. In replies with five suspects or fewer, 150 were missed, all within
  the margins that README.md gives (see 5 below).
- The ticket's cases 2 to 5 and the edges of its ranges. The build from before the ticket gave the same
  reply to each of 19,940 requests that it closes or fails.
- Odd numbers and angles, 60,000 digits, 60,000 garbled requests, CR LF, a byte order mark, bad UTF-8,
  a request sent twice in one datagram or cut short at each byte, and a reply sent back as a request.
- The largest request and reply (51 ms at worst), a datagram over 65,507 bytes by IPv6 (dropped whole),
  32 callers at once beside senders that had gone away, and a restart while busy.

### For the owner to decide
Each of these follows README.md or NOTES.md, but could hurt a user. "The loop" is examples/loop.txt.

1. **Ends that are 0.0001 apart can let a bad first angle close.** In the loop, give
   `known A 1000.0004 2000.000` and `known Z 1000.0005 2000.000`, end with `station Z` and no foresight,
   and book the first angle as 26-14-09 for 62-14-09. It `closes` at 1:78678, with C 126 from its true
   place. With Z at 1000.0000, which is further from A but rounds alike, it's refused as a loop. One
   mark that's copied from two control lists could do this. Should ends that are nearer to each other
   than the tolerance allows the traverse to miss count as a loop?
2. **A loop closes with a mistyped sight.** The loop with `known MAST 1100.000 2500.000` `closes` at
   1:106364, with C 40 from its true place, since both sights turn alike. README.md says that known
   points are trusted, but warns of a loop that closes wrongly only for the scale (`scale 0.9906`
   closes, and moves C by 1.9). Should it warn of this too?
3. **Rounding a short sight's fourth decimals can fail exact work, and blame a good angle.**
   `traverse t / tolerance 5 1:50000 / known A 0.0004 0 / known M 0.0005 -10 / known B 0.0004 1000 /
   backsight M / station A 180-00-02.1 1000 / station B` is right to 0.001. It `fails` by 0.090, with
   `angle A booked 180-00-02.1 fits 180-00-20.1 swapped-digits`. A loop on such a sight closes, turned
   by those 18 seconds. The ticket asks for this rounding. Should sights use all four decimals?
4. **On a straight route, the bad leg may not be shown.** Eight legs of 100 in a line, with the last
   booked as 112.345, get `suspects 5 of 8`: the first five legs. Nothing gets the other three.
5. **Work that only just closed can get no suspect for a plain blunder.** A road of 58 legs that passed
   by under 0.0001 got `suspects 0 of 0` and `retake angles` once one angle was out by 180 degrees.
   With 0.001 or more to spare, a blunder was missed only in traverses over 60,000 long.
