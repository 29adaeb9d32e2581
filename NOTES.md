# Notes

## Open questions
None.

## Rules that must always hold
1. The rounded corrections add up exactly to the error that they remove.
2. A known point never moves. Its `point` line has the coordinates that I gave, fourth decimals too,
   and a sight between known points comes from all four decimals of both.
3. A traverse is adjusted if, and only if, it's within my tolerance. The angles are judged as booked,
   and if they're `over` they're never balanced. If they're `ok`, the position is judged after
   balancing, and only then. With no foresight it's judged as measured. So a reply that closes never
   says `over`.
4. A suspected blunder is only reported. A reply that fails names every suspect that it counts, each
   once. My measurement is quoted as I booked it, unreduced and unrounded, and I get no coordinates
   that rest on a guess.
5. If I send the request again with the value that `fits` in that one place, it's accepted, and it
   closes by that same rule.
6. The same request always gets the same answer, whatever else the server has been sent.
7. Nobody can use the server to flood someone else: a reply is at most three times its request.
8. A traverse with no foresight never closes without naming each angle that's near its end, and a
   loop never closes on a first angle that nothing checked.
9. The checks, the verdict, the corrections and the coordinates are exactly those that I'd get by
   booking each reduced distance myself, with no zeniths and no scale.
10. A fourth decimal of 0 gives the same answer as leaving it off.

## Other rules
- A miss that's exactly at its limit passes.
- Equal legs can get corrections that differ by one step, since it's their running total that's rounded.
- A number with too many decimals is refused, and never rounded, even if the extra ones are zeros.
- Distances run from 0.001 to 999999.999, and coordinates to 99999999.999 either way, as they're
  written and before any rounding. A tolerance runs from 0.1 to 3600 seconds, and from 1:1 to 1:1000000.
- A station's fifth word is taken for its zenith if it's an angle, or if it follows a distance.
  Otherwise the line has the wrong number of values.
- A request with several faults is refused for the first that's found. Each line is read by itself,
  from the top and from the left. Then come a missing tolerance, too few stations, an unknown end, the
  route, the backsight, the foresight, a reduced distance that's too long (at its leg's line, wherever
  the scale comes), and last a loop's want of a foresight.
- Apart from the `traverse` line and the order of the stations, lines may come in any order. A second
  tolerance, scale, backsight, foresight or known point of the same name is refused.
- A line ends with LF or CR LF, and a byte order mark at the start is ignored.
- A sight whose target could be either a known point's name or an azimuth is the point.
- A suspect is given with its likeliest slip. A slip is tried only at the value nearest to what the
  geometry suggests, and counts for less the worse it fits. So in work that was already near its limit
  it can come out as `unexplained`.
- A distance that `fits` can have a fourth decimal only if the booked one has one other than 0. So by
  rule 10, 173.1505 that's booked as 173.1550 isn't named as `swapped-digits`, though its leg is
  still a suspect.
- Suspects that are equally likely come in the order walked, with the angles before the legs. If a
  leg's distance and its zenith are equally likely, the distance is named. A wrong digit in a zenith
  has to fit more closely than one in a distance, since so many nearly fit by chance.
- Rule 7 comes before rule 5: a request that's sent again with a value that `fits` can get `pad`
  first, since a reply that closes can be longer than one that fails. And a fourth decimal of 0 counts
  toward a request's size like any other byte, so it can spare a `pad`.
- There's no quota for senders, and under overload datagrams are lost. The search grows with the square
  of the legs, so a 300-leg failure can take 40 ms, or 50 with zeniths, and 100 of those a second keep
  everyone waiting.
