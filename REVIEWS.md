# Reviews

## 2027-01-09, of aa3f214 (lengths with four decimals)
**No bug was found.** All of this was sent to the built server:
- About 1,900,000 drawn requests of 1 to 300 legs: loops, roads, grids and zigzags, with zeniths,
  scales, three and four decimals, and tolerances right at the miss. Every check, correction and
  coordinate matched a model written apart from the server, byte for byte. Each of 1,400,000 `fits`
  values closed when it was sent again, and a fourth decimal of 0 never changed an answer.
- About 800,000 planted blunders. In replies with five suspects or fewer, 150 were missed, all within
  the margins that README.md gives (see 5 below).
- The ticket's cases 2 to 5 and the edges of its ranges. The build from before the ticket gave the same
  reply to each of 19,940 requests that it closes or fails.
- Odd numbers and angles, 60,000 digits, 60,000 garbled requests, CR LF, a byte order mark, bad UTF-8,
  a request sent twice in one datagram or cut short at each byte, and a reply sent back as a request.
- The largest request and reply (51 ms at worst), a datagram over 65,507 bytes by IPv6 (dropped whole),
  32 callers at once beside senders that had gone away, and a restart while busy.

### For the owner to decide
Each of these follows README.md or NOTES.md, but could hurt a user. "The loop" is examples/loop.txt.

1. **Ends that are 0.0001 apart can let a bad first angle close.** In the loop, give
   `known A 1000.0004 2000.000` and `known Z 1000.0005 2000.000`, end with `station Z` and no foresight,
   and book the first angle as 26-14-09 for 62-14-09. It `closes` at 1:78678, with C 126 from its true
   place. With Z at 1000.0000, which is further from A but rounds alike, it's refused as a loop. One
   mark that's copied from two control lists could do this. Should ends that are nearer to each other
   than the tolerance allows the traverse to miss count as a loop?
2. **A loop closes with a mistyped sight.** The loop with `known MAST 1100.000 2500.000` `closes` at
   1:106364, with C 40 from its true place, since both sights turn alike. README.md says that known
   points are trusted, but warns of a loop that closes wrongly only for the scale (`scale 0.9906`
   closes, and moves C by 1.9). Should it warn of this too?
3. **Rounding a short sight's fourth decimals can fail exact work, and blame a good angle.**
   `traverse t / tolerance 5 1:50000 / known A 0.0004 0 / known M 0.0005 -10 / known B 0.0004 1000 /
   backsight M / station A 180-00-02.1 1000 / station B` is right to 0.001. It `fails` by 0.090, with
   `angle A booked 180-00-02.1 fits 180-00-20.1 swapped-digits`. A loop on such a sight closes, turned
   by those 18 seconds. The ticket asks for this rounding. Should sights use all four decimals?
4. **On a straight route, the bad leg may not be shown.** Eight legs of 100 in a line, with the last
   booked as 112.345, get `suspects 5 of 8`: the first five legs. Nothing gets the other three.
5. **Work that only just closed can get no suspect for a plain blunder.** A road of 58 legs that passed
   by under 0.0001 got `suspects 0 of 0` and `retake angles` once one angle was out by 180 degrees.
   With 0.001 or more to spare, a blunder was missed only in traverses over 60,000 long.

## 2027-01-09, of 13a2d24 (a second look, where the first didn't)
**No bug was found.** All of this was sent to the built server:
- About 260,000 slips that a person makes, planted in surveys of known ground: swapped, wrong and
  dropped digits, no decimal point, feet for metres, a tape's length, the wrong way, 180 degrees,
  minutes for seconds, a misread minute, and bad zeniths. The routes had 1 to 15 legs, and included
  lots, hairpins, out-and-back loops, legs of 3 to 15, and legs of 3 to 5,000 mixed. None was missed
  in a reply with five suspects or fewer. Their order was measured too (see 2 below).
- 19,585 failures from rough work or two blunders, with no one right answer. A separate search tried
  each of the 165,171 angles and distances that weren't suspects, and found no value that closes.
- 40,000 requests sent again in other forms: moved by 90,000,000, with their lines shuffled among
  comments, with stations named `scale`, `over` or `-0.000`, and with zeniths on the other face.
  Nothing changed that shouldn't.
- A station left out, mistyped known points and azimuths, numbers that would wrap at 64 bits, decimal
  commas, NUL, Ctrl-Z, bare CR, UTF-16, an empty datagram, and 65,000 blank lines (10 ms).
- 150,000 requests from 50,000 loopback addresses, with no growth in memory. Floods of 8 seconds, after
  which it answered within 0.6 seconds, in 43 MB when measured. A 12-second pause, a port in use, and bad
  options. Listening on every address wasn't tried, since this review kept to loopback.

### For the owner to decide
The five above are still open. These follow README.md or NOTES.md too, but could hurt a user.

1. **A loop whose angles are all turned the wrong way closes as its mirror image.** Book each angle
   of the loop as 360 degrees less itself (297-45-51, 97-28-26, 85-14-09, 83-25-06, 156-06-16). It
   `closes` at 1:112333, with C at 798.369 east, 403 from its true place. No check could tell. But
   README.md invites "a loop of interior angles", and doesn't say that those are clockwise angles only
   if the loop is walked anticlockwise. Its own example is walked clockwise. Should it warn of this?
2. **A misread minute comes first far less often than README.md's 95%.** That figure, for routes that
   wander, names no size of blunder, but its tests swap digits or put an angle out by 30 minutes or
   more. Take 4 to 15 level legs of 50 to 300, with 5 seconds of noise and `tolerance 20 1:10000`. Of
   9,549 that failed with one angle out by a minute, it came first in 63%, and in 6% wasn't among
   the five shown. Out by 10 minutes, it came first in 96%. Should README.md give the size?
3. **A loop inside a traverse can close on a bad angle.** README.md says that a traverse which opens
   with `bearing`, or ends away from its start, needs no foresight. But take
   `traverse t / tolerance 20 1:10000 / known A 0 0 / known Z 0 100 / bearing A 0-00-00 100 /
   station B 108-00-00 100 / station C 270-00-00 100 / station D 270-00-00 100 /
   station E 270-00-00 100 / station Z`, where B's angle should be 180-00-00. It `closes` as `exact`,
   with C 118 from its true place. B is the same mark as Z, as when someone renames a point to get
   past `Z is known, so end the traverse there`. Should any station that lands on the end call for a
   foresight, as the first does?
4. **README.md's `sed … >&3` splits a long request.** A sound loop of 180 legs (5,549 bytes) closes
   when it's sent by `cat`. Sent by `sed`, it goes as two datagrams, and gets `line 138: a traverse
   can't start or end at unknown S13`. Nothing marks a request's end, so one that's cut within a last
   line of `scale 0.9996` would be taken as whole: the loop closes with `scale 0.99`, and C moves by 2.
   Should README.md say to send long requests from a file?
