# Does the Survey Close

This is a server that checks a survey traverse, so that you can find your mistakes before you pack up
the instrument. A traverse is a chain of measured angles and distances that starts and ends on known
points. You send yours as text in one UDP datagram, and the server works out how far it misses its
end. If that's within your tolerance, it spreads the error and returns coordinates. If it isn't, it
names the measurements that are most worth taking again.

## Check a traverse
Build the server and start it, from the top of this project:

    stet build
    tmp/main --listen 127.0.0.1:9000

The file examples/loop.txt has a loop of four legs, which starts and ends with a sight of a mast:

    traverse job-17
    tolerance 20 1:10000
    known MAST 1000.000 2500.000
    known A 1000.000 2000.000
    backsight MAST
    station A 62-14-09 148.377
    station B 262-31-34 121.906
    station C 274-45-51 173.155
    station D 276-34-54 129.352
    station A 203-53-44
    foresight MAST

Send it from bash, in a second terminal in the same folder:

    exec 3<>/dev/udp/127.0.0.1/9000
    cat examples/loop.txt >&3; timeout 1 cat <&3

The loop closes, so the reply has its checks, its corrections and its coordinates:

    closes job-17
    length 572.790
    angles +12.0 limit 44.7 ok
    measured +0.006 +0.004 miss 0.007 ratio 1:79431
    balanced +0.005 -0.001 miss 0.005 ratio 1:112333 ok
    turn A -2.4
    turn B -2.4
    turn C -2.4
    turn D -2.4
    turn A -2.4
    leg A B -0.001 +0.000
    leg B C -0.001 +0.000
    leg C D -0.002 +0.001
    leg D A -0.001 +0.000
    point A 1000.000 2000.000
    point B 1131.293 2069.120
    point C 1201.631 1969.554
    point D 1052.397 1881.735
    point A 1000.000 2000.000

Now swap two digits in one of its distances, and send it again:

    sed s/173.155/137.155/ examples/loop.txt > tmp/swapped.txt
    cat tmp/swapped.txt >&3; timeout 1 cat <&3

This time it fails, and the last line says which leg to measure again:

    fails job-17
    length 536.790
    angles +12.0 limit 44.7 ok
    measured +31.033 +18.261 miss 36.007 ratio 1:14
    balanced +31.032 +18.258 miss 36.005 ratio 1:14 over
    suspects 1 of 1
    distance C D booked 137.155 fits 173.155 swapped-digits

**A request must be one datagram.** Sending straight from another command, as in `sed … >&3`, splits a
long one, so save it in a file and send that by `cat`.

Nothing is kept between requests, so if no reply comes, send it again. There's no sign-in or
encryption, and a stream of long requests can keep everyone else waiting. So the server is for a
trusted network, and belongs behind a firewall.

## A request
A request is made of these lines.

| Line | Meaning |
|-|-|
| `traverse ID` | Comes before any other words. The reply repeats the id. A datagram without this line, or with a bad id, gets no reply. |
| `tolerance SECONDS 1:N` | The angles may miss by SECONDS × √(their number), and the position by 1 part in N of the length. |
| `known NAME EAST NORTH` | A known point. The first and last stations must be known, and may be the same. |
| `backsight TARGET` | What the first angle is turned from: a known point, or an azimuth. |
| `station NAME ANGLE DISTANCE` | In the order walked: the angle clockwise from the station behind to the one ahead, and the horizontal distance ahead. |
| `bearing NAME AZIMUTH DISTANCE` | In place of the backsight and the first station, if the first leg's azimuth is given. |
| `… DISTANCE ZENITH` | Either of those lines may end with a zenith, and its distance is then along the slope. A zenith is an angle from straight up: 45 to 135 degrees, or on the other face 225 to 315. |
| `scale K` | One factor for every leg, such as a map grid's, from 0.99 to 1.01 with up to eight decimals. It's optional, and known points are never scaled. |
| `station NAME ANGLE` | The last station, with its closing angle. Leave out the angle if there's no foresight. |
| `foresight TARGET` | What the closing angle is turned to. For a loop that opens with `bearing` and closes on its first leg, repeat the bearing's azimuth. |

Angles are `D-MM-SS` or `D-MM-SS.S`, and azimuths run clockwise from north. Lengths are in any one
unit, with up to four decimals. A name or an id has up to 20 of `A-Z a-z 0-9 - _ .`, and a traverse
up to 300 legs. Blank lines are ignored, and `#` starts a comment.

Only the first and last stations can be known points, since adjusting would move any other. If you
pass through one, send two traverses. No two stations can share a name, apart from those two.

**Interior angles are right only if the loop is walked anticlockwise.** The example is walked
clockwise, so its angles at B, C and D are the exterior ones.

**A loop needs its closing angle.** A blunder in the first angle turns the whole loop around its start,
and it still ends there. So a traverse that has a backsight and no foresight is refused if its first
and last stations are in the same place, whatever their names. One that opens with `bearing`, or ends
anywhere else, is accepted with no foresight, and is told to `confirm` any angle near its end.

The misses, the corrections and the new stations' coordinates are worked out in thousandths. The
misses use each known coordinate to the nearest 0.001, with a half going away from zero. Known points
that round alike are in the same place, so one can't be sighted from the other. The azimuth of a sight
from one known point to another comes from all four decimals of both, to the nearest 0.1 seconds. A
fourth decimal of 0 gives the same answer as leaving it off.

A leg's **reduced distance** is its booked distance × the sine of its zenith, without its sign, × K.
A factor that isn't given is 1. The product comes from all four decimals, is rounded once, to the
nearest 0.001, with a half going up, and can't be over 999999.999. So `174.536 97-12-40` is a leg of
173.155, and so is a plain `173.1549`. The checks and the adjustment are just what you'd get by
booking the reduced distances yourself.

## A reply
The first line of a reply says which of four kinds it is.

| First line | What follows |
|-|-|
| `closes ID` | The checks, any angles to confirm, and the adjustment. |
| `fails ID` | The checks, and the suspects. |
| `refused ID` | Why the request can't be read, with its line. |
| `pad ID SIZE` | Nothing. A reply is never over three times its request, so that a forged sender can't be flooded. Add blank lines until the request is SIZE bytes, and send it again. It's mostly needed by long traverses with short lines and a scale. |

**The checks.** A miss is what was worked out less what's known. The angles are judged as booked. If
they're `ok`, the position is judged after balancing them, and otherwise as measured. A line that's
judged ends in `ok` or `over`, and a traverse closes if none is `over`.

| Line | Meaning |
|-|-|
| `length L` | The sum of the reduced distances. |
| `angles MISS limit LIMIT` | In seconds. With no foresight it's `angles unchecked`. |
| `measured EAST NORTH miss D ratio 1:N` | The miss in position, with the angles as booked. With no miss, the ratio is `exact`. It ends at its ratio if `balanced` follows. |
| `balanced …` | The same, once the angles' miss is spread. It's there only if the angles are `ok`. |

**The angles to confirm.** With no foresight, only the position checks the angles, and an angle near the
end hardly moves that. So a traverse that closes with no foresight names each such angle, sound or not,
straight after `measured` and in the order walked.

| Line | Meaning |
|-|-|
| `confirm angle NAME` | The station's adjusted place is no further from the rounded known end than 60 times the miss that's allowed (the length ÷ N). Its angle could be out by a degree unnoticed, or on the end mark by anything. **Measure that angle again, or take a closing angle.** |

**The adjustment.** Angles share their miss equally, and legs share theirs by length (the compass
rule).

| Line | Meaning |
|-|-|
| `turn NAME SECONDS` | What to add to each angle, if there's a foresight. These remove the `angles` miss. |
| `leg FROM TO EAST NORTH` | What to add to each leg. These remove the `balanced` miss, or with no foresight the `measured` one. It ends with `reduced D` if the leg has a zenith or the request has a scale, and only then. |
| `point NAME EAST NORTH` | Each station's adjusted coordinates. The known ends are as you gave them, with any fourth decimal that isn't 0. |

**The suspects.** Each is a measurement that could be the only blunder. The value that `fits` shows
how far out it would be. It's a guess, so measure again, and don't book it.

| Line | Meaning |
|-|-|
| `suspects SHOWN of FOUND` | The likeliest five at most are shown in full, in order, and the rest follow as `also` lines. Parallel legs often fit equally well. |
| `angle NAME booked A fits B SLIP` | SLIP is `swapped-digits`, `wrong-digit`, `wrong-way` (turned anticlockwise) or `unexplained`. |
| `distance FROM TO booked A fits B SLIP` | The same, for a distance. Both values are unreduced, as you'd book them, with any fourth decimal that isn't 0. |
| `zenith FROM TO booked A fits B SLIP` | The same, for a zenith, but only with `swapped-digits` or `wrong-digit`. Otherwise the leg's distance stands for it. A leg is listed once, by whichever is likelier, so shoot it again and check both. |
| `also angle NAME booked A`, `also distance FROM TO booked A` or `also zenith FROM TO booked A` | Each other suspect, likeliest first. If the five prove sound, go on to these. |
| `retake angles`, `distances` or `everything` | No one mistake was found that explains the miss, so start with these. It's `distances` if the angles add up and the position misses by too much both as measured and as balanced. Two bad angles that cancel look the same, so take the angles next. |

In a loop with a backsight, the two angles at the start can be taken for each other, so if either is
named, measure both. Known points, given azimuths and the scale are trusted, and are never suspects.
If your second measurement agrees with the first, check how you typed those.

## How wrong work can still close
A reply of `closes` means that your measurements agree with each other and with the known points,
within your tolerance. These mistakes can get past it, so guard against them yourself.

- **A loop whose angles are all turned the wrong way closes, mirrored.** That happens if you book
  interior angles while walking clockwise. In the example, it would put C 403 out of place.
- **A loop closes with a mistyped sight point or azimuth, turned as a whole.** That happens if its
  opening and closing directions share the mistake, or if it has a bearing and no foresight. In the
  example, `known MAST 1100.000 2500.000` would put C 40 out of place. Nothing checks the coordinates
  of a loop's start either.
- **A loop closes with the wrong scale, or with none,** and then every coordinate but its start is
  wrong. Only a traverse between two different known points checks the scale.
- **With no foresight, a bad angle can close.** One that has a `confirm` line can be out by anything if
  it's on the end mark. So can the first angle if the ends round just 0.001 apart, which isn't refused
  as a loop. An angle with no such line can be out by about a degree, or by two if its error cancels
  the miss in the rest of the work. Rounding can hide more if the miss that's allowed is only a few
  thousandths. A closing angle guards against all of these.
- **A mistake that leaves the miss within your tolerance is spread like any other error.** A zenith near
  level moves its leg very little, so many blunders in one still close.
- **A miss that's barely over its limit can pass,** since it's judged after rounding, as its east and
  north are printed. That's worth up to 0.0007, and rounding fourth decimals can add up to 0.0005 for
  each leg and 0.0007 for each known end. It matters only if the limit is a few thousandths.
- **A request that's cut short can be taken for a whole one,** since nothing marks its end. A loop whose
  last line is cut from `scale 0.9996` to `scale 0.99` still closes.

## What's proved, and what's only tested
### What you can rely on
These are proved for every request that `closes` or `fails`.

- **Work that's outside your tolerance is never adjusted, and work that's within it always is.** The
  angles are judged as booked, and the position after balancing, or as measured if there's no
  foresight. Angles that are `over` are never balanced. Each `ok` or `over` is true of the miss beside
  it.
- **Your known points never move.** The coordinates start and end exactly on the rounded known points,
  and those two `point` lines give them unrounded. Each station moves by just the corrections of the
  legs before it.
- **The corrections add up exactly to the misses that are reported with them,** and the corrected
  angles arrive exactly at the foresight. Up to each station, they add up to its share of the miss, to
  the nearest 0.1 seconds or 0.001.
- **A suspect is only reported.** It's quoted as you booked it, and a reply that fails has no
  coordinates. Every suspect that's counted is named, in the order that the server scores them. No
  angle or leg is listed twice, though a loop's first station has two angles.
- **The value that `fits` would close the traverse.** With it in place of that one measurement, and its
  leg reduced again, no leg would be too long and the work would be within your tolerance. A slip
  that's named would turn that value into the booked one. A zenith is named only for swapped digits or
  a wrong digit, and fits within its range.
- **You're told of each angle near an unchecked end.** A reply that closes with no foresight has a
  `confirm` line for each station that has an angle and is near the end, and for no other. A traverse
  with a backsight and no foresight is never accepted if its ends round to the same place.
- **What's checked is what you sent.** The names, measurements, known ends, sights, scale and tolerance
  are the ones on your lines, and no tolerance, scale, sight or measurement is ignored. A backsight is
  taken from the first station and a foresight from the last, and never between points that round
  alike. The ends are rounded as described above, and the route keeps the rules on known points, names
  and bearings.
- **Each leg is reduced from its own distance and zenith, and rounded once.** That uses the server's
  sine, which is exactly 1 on a level sight. Only a scale over 1 can lengthen a leg by more than that
  rounding, and one with no zenith and no scale is just rounded. No zenith or scale has any other part
  in the misses, the verdict, the corrections or the coordinates.
- **The misses come from walking your measurements.** Each leg's azimuth is the backsight or the bearing,
  carried through the angles up to that leg. Each station is placed by adding up distance × sine and
  distance × cosine, in floating point, and rounding once.
- **The reply says what was worked out.** It has just the lines above, with those very numbers and your
  own names. An angle, a zenith, a distance or a coordinate that you copy from it into a request is
  read as the same number, unless it's a coordinate beyond 99999999.999 either way.

It's also proved that handling any datagram sends at most one back, and only to its sender. That's its
reply, or `pad` if the reply would be over three times the request. That a `pad` is itself small enough
is checked on every call. The compiler checks that an answer depends on nothing but its request.

### Finding the blunder is only tested
The proofs don't say that any suspect is found. The tests put one blunder into each of thousands of
made-up surveys of 4 to 15 legs, on level ground and on slopes, with three decimals and with four.

- **The bad angle or leg is named in every one that fails,** even if the tolerance is as strict as the
  survey could pass. Beyond those tests, a blunder is now and then missed in work that only just closed
  without it, and more often in a long traverse. Other tests have up to 8 legs, of any size and
  tolerance. They always find a bad distance if the work had 0.003 to spare, and an angle that's out by
  a degree or more if it had a further 1 part in 2,000,000 of its length.
- **On a route that wanders, a bad angle or distance comes first at least 95% of the time.** For an
  angle, that's if it has swapped digits, or is out by 30 minutes or more. One that's out by one minute
  comes first about two times in three, which was measured once and has no test. A bad slope distance
  is now and then put down to its leg's zenith.
- **On a nearly straight route, a bad distance is hard to tell from the other legs,** and may be in an
  `also` line. An angle that's out by a degree or more is always among the first five, and comes first
  at least 95% of the time.
- **A bad zenith is harder to pick out.** On a route that wanders, its leg is nearly always among the
  first five, and comes first at least 80% of the time. On a nearly straight one, it's among the first
  five at least 75% of the time, but may come first only one time in four. Swapped digits do better on
  both.

### What else is only tested
The proofs don't say that a request is accepted, or answered at all. The tests check that:
- Each datagram is read whole, and handled just once, with its own sender's address.
- A request is split into the right words and numbers, is refused for the right reasons, and never
  causes a panic.
- The sines and cosines are right, so that the legs are reduced correctly and the stations are put
  where they really are. A sight's azimuth is the nearest 0.1 seconds, by all four decimals.
- The `miss D ratio 1:N` that's printed after a miss is right. The verdict doesn't use it.
- A whole reply has the results that reducing by hand would get, and a fourth decimal of 0 changes
  nothing in it.
- A request that's sent again with a value that `fits` is accepted.
- An angle that's out by two degrees or more either fails or gets a `confirm` line, in surveys of 5 to
  12 legs with tolerances from 1:100 to 1:10000.
- The longest replies fit in one datagram.

To check all of this yourself, run `stet prove --thorough` and `stet test --thorough --scripts`.
