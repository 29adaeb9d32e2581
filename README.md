# Does the Survey Close

A stateless UDP server that checks a survey traverse before you pack up the instrument. Send it your
angles and distances in one datagram. If they close within your tolerance, it spreads the error and
returns coordinates. If they don't, it names the measurements most worth taking again.

## Try it
Build and start it:

    stet build
    tmp/main --listen 127.0.0.1:9000

Then, in bash, send it a loop, and the same loop with two digits swapped:

    exec 3<>/dev/udp/127.0.0.1/9000
    cat examples/loop.txt >&3; timeout 1 cat <&3
    sed s/173.155/137.155/ examples/loop.txt >&3; timeout 1 cat <&3

The first closes. The second gets:

    fails job-17
    length 536.790
    angles +12.0 limit 44.7 ok
    measured +31.033 +18.261 miss 36.007 ratio 1:14
    balanced +31.032 +18.258 miss 36.005 ratio 1:14 over
    suspects 1 of 1
    distance C D booked 137.155 fits 173.155 swapped-digits

Nothing is kept between requests, so if no reply comes, send it again. There's no sign-in or
encryption, and a stream of long requests can keep everyone else waiting. So the server is for a
trusted network: keep it behind a firewall.

## A request
This is examples/loop.txt:

    traverse job-17
    tolerance 20 1:10000
    known MAST 1000.000 2500.000
    known A 1000.000 2000.000
    backsight MAST
    station A 62-14-09 148.377
    station B 262-31-34 121.906
    station C 274-45-51 173.155
    station D 276-34-54 129.352
    station A 203-53-44
    foresight MAST

| Line | Meaning |
|-|-|
| `traverse ID` | Comes before any other words. The reply repeats the id. A datagram without this line, or with a bad id, gets no reply. |
| `tolerance SECONDS 1:N` | The angles may miss by SECONDS × √(their number), and the position by 1 part in N of the length. |
| `known NAME EAST NORTH` | A known point. The first and last stations must be known, and may be the same. |
| `backsight TARGET` | What the first angle is turned from: a known point, or an azimuth. |
| `station NAME ANGLE DISTANCE` | In the order walked: the angle clockwise from the station behind to the one ahead, and the horizontal distance ahead. |
| `bearing NAME AZIMUTH DISTANCE` | In place of the backsight and the first station, if the first leg's azimuth is given. |
| `… DISTANCE ZENITH` | Either of those lines may end with a zenith, and its distance is then along the slope. A zenith is an angle from straight up: 45 to 135 degrees, or on the other face 225 to 315. |
| `scale K` | One factor for every leg, such as a map grid's, from 0.99 to 1.01 with up to eight decimals. It's optional, and known points are never scaled. |
| `station NAME ANGLE` | The last station, with its closing angle. Leave out the angle if there's no foresight. |
| `foresight TARGET` | What the closing angle is turned to. For a loop that opens with `bearing` and closes on its first leg, repeat the bearing's azimuth. |

Angles are `D-MM-SS` or `D-MM-SS.S`, and azimuths run clockwise from north. Lengths are in any one
unit, with up to four decimals. A name or an id has up to 20 of `A-Z a-z 0-9 - _ .`, and a traverse
up to 300 legs. Blank lines are ignored, and `#` starts a comment.

**Interior angles are right only if the loop is walked anticlockwise.** The loop above is walked
clockwise, so its angles at B, C and D are the exterior ones. **A loop whose angles are all turned the
wrong way still closes, mirrored.** No check can tell, and here it would put C 403 out of place.

The misses, the corrections and the new stations' coordinates are worked out in thousandths. The
misses use each known coordinate to the nearest 0.001, with a half going away from zero. The azimuth
of a sight from one known point to another comes from all four decimals of both, to the nearest 0.1
seconds. A fourth decimal of 0 gives the same answer as leaving it off.

A leg's **reduced distance** is its booked distance × the sine of its zenith, without its sign, × K.
A factor that isn't given is 1. The product comes from all four decimals, is rounded once, to the
nearest 0.001, with a half going up, and can't be over 999999.999. So `174.536 97-12-40` is a leg of
173.155, and so is a plain `173.1549`. The checks and the adjustment are just what you'd get by
booking the reduced distances yourself.

## A reply
| First line | What follows |
|-|-|
| `closes ID` | The checks, any angles to confirm, and the adjustment. |
| `fails ID` | The checks, and the suspects. |
| `refused ID` | Why the request can't be read, with its line. |
| `pad ID SIZE` | Nothing. A reply is never over three times its request, so that a forged sender can't be flooded. Add blank lines until the request is SIZE bytes, and send it again. It's mostly needed by long traverses with short lines and a scale. |

**The checks.** A miss is what was worked out less what's known. The angles are judged as booked. If
they're `ok`, the position is judged after balancing them, and otherwise as measured. A line that's
judged ends in `ok` or `over`, and a traverse closes if none is `over`.

| Line | Meaning |
|-|-|
| `length L` | The sum of the reduced distances. |
| `angles MISS limit LIMIT` | In seconds. With no foresight it's `angles unchecked`. |
| `measured EAST NORTH miss D ratio 1:N` | The miss in position, with the angles as booked. With no miss, the ratio is `exact`. It ends at its ratio if `balanced` follows. |
| `balanced …` | The same, once the angles' miss is spread. It's there only if the angles are `ok`. |

**The angles to confirm.** With no foresight, only the position checks the angles, and an angle near the
end hardly moves that. So a traverse that closes with no foresight names each such angle, straight
after `measured` and in the order walked.

| Line | Meaning |
|-|-|
| `confirm angle NAME` | The station's adjusted place is no further from the rounded known end than 60 times the miss that's allowed (the length ÷ N). Its angle could be out by a degree unnoticed, or on the end mark by anything. **Measure that angle again, or take a closing angle.** |

An angle with no such line can still be out by less: by up to about a degree, or two if its error
happens to cancel the miss in the rest of the work.

**The adjustment.** Angles share their miss equally, and legs share theirs by length (the compass
rule).

| Line | Meaning |
|-|-|
| `turn NAME SECONDS` | What to add to each angle, if there's a foresight. These remove the `angles` miss. |
| `leg FROM TO EAST NORTH` | What to add to each leg. These remove the `balanced` miss, or with no foresight the `measured` one. It ends with `reduced D` if the leg has a zenith or the request has a scale. |
| `point NAME EAST NORTH` | Each station's adjusted coordinates. The known ends are as you gave them, with any fourth decimal that isn't 0. |

**The suspects.** Each is a measurement that could be the only blunder. The value that `fits` shows
how far out it would be. It's a guess, so measure again, and don't book it.

| Line | Meaning |
|-|-|
| `suspects SHOWN of FOUND` | The likeliest five at most are shown in full, in order, and the rest follow as `also` lines. Parallel legs often fit equally well. |
| `angle NAME booked A fits B SLIP` | SLIP is `swapped-digits`, `wrong-digit`, `wrong-way` (turned anticlockwise) or `unexplained`. |
| `distance FROM TO booked A fits B SLIP` | The same, for a distance. Both values are unreduced, as you'd book them, with any fourth decimal that isn't 0. |
| `zenith FROM TO booked A fits B SLIP` | The same, for a zenith, but only with `swapped-digits` or `wrong-digit`. Otherwise the leg's distance stands for it. A leg is listed once, by whichever is likelier, so shoot it again and check both. |
| `also angle NAME booked A`, `also distance FROM TO booked A` or `also zenith FROM TO booked A` | Each other suspect, likeliest first. If the five prove sound, go on to these. |
| `retake angles`, `distances` or `everything` | No one mistake was found that explains the miss, so start with these. It's `distances` if the angles add up and the position misses by too much both as measured and as balanced. Two bad angles that cancel look the same, so take the angles next. |

Known points, given azimuths and the scale are trusted, and are never suspects. If your second
measurement agrees with the first, check how you typed those. **A loop closes just as well with the
wrong scale,** or with none, and then every coordinate but its start is wrong. Only a traverse between
two different known points checks the scale.

**A loop needs its closing angle.** A blunder in the first angle turns the whole loop around its start,
and it still ends there. So a traverse that has a backsight and no foresight is refused if its first
and last stations have the same coordinates, whatever their names. One that opens with `bearing`, or
ends anywhere else, is accepted with no foresight, and is told to `confirm` any angle near its end.

## What's proved, and what's tested
Proved, for every request that `closes` or `fails`:
- **The request.** The stations' names, the angles, the distances, the zeniths, the scale, the bearing
  and the tolerance are the ones on its lines. The traverse starts and ends where its `known` lines
  say, no other station is a known point, and only the two ends can share a name. A backsight is taken
  from the first station and a foresight from the last, each to the target on its line. No sight is
  between known points that round alike. The misses use the ends to the nearest 0.001, with a half
  going away from zero. Only the first leg can have a bearing, and no tolerance, scale, sight, angle,
  distance or zenith is ignored.
- **Loops.** A traverse with a backsight and no foresight is never accepted if its ends round to the
  same place. Ends that round just 0.001 apart aren't a loop, and can close with any first angle.
- **The angles to confirm.** A reply that closes with no foresight has a `confirm` line for each
  station that has an angle and is near the end, in the order walked. There are no others.
- **The reduced distances.** Each is its own leg's distance × the server's sine of its zenith × the
  scale, rounded once, with a half going up. That sine is exactly 1 on a level sight. Only a scale
  over 1 can lengthen a leg by more than that rounding, and one with no zenith and no scale is just
  rounded. The misses, the verdict, the corrections and the coordinates come from the reduced
  distances, and from no zenith or scale besides.
- **The misses.** Each leg's azimuth is the backsight or the bearing, carried through the angles up to
  that leg. Each station is placed by adding up distance × sine and distance × cosine, in floating
  point, and rounding once.
- **The verdict.** A traverse is adjusted if, and only if, its angles as booked and its position
  after balancing are within its tolerance. With no foresight, it's the position as measured. Angles
  that are `over` are never balanced. Each `ok` or `over` is true of the miss beside it.
- **The corrections.** They add up exactly to the misses reported with them, and the corrected angles
  arrive exactly at the foresight. Up to each station, they add up to its share of the miss, to the
  nearest 0.1 seconds or 0.001.
- **The coordinates.** They start and end exactly on the rounded known points, and those two `point`
  lines give the known points unrounded. Each station moves by just the corrections of the legs
  before it.
- **The suspects.** With the value that `fits` in place of that one measurement, and its leg reduced
  again, no leg would be too long and the traverse would be within its tolerance. A slip that's named
  would turn that value into the booked one, unreduced. A zenith is named only for swapped digits or a
  wrong digit, and fits within its range. No angle or leg is listed twice, though a loop's first
  station can be named once for each of its two angles. Every suspect that's counted is named, in
  the order that the server scores them, the first five in full and the rest by `also` lines.
- **The reply's text.** A `closes` or `fails` reply has just the lines above, with those very numbers,
  and the request's own names and booked values. One that fails has no coordinates. An angle, a
  zenith, a distance or a coordinate that's copied into a request is read as the same number, unless
  it's a coordinate beyond 99999999.999 either way.
- **Sending.** Handling a datagram, even one that's refused, sends at most one back, and only to its
  sender. That's its reply, or `pad` if the reply would be over three times the request.

The compiler also checks that an answer depends on nothing but its request, and can't change the
measurements. That a `pad` reply is itself at most three times its request is checked on every call.

The proofs don't say that a request is accepted or answered at all, or that any suspect is found. So
these are only tested:
- That each datagram is read whole, and handled just once, with its own sender's address.
- Splitting a request into words, what number a word stands for, which requests are refused and why,
  and that none causes a panic.
- That a zenith's sine is right. It's worked out to 120 bits, and the reduced distances are compared
  with floats, and with 90-digit arithmetic where they're very nearly a half.
- That a whole reply has the results that reducing by hand would get, and that a request sent again
  with a value that `fits` is accepted.
- That a fourth decimal of 0 changes nothing in a whole reply.
- That an angle which is out by two degrees or more, in work that otherwise closes, either fails or
  gets a `confirm` line. Those surveys have 5 to 12 legs, and tolerances from 1:100 to 1:10000.
- That the longest replies fit in one datagram.
- That the azimuth from one known point to another is the nearest 0.1 seconds, by all four decimals.
- That the sines and cosines put the stations where they really are. They're compared with a plain
  version on simulated surveys, and the places are measured again to get the request's values back.
- The `miss D ratio 1:N` that's printed after a miss. The verdict doesn't use it.
- Finding and scoring the suspects. These tests have surveys of 4 to 15 legs that closed until one
  blunder was made, and in each of them its angle or its leg is found, and so is named. "Shown" below
  means among the first five. They're run on level ground, and with scales on slopes of up to 10 and
  up to 45 degrees, each with three decimals and with four. For a bad angle or distance:
  - On routes that wander, it comes first at least 95% of the time. A bad slope distance does so as a
    `distance`, though about 1 in 50 is put down to its leg's zenith.
  - On nearly straight routes, an angle that's out by a degree or more is always shown, and comes
    first at least 95% of the time. A bad distance there is hard to tell from the other legs, and now
    and then isn't among the five.
  - It's still found with a tolerance close to the instrument's noise, and with the strictest ratio
    that the survey passes. In longer runs of that last kind 2 in 240,000 weren't, and with 50 to
    300 legs, 11 in 4,000. Another 8 and 25 were missed in replies with more than five suspects.
    In other runs of 80,000 surveys each, 2 were missed in all on level ground and 8 on slopes, and
    just as many with four decimals as with three.
- How often a bad zenith's leg is shown, and comes first, by its zenith or its distance. It's always
  found, in the same surveys, and these are the least that the tests allow. A zenith near level moves
  its leg very little, so many blunders in one still close, and others can leave a small miss that
  several legs could explain.

  | The zenith has | Wandering: shown | first | Nearly straight: shown | first |
  |-|-|-|-|-|
  | swapped digits | 99% | 95% | 99% | 85% |
  | a wrong digit | 99% | 85% | 85% | 50% |
  | any error up to 10 degrees | 99% | 80% | 75% | 25% |

- That a bad distance's leg is a suspect at any size and tolerance, in traverses of up to 8 legs that had
  closed with 0.003 to spare. So is an angle that's out by a degree or more, given a further 1 part
  in 2,000,000 of the length to spare.
