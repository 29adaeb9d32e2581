# Does the Survey Close

A stateless UDP server that checks a survey traverse before you pack up the instrument. Send it your
angles and distances in one datagram. If they close within your tolerance, it spreads the error and
returns coordinates. If they don't, it names the measurements most worth taking again.

## Try it
Build and start it:

    stet build
    tmp/main --listen 127.0.0.1:9000

Then, in bash, send it a loop, and the same loop with two digits swapped:

    exec 3<>/dev/udp/127.0.0.1/9000
    cat examples/loop.txt >&3; timeout 1 cat <&3
    sed s/173.155/137.155/ examples/loop.txt >&3; timeout 1 cat <&3

The first closes. The second gets:

    fails job-17
    length 536.790
    angles +12.0 limit 44.7 ok
    measured +31.033 +18.261 miss 36.007 ratio 1:14 over
    balanced +31.032 +18.258 miss 36.005 ratio 1:14 over
    suspects 1 of 1
    distance C D booked 137.155 fits 173.155 swapped-digits

Nothing is kept between requests, so if no reply comes, send it again. There's no sign-in or
encryption.

## A request
This is examples/loop.txt:

    traverse job-17
    tolerance 20 1:10000
    known MAST 1000.000 2500.000
    known A 1000.000 2000.000
    backsight MAST
    station A 62-14-09 148.377
    station B 262-31-34 121.906
    station C 274-45-51 173.155
    station D 276-34-54 129.352
    station A 203-53-44
    foresight MAST

| Line | Meaning |
|-|-|
| `traverse ID` | Comes first. The reply repeats the id. A datagram without this line gets no reply. |
| `tolerance SECONDS 1:N` | The angles may miss by SECONDS × √(their number), and the position by 1 part in N of the length. |
| `known NAME EAST NORTH` | A known point. The first and last stations must be known, and may be the same. |
| `backsight TARGET` | What the first angle is turned from: a known point, or an azimuth. |
| `station NAME ANGLE DISTANCE` | In the order walked: the angle clockwise from the station behind to the one ahead, and the horizontal distance ahead. |
| `bearing NAME AZIMUTH DISTANCE` | In place of the backsight and the first station, if the first leg's azimuth is given. |
| `station NAME ANGLE` | The last station, with its closing angle. Leave out the angle if there's no foresight. |
| `foresight TARGET` | What the closing angle is turned to. For a loop of interior angles, repeat the bearing's azimuth. |

Angles are `D-MM-SS` or `D-MM-SS.S`, and azimuths run clockwise from north. Lengths are in any one
unit, with up to three decimals. A name or an id has up to 20 of `A-Z a-z 0-9 - _ .`, and a traverse
up to 300 legs. Blank lines are ignored, and `#` starts a comment.

## A reply
| First line | What follows |
|-|-|
| `closes ID` | The checks, and the adjustment. |
| `fails ID` | The checks, and the suspects. |
| `refused ID` | Why the request can't be read, with its line. |
| `pad ID SIZE` | Nothing. A reply is never over three times its request, so that a forged sender can't be flooded. Add blank lines until the request is SIZE bytes, and send it again. It's seldom needed. |

**The checks.** A miss is what was worked out less what's known. Each check ends in `ok` or `over`.

| Line | Meaning |
|-|-|
| `length L` | The sum of the distances. |
| `angles MISS limit LIMIT` | In seconds. With no foresight it's `angles unchecked`. |
| `measured EAST NORTH miss D ratio 1:N` | The miss in position, with the angles as booked. With no miss, the ratio is `exact`. |
| `balanced …` | The same, once the angles' miss is spread. It's there only if the angles are `ok`. |

**The adjustment.** Angles share their miss equally, and legs share theirs by length (the compass
rule).

| Line | Meaning |
|-|-|
| `turn NAME SECONDS` | What to add to each angle, if there's a foresight. These remove the `angles` miss. |
| `leg FROM TO EAST NORTH` | What to add to each leg. These remove the `balanced` miss, or with no foresight the `measured` one. |
| `point NAME EAST NORTH` | Each station's adjusted coordinates. |

**The suspects.** Each is a measurement that could be the only blunder. The value that `fits` shows
how far out it would be. It's a guess, so measure again, and don't book it.

| Line | Meaning |
|-|-|
| `suspects SHOWN of FOUND` | The likeliest five at most, in order. Parallel legs often fit equally well. |
| `angle NAME booked A fits B SLIP` | SLIP is `swapped-digits`, `wrong-digit`, `wrong-way` (turned anticlockwise) or `unexplained`. |
| `distance FROM TO booked A fits B SLIP` | The same, for a distance. |
| `retake angles`, `distances` or `everything` | No one mistake was found that explains the miss, so start with these. |

Known points and given azimuths are trusted. If your second measurement agrees with the first, check
how you typed those.

## What's proved, and what's tested
Proved, of the numbers that a reply is written from:
- The rounded corrections add up exactly to the misses reported with them, and the corrected angles
  arrive exactly at the foresight.
- The adjusted traverse starts and ends exactly on its known points. Each station moves by just the
  corrections of the legs before it.
- A traverse is adjusted if, and only if, its misses are within its tolerance.
- With the value that `fits` in place of that one measurement, the traverse would be within its
  tolerance.

The compiler also checks that an answer depends on nothing but its request, and can't change the
measurements. That a reply is at most three times its request is checked on every call.

Only tested:
- The trigonometry that places the stations, and so the size of the miss in position, and that each
  correction is the compass rule's share. They're compared with a plain version on simulated surveys.
- Reading requests, which includes refusing a known point in mid-traverse, and writing replies.
- Finding and ranking the suspects. In simulated surveys of 4 to 15 legs with one blunder, it's always
  found, and comes first over 95% of the time.
