// Checks the rules as a surveyor could, from the text of a request and its reply alone. The numbers
// are written and read here, without the server's help.
import random
import ./field
import ./reduction { Fieldwork }
import ./replies/expecting { reply_to }
import ./traverse { Tolerance, Traverse }

// Angles are in tenths of a second. These aren't units.stet's, so that a slip there would show.
const second = 10
const minute = 600
const degree = 36_000
const full_turn = 360 * degree

type Row = List<Text>

fn decimal_text(steps: Int) -> Text { (F64(steps) / 1000.0).to_fixed(3) }

fn collected_text(ten_thousandths: Int) -> Text { (F64(ten_thousandths) / 10_000.0).to_fixed(4) }

// A length with three or four decimals, in ten-thousandths.
fn fine_steps(word: Str) -> Int {
  steps(word) * (if word.cut('.').1?.size == 3 { 10 } else { 1 })
}

// A reply leaves off a fourth decimal of 0.
fn as_quoted(word: Str) -> Str {
  if word.cut('.').1?.size == 4 { word.trim_suffix("0") } else { word }
}

fn dms(tenths: Int) -> Text {
  seconds = tenths / 10
  "{seconds / 3600}-{(seconds / 60 % 60).zero_pad(2)}-{(seconds % 60).zero_pad(2)}.{tenths % 10}"
}

// A number as a count of its last digit.
fn steps(word: Str) -> Int {
  word.replace(".", "").to_int() else panic("{word} isn't a number")
}

// A request's `station` and `bearing` lines are in `route`, and its other lines in `head`.
type Book { head: List<Row>, route: List<Row> }

fn book_of(work: Fieldwork) -> Book {
  Traverse { start, end, opening, angles, distances, foresight, tolerance } = work.traverse
  var route: List<Row> = List.filled_by(distances.size + 1, at => ["station", "S{at}"])
  var head: List<Row> = [
    ["traverse", "job"],
    ["tolerance", "{tolerance.angle / 10}", "1:{tolerance.ratio}"],
    ["known", "S0", decimal_text(start.east), decimal_text(start.north)],
  ]

  if start == end {
    route[distances.size][1] = "S0"
  } else {
    head.push(["known", "S{distances.size}", decimal_text(end.east), decimal_text(end.north)])
  }

  match opening {
    :backsight(azimuth) => head.push(["backsight", dms(azimuth)])
    :bearing(azimuth) => route[0] = ["bearing", "S0", dms(azimuth)]
  }

  if foresight is some(azimuth) { head.push(["foresight", dms(azimuth)]) }
  for at, angle in angles { route[at + opening.first_turn()].push(dms(angle)) }
  for leg, shot in work.shots {
    route[leg].push(decimal_text(shot.distance / 10))
    if shot.zenith is some(zenith) { route[leg].push(dms(zenith)) }
  }

  if work.scale is some(scale) { head.push(["scale", (F64(scale) / 1e8).to_fixed(8)]) }
  Book { head, route }
}

fn any_book(edit rng: random.Rng) -> Book {
  legs = rng.between(3, 12)
  has_foresight = rng.chance(0.75)
  shape = rng.below(3)
  survey = if shape == 0 {
    field.road_survey(edit rng, legs, has_foresight)
  } else {
    field.survey(edit rng, legs, is_loop: shape == 1, has_foresight)
  }

  work = if rng.chance(0.5) {
    field.on_level(survey.traverse)
  } else {
    field.on_slopes(edit rng, survey.traverse, steepest: 45 * degree)
  }

  if rng.chance(0.5) { return book_of(work) }

  // Most lengths get a fourth decimal, which may be 0.
  book_of(work).with_lengths(word => if rng.chance(0.8) { "{word}{rng.below(10)}" } else { word })
}

// The same book, with each coordinate and distance written again.
fn Book.with_lengths(self, write: fn(Str) -> Text) -> Book {
  var head = copy @head, route = copy @route
  for edit row in head {
    if row[0] == "known" { row = row[..2] + [write(row[2]), write(row[3])] }
  }

  for edit row in route {
    if row.size > 3 { row[3] = write(row[3]) }
  }

  Book { head, route }
}

// A leg's reduced distance as a calculator gives it. Only a level leg can be exactly a half, and
// that one is worked out in whole numbers.
fn Book.reduced(self, leg: Int) -> Int {
  scale = lines_of(@head, "scale").first().map(row => steps(row[1])) else 100_000_000
  scaled = fine_steps(@route[leg][3]) * scale
  zenith = @route[leg].get(4).map(word => tenths_of(word)) else (90 * degree)
  if zenith % (90 * degree) == 0 { return (scaled + 500_000_000) / 1_000_000_000 }
  product = F64(scaled) / 1e9 * (F64(zenith) / F64(degree)).to_radians().sin().abs()
  product.round().to_int() else panic("a leg is short")
}

// To the nearest thousandth, with a half going away from zero.
fn rounded_steps(word: Str) -> Int {
  fine = fine_steps(word)
  fine.sign() * ((fine.abs() + 5) / 10)
}

// The same book with no zeniths and no scale.
fn Book.reduced_by_hand(self) -> Book {
  var route = copy @route
  for leg in 0..route.size - 1 {
    route[leg] = @route[leg][..3] + [decimal_text(@reduced(leg))]
  }

  Book { head: @head.filter(row => row[0] != "scale"), route }
}

fn Book.reply(self) -> List<Row> {
  text = (@head + @route).map(row => row.join(" ")).join("\n").pad_end(1000, '\n')
  reply_to(text).lines().map(line => line.split(' ').map(word => "{word}"))
}

fn lines_of(rows: [Row], keyword: Str) -> List<Row> { rows.filter(row => row[0] == keyword) }

// Each miss is the nearest step to its east and north, and each ratio the largest that it meets.
// Only the last of the two lines is judged.
fn expect_sound_positions(book: Book, reply: [Row]) {
  length = i128(steps(lines_of(reply, "length")[0][1]))
  wanted = steps(lines_of(book.head, "tolerance")[0][2].trim_prefix("1:"))
  positions = reply.filter(row => row[0] is "measured" | "balanced")
  for at, row in positions {
    (east, north, miss) = (i128(steps(row[1])), i128(steps(row[2])), i128(steps(row[4])))
    square = east * east + north * north
    if square == 0 {
      expect miss == 0 and row[6] == "exact"
    } else {
      ratio = steps(row[6].trim_prefix("1:"))
      expect (2 * miss - 1) * (2 * miss - 1) < 4 * square < (2 * miss + 1) * (2 * miss + 1)
      expect square * ratio * ratio <= length * length < square * (ratio + 1) * (ratio + 1)
    }

    mark = if square * wanted * wanted <= length * length { "ok" } else { "over" }
    expect row[7..].join(" ") == if at == positions.size - 1 { mark } else { "" }
  }
}

// The `confirm` lines come straight after `measured`, and nowhere else.
fn expect_sound_warnings(book: Book, reply: [Row]) {
  reach = 60 * i128(steps(lines_of(reply, "length")[0][1]))
  ratio = steps(lines_of(book.head, "tolerance")[0][2].trim_prefix("1:"))
  points = lines_of(reply, "point")
  end = points[points.size - 1]

  var expected = List<Row>()
  for at, row in book.route {
    ["station", name, _, ..] = row[..] else continue
    east = i128(rounded_steps(points[at][2]) - rounded_steps(end[2]))
    north = i128(rounded_steps(points[at][3]) - rounded_steps(end[3]))
    is_near = (east * east + north * north) * ratio * ratio <= reach * reach
    if is_near and lines_of(book.head, "foresight").is_empty() {
      expected.push(["confirm", "angle", name])
    }
  }

  expect reply[3][0] == "measured" and reply[4..4 + expected.size] == expected
  expect lines_of(reply, "confirm") == expected
}

fn expect_sound_adjustment(book: Book, reply: [Row]) {
  names = book.route.map(row => row[1])
  expect not reply.any(row => row.has("over"))

  turns = lines_of(reply, "turn")
  if lines_of(book.head, "foresight").is_empty() {
    expect turns.is_empty()
  } else {
    expect turns.map(row => row[1]) == lines_of(book.route, "station").map(row => row[1])
    expect turns.sum(row => steps(row[2])) == -steps(lines_of(reply, "angles")[0][1])
  }

  legs = lines_of(reply, "leg")
  removed = lines_of(reply, if turns.is_empty() { "measured" } else { "balanced" })[0]
  expect legs.map(row => row[1]) == names[..names.size - 1]
    and legs.map(row => row[2]) == names[1..]
  expect legs.sum(row => steps(row[3])) == -steps(removed[1])
  expect legs.sum(row => steps(row[4])) == -steps(removed[2])

  points = lines_of(reply, "point")
  expect points.map(row => row[1]) == names
  for known in lines_of(book.head, "known") {
    expect points.all(
      point => point[1] != known[1]
        or point[2..].join(" ") == known[2..].map(word => as_quoted(word)).join(" ")
    )
  }

  // With its correction taken out again, a leg is as long as its reduced distance.
  for at, leg in legs {
    east = rounded_steps(points[at + 1][2]) - rounded_steps(points[at][2]) - steps(leg[3])
    north = rounded_steps(points[at + 1][3]) - rounded_steps(points[at][3]) - steps(leg[4])
    expect F64(east).hypot(F64(north)).is_near(F64(book.reduced(at)), 1.42)

    has_factor = book.route[at].size == 5 or not lines_of(book.head, "scale").is_empty()
    expect leg[5..].join(" ")
      == if has_factor { "reduced {decimal_text(book.reduced(at))}" } else { "" }
  }
}

fn digits_of(word: Str) -> List<u8> {
  whole = if word.contains("-") { word } else { collected_text(fine_steps(word)) }
  whole.pad_start(12, '0').bytes.filter(c => c.is_digit())
}

fn tenths_of(angle: Str) -> Int {
  parts = angle.split('-').map(part => steps(part))
  parts[0] * degree + parts[1] * minute + parts[2]
}

fn is_slip(slip: Str, booked: Str, fits: Str) -> Bool {
  (a, b) = (digits_of(booked), digits_of(fits))
  apart = List.filled_by(a.size, at => at).filter(at => a[at] != b[at])
  match slip {
    "wrong-digit" => apart.size == 1
    "swapped-digits" => apart[..] is [i, j] and j == i + 1 and a[i] == b[j] and a[j] == b[i]
    "wrong-way" => tenths_of(booked) + tenths_of(fits) == full_turn
    else => slip == "unexplained" and not apart.is_empty()
  }
}

// Finds the row and the column of a value that's quoted, as in `distance B C booked 100.000`. It
// goes by the value too, since in a loop the first station's name comes twice.
fn Book.place_of(self, quote: [Text]) -> (Int, Int) {
  ["booked", booked] = quote.last_items(2) else panic("{quote} is malformed")
  (column, size) = match quote[0] {
    "angle" => (2, 4)
    "distance" => (3, 5)
    "zenith" => (4, 5)
    else => panic("{quote} isn't a measurement")
  }

  at = @route.find_where(
    row => row[1] == quote[1] and row.size > column and as_quoted(row[column]) == booked
  ) else panic("{quote} wasn't booked")
  expect quote.size == size and (column == 2 or quote[2] == @route[at + 1][1])
  (at, column)
}

fn expect_sound_suspects(book: Book, reply: [Row]) {
  expect reply.any(row => row.has("over"))
  expect not reply.any(row => row[0] is "turn" | "leg" | "point")

  suspects = reply.filter(row => row[0] is "angle" | "distance" | "zenith")
  count = lines_of(reply, "suspects")[0]
  expect suspects.size == steps(count[1]) and suspects.size == min(5, steps(count[3]))

  // Each suspect that's counted is named once, and a leg's distance and zenith count as one.
  others = lines_of(reply, "also")
  quotes = suspects.map(row => copy row[..row.size - 3]) + others.map(row => copy row[1..])
  named = quotes.map(quote => (book.place_of(quote).0, quote[0] == "angle"))
  expect named.size == steps(count[3]) and Set.of(named).size == named.size
  expect named.is_empty() or reply.last_items(named.size) == suspects + others

  for rank, suspect in suspects {
    ["booked", booked, "fits", fits, slip] = suspect.last_items(5) else panic("it's malformed")
    expect is_slip(slip, booked, fits)
    expect suspect[0] != "zenith" or slip is "swapped-digits" | "wrong-digit"

    (at, column) = book.place_of(quotes[rank])
    var retaken = copy book
    retaken.route[at][column] = fits
    expect retaken.reply()[0] == ["closes", "job"]
  }
}

fn Book.is_unchecked_loop(self) -> Bool {
  @route[0][1] == @route[@route.size - 1][1]
    and @route[0][0] == "station"
    and lines_of(@head, "foresight").is_empty()
}

// Returns whether it closed.
fn expect_sound_reply(book: Book) -> Bool {
  reply = book.reply()
  if book.is_unchecked_loop() {
    line = book.head.size + book.route.size
    expect reply.map(row => row.join(" "))
      == ["refused job", "line {line}: a loop needs a closing angle and a foresight"]
    return false
  }

  expect_sound_positions(book, reply)
  if reply[0] == ["closes", "job"] {
    expect_sound_warnings(book, reply)
    expect_sound_adjustment(book, reply)
    return true
  }

  expect reply[0] == ["fails", "job"]
  expect_sound_suspects(book, reply)
  false
}

fn Book.put_angle_out(edit self, station: Int, error: Int) {
  edit angle = @route[station][2]
  angle = dms((tenths_of(angle) + error).floor_mod(full_turn))
}

// Misbooks one measurement, by anything from a step to the whole of it. A zenith stays in range.
fn Book.spoil(edit self, edit rng: random.Rng) {
  station = rng.between(1, @route.size - 2)
  size = Int(10).pow(rng.between(0, 7))
  error = rng.between(-9, 9) * size
  if rng.chance(0.5) {
    wrong_way = -2 * tenths_of(@route[station][2])
    @put_angle_out(station, if rng.chance(0.1) { wrong_way } else { error })
    return
  }

  edit row = @route[station]
  if row.size == 5 and rng.chance(0.5) {
    unit = [second, minute, 10 * minute, degree, 10 * degree][rng.below(5)]
    tenths = tenths_of(row[4]) + rng.between(-9, 9) * unit
    if 45 * degree <= tenths % (180 * degree) <= 135 * degree and tenths < full_turn {
      row[4] = dms(tenths)
    }
  } else if row[3].cut('.').1?.size == 4 {
    row[3] = collected_text(max(10, steps(row[3]) + 10 * error))
  } else {
    row[3] = decimal_text(max(1, steps(row[3]) + error))
  }
}

test "a reply keeps every rule, as its reader can check them" (seed: u32) {
  var rng = random.new(seed), book = any_book(edit rng)
  for _ in 0..3 {
    _ = expect_sound_reply(book)
    book.spoil(edit rng)
  }
}

// All of a reply but its suspects and its reduced distances.
fn results_of(book: Book) -> List<Row> {
  rows = book.reply()
  end = rows.find_where(row => row[0] == "suspects") else rows.size
  rows[..end].map(row => if row[0] == "leg" { row[..5] } else { row[..] })
}

test "the results are those that reducing each leg by hand would get" (seed: u32) {
  var rng = random.new(seed), book = any_book(edit rng)
  while book.is_unchecked_loop() { book = any_book(edit rng) }
  for _ in 0..3 {
    expect results_of(book) == results_of(book.reduced_by_hand())
    book.spoil(edit rng)
  }
}

test "a fourth decimal of 0 gives the same answer as leaving it off" (seed: u32) {
  var rng = random.new(seed), book = any_book(edit rng)
  for _ in 0..3 {
    expect book.with_lengths(word => as_quoted(word)).reply()
      == book.with_lengths(word => collected_text(fine_steps(word))).reply()
    book.spoil(edit rng)
  }
}

test "careful work nearly always closes, and spoiled work mostly fails" {
  var rng = random.new(1), careful = 0, spoiled = 0
  for _ in 0..200 {
    var book = any_book(edit rng)
    while book.is_unchecked_loop() { book = any_book(edit rng) }
    if expect_sound_reply(book) { careful += 1 }
    book.spoil(edit rng)
    if expect_sound_reply(book) { spoiled += 1 }
  }

  expect careful > 190 and spoiled < 100
}

test "no traverse closes with an angle that's far out, wherever that angle is" {
  var rng = random.new(1)
  for _ in 0..200 {
    careful = any_book(edit rng)
    for at, row in careful.route {
      ["station", _, _, ..] = row[..] else continue
      var booked = copy careful
      booked.put_angle_out(at, rng.between(10 * degree, 350 * degree))
      expect booked.reply()[0] != ["closes", "job"]
    }
  }
}

// One degree can hide the whole of the miss that's allowed, and a second can hide in cancelling the
// miss that the work already had.
test "no traverse closes on an angle that's out by two degrees or more without naming it" {
  var rng = random.new(1), warned = 0
  for _ in 0..300 {
    (legs, ratio) = (rng.between(5, 12), Int(10).pow(rng.between(2, 4)))
    traverse = field.survey_ending_by_a_station(edit rng, legs).traverse
    tolerance = Tolerance { ..traverse.tolerance, ratio }
    careful = book_of(field.on_level(Traverse { ..traverse, tolerance }))
    if not expect_sound_reply(careful) { continue }

    for at, row in careful.route {
      ["station", name, _, ..] = row[..] else continue
      var booked = copy careful
      size = if rng.chance(0.5) { 2 * degree } else { rng.between(2 * degree, 180 * degree) }
      booked.put_angle_out(at, if rng.chance(0.5) { size } else { -size })
      reply = booked.reply()
      if reply[0] == ["fails", "job"] { continue }
      expect reply.has(["confirm", "angle", name])
      warned += 1
    }
  }

  expect warned > 100
}

test "on a nearly straight route, the reply names the bad leg wherever it is" {
  var rng = random.new(1), beyond_five = 0
  for _ in 0..20 {
    legs = rng.between(8, 20)
    traverse = field.road_survey(edit rng, legs, has_foresight: rng.chance(0.5)).traverse
    careful = book_of(field.on_slopes(edit rng, traverse, steepest: 10 * degree))
    if not expect_sound_reply(careful) { continue }

    for leg in 0..legs {
      var booked = copy careful
      booked.route[leg][3] = decimal_text(steps(careful.route[leg][3]) + rng.between(300, 3000))
      if expect_sound_reply(booked) { continue }
      ends = "S{leg} S{leg + 1} booked"
      naming = booked.reply().filter(row => row.join(" ").contains(ends))
      expect naming.size == 1
      if naming[0][0] == "also" { beyond_five += 1 }
    }
  }

  expect beyond_five > 10
}
