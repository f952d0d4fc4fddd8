import ./ledger { Neighbor }
import ./moves { Move, make_move }
import ./pots { Pot }
import ./report { Report }
import ./studio { with_trust }

pub fn saved_text(history: History) -> Text { json.encode(Save.whole(history)) }

// What the page would load from this text.
pub fn history_in(text: Str) -> History? { read_save(text)?.history() }

pub fn studio_in(text: Str) -> Studio? { history_in(text)?.studio }

// The first version of the game saved this, after three firings and with its kiln packed for
// another.
const saved_in_week_4: [u8] = embed "saved_in_week_4.json"

test "a game that the first version saved can still be read" {
  studio = studio_in(saved_in_week_4.utf8_lossy()) else panic("It was refused.")
  expect studio.week.number == 4 and studio.cash() == -50 + 54 + 80 + 142
  without_trust =
    json.encode(studio).replace(`,"trust":{"levels":[]}`, "").replace(`,"trust_changes":[]`, "")
  expect without_trust.bytes == saved_in_week_4.trim()
}

// The last version without trust saved this in week 2. Tomo's four mugs are on the bench, and Inés
// has been paid for her three bowls.
pub const saved_before_trust: [u8] = embed "saved_before_trust.json"

test "a game from before trust has everyone at 5, whatever its last week did to them" {
  studio = studio_in(saved_before_trust.utf8_lossy()) else panic("It was refused.")
  expect Neighbor.all.all(neighbor => studio.trust.of(neighbor) == 5)
  expect studio.cash() == 55 and studio.last_report?.trust_changes.size == 0
}

// The first version to keep Undo's steps saved this in week 1, after one move of each kind.
pub const saved_with_steps: [u8] = embed "saved_with_steps.json"

test "a save with steps is written back just as it was, and its game alone has nothing to undo" {
  history = history_in(saved_with_steps.utf8_lossy()) else panic("It was refused.")
  expect saved_text(history).bytes == saved_with_steps.trim() and history.can_undo()
  expect history_in(json.encode(Save.game_alone(history))) == History(history.studio)
}

test "a trust outside 0 to 10 is refused, even in the last report" {
  var studio = Studio()
  studio.accept(:ines, 3)
  studio.end_week(1)
  saved = json.encode(studio)
  (field, was) = each((`["ines",`, 2), (`"from":`, 5), (`"to":`, 2))
  trust = each(-1, 0, 10, 11)
  expect saved.contains("{field}{was}")
  expect (studio_in(saved.replace("{field}{was}", "{field}{trust}")) is none) == (trust is -1 | 11)
}

// Whether a new game that has taken in Tomo's mugs can be read, once its text has been changed.
fn is_read_with(before: Str, after: Str) -> Bool {
  var studio = Studio()
  studio.accept(:tomo, 4)
  saved = json.encode(studio)
  expect saved.contains(before)
  studio_in(saved.replace(before, after)) is not none
}

test is_read_with {
  `"own_money":120`, `"own_money":999999999`           => true
  `"own_money":120`, `"own_money":-999999999`          => true
  `"own_money":120`, `"own_money":1000000000`          => false
  `"own_money":120`, `"own_money":9223372036854775807` => false
  `"own_money":120`, `"own_money":9e18`                => false
  `"clay":10`, `"clay":0`                              => true
  `"clay":10`, `"clay":-1`                             => false
  `"clay":10`, `"clay":-5`                             => false
  `["honey",5]`, `["honey",0]`                         => true
  `["honey",5]`, `["honey",-1]`                        => false
  `"hours_used":0`, `"hours_used":14`                  => true
  `"hours_used":0`, `"hours_used":15`                  => false
  `"hours_used":0`, `"hours_used":99`                  => false
  `"hours_used":0`, `"hours_used":-1`                  => false
  `"fame":1`, `"fame":2`                               => false
  // These are in Inés's offer.
  `"fee":18`, `"fee":1`                                => true
  `"fee":18`, `"fee":-18`                              => false
  `"compensation":35`, `"compensation":0`              => false
  `"count":3`, `"count":0`                             => false
  `"count":3`, `"count":12`                            => true
  `"count":3`, `"count":13`                            => false
  `35,"due":1`, `35,"due":0`                           => false
  `35,"due":1`, `35,"due":3`                           => false
  `"owner":"ines"`, `"owner":"abe"`                    => true
  `"owner":"ines"`, `"owner":"wren"`                   => false
  // These are in the ledger.
  `"fee":16`, `"fee":0`                                => false
  `"compensation":30`, `"compensation":-30`            => false
  `"due":2`, `"due":0`                                 => false
  `"due":2`, `"due":3`                                 => false
  `"held"`, `"returned"`                               => false
  `"next_id":11`, `"next_id":10`                       => false
}

test "only a loyal neighbor's offer or piece can be due in two weeks, and none in three" {
  (trust, due) = (each(7, 8), each(3, 4))
  var studio = with_trust(Studio(), [5, trust, 5, 5, 5, 5])
  if each(false, true) { studio.accept(:tomo, 4) }
  saved = json.encode(studio).replace(`"due":2`, "\"due\":{due}")
  expect (studio_in(saved) is not none) == (trust == 8 and due == 3)
}

test "a saved game isn't read if its books skip or repeat a week" {
  (before, after) = each((`"number":4`, `"number":3`), (`{"week":2,"pots"`, `{"week":1,"pots"`))
  expect saved_in_week_4.contains(before)
  expect studio_in(saved_in_week_4.utf8_lossy().replace(before, after)) is none
}

test "a saved game isn't read if it shows a piece paid for twice, or both paid for and returned" {
  var studio = Studio()
  studio.accept(:wren, 1)
  studio.end_week(1)
  line = json.encode(studio.last_report).cut_text(`"lines":[`).1?.strip_suffix("]}")
    else panic("The report has no lines.")
  (before, after) =
    each((Text(line), "{line},{line}"), (`"outcome":"compensated"`, `"outcome":"returned"`))
  expect studio_in(json.encode(studio)) == studio
  expect studio_in(json.encode(studio).replace(before, after)) is none
}

// A copy of `saved` for each number in it, with just that number replaced.
fn with_each_number_as(saved: Str, number: Int) -> List<Text> {
  in_number = ascii_set("-0123456789")
  var copies = List<Text>()
  for at in 1..saved.size {
    if in_number.has(saved[at]) and not in_number.has(saved[at - 1]) {
      copies.push("{saved[..at]}{number}{saved[saved.bytes.skip(at, in_number)..]}")
    }
  }

  copies
}

// A game that has something in each of its parts, including offers and a packed kiln.
fn busy_game() -> Text {
  var studio = studio_in(saved_in_week_4.utf8_lossy()) else panic("It was refused.")
  spot = studio.kiln.load[50].spot
  studio.take_out(50)
  studio.end_week(1)
  studio.place(50, spot)
  offer = copy studio.week.offers[0]
  studio.accept(offer.terms.owner, offer.count)
  json.encode(studio)
}

test "a huge number is refused wherever it is" {
  for saved in with_each_number_as(busy_game(), each(Int.max_value(), Int.min_value())) {
    expect studio_in(saved) is none
  }
}

test "whichever number has been changed, a game that's read can be played on" {
  moves: List<Move> = [:buy_clay, :buy_glaze(:honey), :throw(Pot { form: :mug, glaze: :honey })]
  for saved in with_each_number_as(busy_game(), each(-999_999_999, -1, 0, 999_999_999)) {
    var studio = studio_in(saved) else continue
    _ = studio.last_report?.totals().profit()
    _ = studio.books.map(totals => totals.profit())
    for move in moves
        + studio.week.offers.map(offer => Move.accept(offer.terms.owner, offer.count)) {
      _ = make_move(edit studio, move)
    }

    for seed in 0..2 { studio.end_week(seed) }
    expect studio.ledger.loans.all((_, loan) => loan.outcome != :held)
  }
}

// A copy of `saved` for each line of its report, with just that line there this many times.
fn with_each_line(saved: Str, times: Int) -> List<Text> {
  report = studio_in(saved)?.last_report else panic("No week has ended.")
  List.filled_by(report.lines.size, at => {
    lines = report.lines[..at] + List.filled(times, report.lines[at]) + report.lines[at + 1..]
    saved.replace(json.encode(report), json.encode(Report { ..report, lines }))
  })
}

test "whichever number or line has been changed, the ledger, books and report that are read agree" {
  game = busy_game()
  damaged =
    with_each_number_as(game, each(0, 1, 777)) + with_each_line(game, 0) + with_each_line(game, 2)
  for saved in damaged {
    studio = studio_in(saved) else continue
    report = studio.last_report else panic("The report has gone.")
    expect studio.books.sum(week => week.rent + week.compensation) == studio.ledger.balance()
    (shown, booked) = (report.totals(), studio.books[studio.books.size - 1])
    expect (shown.week, shown.sales, shown.rent, shown.compensation)
      == (booked.week, booked.sales, booked.rent, booked.compensation)
    expect Set.of(report.lines.map(line => line.id)).size == report.lines.size
  }
}
