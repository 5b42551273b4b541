// Puts the game into words. Each text is one or more lines, without the last line's end.
import ./deal { deeds }
import ./game { Seat, max_losses }
import ./judge { Upshot, min_advance }
import ./name { Name }
import ./round { BadMove, Claim, Showdown, View }
import ./statement { Pane, first_year, last_year }

// The table as `reader` sees it.
pub fn position(reader: Name, seats: [Seat], view: View) -> Text {
  var lines: List<Text> = [
    losses(seats),
    "The deeds: every pane was fitted after {first_year} and before {last_year}.",
    listing("Your records:", view.hand.map(statement => statement.sentence())),
  ]
  if not view.pile.is_empty() {
    lines.push(listing("The pile:", view.pile.map(made => cite_claim(made))))
  }

  lines.push(turn(reader, view))
  lines.join("\n")
}

pub fn new_claim(reader: Name, made: Claim, view: View) -> Text {
  "{made.maker} claims that {made.statement.sentence()}.\n{turn(reader, view)}"
}

fn turn(reader: Name, view: View) -> Text {
  if view.on_turn != reader { return turn_of(view.on_turn) }
  if view.pile.is_empty() { return "Your turn: make the first claim." }
  "Your turn: claim or challenge."
}

pub fn turn_of(dealer: Name) -> Text { "It's {dealer}'s turn." }

pub fn verdict(showdown: Showdown) -> Text {
  records =
    showdown.records.map(record => "{record.statement.sentence()} ({record.holder}'s record)")
  evidence = match showdown.verdict {
    :possible(dates) => listing("The pile is possible. These dates fit every claim and record:", [
      Pane.all.map(pane => "{pane.name} {dates[Int(pane)]}").join(", "),
    ])
    :impossible(conflict) => {
      cited = deeds.map(deed => "{deed.sentence()} (the deeds)")
        + records
        + showdown.pile.map(made => cite_claim(made))
      chain = conflict.chain.map(at => cited[at])
      listing("The pile is impossible. These conflict:", chain) + "\n" + explain(conflict.upshot)
    }
  }

  opening = listing("{showdown.challenger} challenges! The records are laid out:", records)
  "{opening}\n{evidence}\n{showdown.loser} loses the round."
}

fn explain(upshot: Upshot) -> Text {
  match upshot {
    :too_late(pane, earliest) =>
      "Without the last of these, the {pane.name} dates from {earliest} at the earliest."
    :older_than_itself(pane, years) =>
      "That would make the {pane.name} {years.with_noun("year", "years")} older than itself."
  }
}

pub fn ending(seats: [Seat], winners: [Name]) -> Text {
  verb = if winners.size == 1 { "wins" } else { "share the win" }
  "{losses(seats)}\nThe game is over: {winners.join(" and ")} {verb}."
}

pub fn bad_move(reason: BadMove) -> Text {
  match reason {
    :not_your_turn => "It isn't your turn."
    :nothing_to_challenge => "There's no claim to challenge yet."
    :must_challenge => "The pile is impossible even without the private records. Challenge it."
    :too_timid =>
      "Too timid. Go at least {min_advance} years beyond what the deeds and the pile already imply."
  }
}

fn losses(seats: [Seat]) -> Text {
  tally = seats.map(seat => "{seat.dealer} {seat.losses}").join(", ")
  "Losses (out of {max_losses}): {tally}."
}

fn cite_claim(made: Claim) -> Text { "{made.statement.sentence()} ({made.maker}'s claim)" }

fn listing(heading: Str, items: [Text]) -> Text {
  heading + items.map(item => "\n  {item}").join("")
}
