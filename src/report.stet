// Words the answer. Nothing here may depend on timing, such as a count of cancelled branches.
import ./conclusion { Cleaner, Conclusion }
import ./ledger { Answer, Stats }
import ./puzzle { Fill }
import ./rounds { Round }
import ./scores { ScoredPuzzle }

pub table Verdict | exit_code: u8 | headline: Str {
  earliest        | 0             | "This is the earliest fill"
  impossible      | 1             | "There is no fill"
  maybe_earliest  | 3             | "Possibly not the earliest fill"
  maybe_possible  | 4             | "No fill was found, but there may be one"
}

fn verdict(answer: Answer) -> Verdict {
  claim (result is :earliest | :maybe_earliest) == (answer.fill is not none)
  claim (result is :maybe_earliest | :maybe_possible)
    == (answer.over_budget + answer.out_of_retries > 0)

  if answer.fill is none {
    if answer.is_certain() { :impossible } else { :maybe_possible }
  } else {
    if answer.is_certain() { :earliest } else { :maybe_earliest }
  }
}

pub fn exit_code(conclusion: Conclusion) -> u8 {
  spec answer = conclusion.round.answer
  claim conclusion.cleaner is :in_doubt(_) or result == verdict(answer).exit_code
  claim if answer.fill is not none {
    result == if answer.is_certain() and conclusion.cleaner is not :in_doubt(_) { 0 } else { 3 }
  }

  if conclusion.cleaner is :in_doubt(_) { return Verdict.maybe_earliest.exit_code }
  verdict(conclusion.round.answer).exit_code
}

// What's shown besides the fill and the verdict.
pub data Extras { scores: Bool = false, stats: Bool = false }

pub fn text(conclusion: Conclusion, extras: Extras) -> Text {
  // It would panic sooner than show anything else.
  claim if conclusion.round.answer.fill is some(fill) {
    conclusion.round.scored.puzzle.is_fill(fill)
  }

  // The stats only add to the end.
  spec usual = answer_text(conclusion, extras.scores)
  claim result.starts_with(usual) and (extras.stats or result == usual)

  shown = answer_text(conclusion, extras.scores)
  if extras.stats { shown + stats_line(conclusion.stats) } else { shown }
}

fn answer_text(conclusion: Conclusion, shows_scores: Bool) -> Text {
  Round { scored, answer } = conclusion.round
  shown = if answer.fill is some(fill) { show_fill(scored, fill, shows_scores) } else { "" }
  shown + verdict_line(scored, answer) + cleaner_line(conclusion.cleaner)
}

fn cleaner_line(cleaner: Cleaner) -> Text {
  match cleaner {
    :not_sought => ""
    :ruled_out => "No fill is cleaner.\n"
    :in_doubt(answer) => "There may be a cleaner fill: {limits_reached(answer).join(", and ")}.\n"
  }
}

fn stats_line(stats: Stats) -> Text {
  searched = "{stats.searched.with_commas()} of {stats.branches.with_noun("branch", "branches")}"
  words = if stats.placed == 1 { "word" } else { "words" }
  var line = "Searched {searched} and placed {stats.placed.text().with_commas()} {words}."
  if stats.longest is some(most) {
    line.add(" The longest finished branch placed {most.with_commas()}.")
  }

  line + "\n"
}

fn show_fill(scored: ScoredPuzzle, fill: Fill, shows_scores: Bool) -> Text {
  puzzle = scored.puzzle
  squares = puzzle.draw(fill) else panic("only a real fill is recorded")
  var shown = ""
  for row in squares.chunks(puzzle.grid.width) { shown.add("{row.utf8_lossy()}\n") }
  shown.add("\n")
  for index, slot in puzzle.grid.slots {
    shown.add("{slot.name()} {puzzle.words[fill[index]]}")
    if shows_scores {
      shown.add(if scored.score_at(fill, index) is some(score) { " {score}" } else { " written" })
    }

    shown.add("\n")
  }

  shown.add("\n")
  if shows_scores { shown.add(summary_line(scored, fill) else "") }
  shown
}

// Returns none if every entry is written.
fn summary_line(scored: ScoredPuzzle, fill: Fill) -> Text? {
  floor = try scored.floor(fill)
  tenths = try scored.average_tenths(fill)
  name = scored.puzzle.grid.slots[floor.slot].name()
  "Lowest score {floor.score} at {name}, average {tenths / 10}.{tenths % 10}.\n"
}

fn verdict_line(scored: ScoredPuzzle, answer: Answer) -> Text {
  reasons = reasons_for(scored, answer)
  explanation = if reasons.is_empty() { "" } else { ": {reasons.join(", and ")}" }
  "{verdict(answer).headline}{explanation}.\n"
}

fn reasons_for(scored: ScoredPuzzle, answer: Answer) -> List<Text> {
  if verdict(answer) is :impossible and scored.puzzle.hopeless_slot() is some(slot) {
    allowed = scored.min_score.map(least => "scoring {least} or more") else "in the list"
    return ["no word {allowed} fits {slot.name()}"]
  }

  limits_reached(answer)
}

fn limits_reached(answer: Answer) -> List<Text> {
  var reasons = List<Text>()
  which = if answer.fill is none { "" } else { "earlier " }
  for (count, limit) in [(answer.over_budget, "budget"), (answer.out_of_retries, "retries")] {
    if count > 0 {
      reasons.push("{count.with_noun("{which}branch", "{which}branches")} ran out of {limit}")
    }
  }

  reasons
}
