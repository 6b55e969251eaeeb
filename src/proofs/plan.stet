// Terms and lemmas that lead from the chosen branches, by position, to the moves, by path.
part of plan

import ../settlement
import ../tree

// Each branch has one owner throughout, and every file that has an owner is in one of them.
spec fn are_settled_branches(tops: [Size], survey: Survey) -> Bool {
  entries = survey.drive.entries
  are_uniform = every top in tops {
    top < entries.size
      and entries[top].end <= entries.size
      and survey.settled.verdict(top) is :owned(team)
      and every inside in top..entries[top].end { survey.settled.verdict(inside) == :owned(team) }
  }

  are_uniform and every at, entry in entries {
    if entry.kind is not :folder and survey.settled.verdict(at) is :owned(_) {
      any top in tops { top <= at < entries[top].end }
    }
  }
}

proof fn moves_are_right(moves: [Step], tops: [Size], survey: Survey) {
  require are_settled_branches(tops, survey), moves.size == tops.size
  require every i, top in tops {
    moves[i] is :move(:old_drive, path, team)
      and path == survey.drive.entries[top].path
      and survey.settled.verdict(top) == :owned(team)
  }

  claim moves_only_what_is_settled(moves, survey)
  claim moves_every_settled_file(moves, survey)

  entries = survey.drive.entries
  prove every top in tops {
    every at in 0..entries.size {
      names.covers(entries[top].path, entries[at].path) == (top <= at < entries[top].end)
    }
  } by {
    tree.branch_is_range(entries, top, at)
  }

  prove every at in 0..entries.size {
    every team: Team {
      survey.entitles(team, entries[at]) == (survey.settled.verdict(at) == :owned(team))
    }
  } by {
    settlement.owner_is_entitled(
      survey.settled, survey.drive, survey.kept, survey.submitted, at, team,
    )
  }
}

spec fn are_handovers(planned: [Step], survey: Survey) -> Bool {
  every step in planned {
    if step is :move(source, path, team) {
      source is :owned(_) and is_agreed(source, path, team, survey)
    }
  }
}

proof fn branch_is_agreed(survey: Survey, holding: Holding, top: Size) {
  require any each in survey.holdings { identical(each, holding) }
  require top < holding.tree.entries.size, holding.tree.entries[top].end <= holding.receivers.size
  require top < holding.receivers.size,
    every inside in top..holding.tree.entries[top].end {
      holding.receivers[inside] == holding.receivers[top]
    }

  claim if holding.receivers[top] is some(team) {
    is_agreed(holding.source(), holding.tree.entries[top].path, team, survey)
  }

  entries = holding.tree.entries
  prove every at in 0..entries.size {
    names.covers(entries[top].path, entries[at].path) == (top <= at < entries[top].end)
  } by {
    tree.branch_is_range(entries, top, at)
  }
}
