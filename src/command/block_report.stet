// What `blocks` prints: a line for each block start that's selected, and then their totals.
//
// As in the report, columns have fixed widths, so a line doesn't depend on the others.
import feed/blocks { Summary }
import feed/timeline { Timeline }
import ./report
import ./selection { Selection }

// Returns all that goes above the report's ending, which is nothing if the log has no records.
internal fn text(history: Timeline, selected: Selection) -> Text {
  first = history.states.first() else return ""
  summaries = blocks.summarize(history)
  shown = summaries.filter(summary => selected.keeps(summary))
  var page = report.machine_line(first.machine) + heading()
  for summary in shown { page.add(line(summary)) }
  page + totals(shown, summaries.size)
}

fn heading() -> Text {
  "record  block   pass  programmed  lowest  highest  average  cutting ms   held ms\n"
}

fn line(summary: Summary) -> Text {
  name = "N{summary.block.number}"
  cells = [
    column(summary.start + 1, 6),
    name.pad_end(6),
    column(summary.pass, 4),
    column(summary.block.programmed_feed, 10),
    column(summary.feeds?.lowest, 6),
    column(summary.feeds?.highest, 7),
    column(summary.average(), 7),
    column(summary.cutting_ms, 10),
    column(summary.held_ms, 8),
  ]
  var row = cells.join("  ")
  remark: Str? = if summary.is_unfinished { "unfinished" } else { none }
  report.end_line(
    edit row,
    summary.was_held,
    summary.was_at_maximum,
    summary.block.is_locked,
    remark,
  )
  row
}

fn column(value: Int?, width: Size) -> Text {
  digits: Text = if value is some(number) { "{number}" } else { "-" }
  digits.pad_start(width)
}

fn totals(shown: [Summary], block_count: Size) -> Text {
  cutting_ms = shown.sum(summary => summary.cutting_ms)
  held_ms = shown.sum(summary => summary.held_ms)
  "Blocks shown: {shown.size} of {block_count}. Cutting: {cutting_ms} ms. Held: {held_ms} ms.\n"
}
