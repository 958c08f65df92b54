// What operators see: the state of the line, and a row for each archive.
import printf
import unicode
import /share/archive { Archive }
import ./catalog { Catalog, Stored, Unfinished }
import ./forecast { Forecast }
import ./receiver { Overview }

const stored_rows = 20

const headings: List<Text> = [
  "ARCHIVE", "OUTLOOK", "SAVED", "SIZE", "SHARE", "TO GO", "TARGET", "YIELDED", "RANK",
]

const alignments: List<unicode.Align> = [
  :left,
  :left,
  :right,
  :right,
  :right,
  :right,
  :left,
  :right,
  :left,
]

data Entry { row: Unfinished, share: Size?, forecast: Forecast }

// Archives in trouble come first, then the other unfinished ones, and then the latest to be stored.
// `troubled` has those whose senders were lately told that the disk is failing or full.
pub fn of(catalog: Catalog, overview: Overview, troubled: Set<Archive>, now: Moment) -> Text {
  var entries =
    catalog.unfinished.all().values().map(row => entry_for(row, overview, troubled, now))
  entries.sort_by(entry => (not entry.forecast.outlook.is_miss, entry.row.due))
  damaged = catalog.all_damaged()
  in_trouble = damaged.size + entries.count(entry => entry.forecast.outlook.is_miss)

  var rows: List<List<Text>> = [headings]
  for row in damaged { rows.push(stored_cells(row, "DAMAGED")) }
  for entry in entries { rows.push(unfinished_cells(entry)) }
  for row in catalog.latest_stored(stored_rows) {
    if catalog.is_damaged(row.archive.name) { continue }
    outcome = if row.stored_at <= row.due { "stored on time" } else { "stored late" }
    rows.push(stored_cells(row, outcome))
  }

  state = if troubled.is_empty() {
    overview.allowance.mode.description
  } else {
    "the disk is failing or full"
  }

  policy = overview.allowance.policy
  queueing = overview.queueing.map(time => milliseconds(time)) else "unknown"
  """
    line: {state}
    queueing: {queueing}, with a target of {milliseconds(policy.target)}
    allowance: {size(overview.allowance.total)}/s of {size(policy.line_rate)}/s
    yielded: {span(overview.yielded)} since the server started
    archives: {entries.size} unfinished, {in_trouble} in trouble

    {unicode.format_table(rows, alignments)}
    """
}

fn entry_for(row: Unfinished, overview: Overview, troubled: Set<Archive>, now: Moment) -> Entry {
  // **Forecasts.** An archive that the disk has failed is in trouble, and no other is put down to
  // it.
  claim if troubled.has(row.archive) { result.forecast.outlook.is_miss }
  claim (result.forecast.outlook is :missed_disk | :will_miss_disk) == troubled.has(row.archive)

  sending = overview.sending.get(row.archive.name)
  (remaining, time_left) = (row.archive.size - row.saved, row.due - now)
  line_rate = overview.allowance.policy.line_rate
  Entry {
    row,
    share: sending?.share,
    forecast: if troubled.has(row.archive) {
      forecast.while_disk_fails(time_left)
    } else if row.is_paused {
      forecast.while_paused(remaining, time_left, sending is not none, line_rate)
    } else {
      forecast.of(remaining, time_left, sending?.pace else :no_sender, line_rate)
    },
  }
}

fn unfinished_cells(entry: Entry) -> List<Text> {
  Unfinished { archive, due, saved, yielded, rank, .. } = entry.row
  [
    archive.name,
    entry.forecast.outlook.label,
    "{if archive.size == 0 { 0 } else { 100 * saved / archive.size }}%",
    size(archive.size),
    entry.share.map(share => "{size(share)}/s") else "-",
    entry.forecast.time_to_go.map(time => span(time)) else "-",
    date(due),
    span(yielded),
    rank.name,
  ]
}

fn stored_cells(row: Stored, outcome: Str) -> List<Text> {
  [
    row.archive.name,
    outcome,
    "100%",
    size(row.archive.size),
    "-",
    "-",
    date(row.due),
    span(row.yielded),
    "-",
  ]
}

fn size(bytes: Int) -> Text { printf.format_size(bytes, :decimal) }

fn milliseconds(time: Duration) -> Text { "{(time.float_seconds() * 1000.0).to_fixed(1)} ms" }

// To the second.
fn date(moment: Moment) -> Text { "{"{moment}".cut('.').0}Z" }

fn span(time: Duration) -> Text {
  (hours, minutes, seconds) = (time.seconds() / 3600, time.seconds() / 60 % 60, time.seconds() % 60)
  if hours > 0 { return "{hours}h{minutes.zero_pad(2)}m" }
  if minutes > 0 { "{minutes}m{seconds.zero_pad(2)}s" } else { "{seconds}s" }
}
