import ./reader
import ./report
import ./versions { Both }
import ./testing/lists { Listing, Style }
import ./testing/printed { read_back }
import ./testing/stages { report_on }

// Far too low for the 2^17 sets of items that the shortest list has.
const limit_for_lists = 10_000

const all_the_same =
  "Same: everybody gets the same questions in the same order, with the same choices.\n"

test "a list with follow-ups is decided, however it's routed" (
  listing: Listing,
  styles: Both<Style>,
) {
  set_time_limit(120s)
  (paper, online) = (listing.written(styles.paper), listing.written(styles.online))
  expect report_on(paper, online, limit: limit_for_lists).text == all_the_same
  expect report.routes(reader.parse(paper), limit_for_lists).verdict == :fine
}

test "whichever item a rule leaves out, somebody who has it shows that" (
  listing: Listing,
  styles: Both<Style>,
  drawn: u8,
) {
  set_time_limit(120s)
  item = Int(drawn) % listing.length
  (paper, online) = (listing.written(styles.paper), listing.written(styles.online, item))
  text = report_on(paper, online, limit: limit_for_lists).text
  expect text.ends_with("Different: 1 difference found.\n") and not text.contains("undecided")
  [entry] = read_back(text) else panic("there's one")
  expect entry.heading == `Paper asks, but online skips, "Last" (paper last, online last)`
  expect entry.answers.has(("\"Still {item}\" (paper s{item}, online s{item})", `"Yes"`))
}
