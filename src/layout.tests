fn layout(text: Str) -> Layout { Layout.read(text) else panic("not a layout") }

fn router(by: Str, path: Str, header: Str) -> Router {
  Router(layout(by), names.parse(path), header.split(',').map(name => copy name))
}

fn cell_of(row: Str, column: Size) -> Value {
  keys.of_text(row.split(',').get(column) else return :missing)
}

fn folder(by: Str, path: Str, header: Str = "id", row: Str = "1") -> Text {
  router(by, path, header).folder(column => cell_of(row, column))
}

const missing = "__HIVE_DEFAULT_PARTITION__"

expect "{layout("region,month:day")}" == "region,month:day"

test "a layout needs different keys that can name folders" {
  expect Layout.read(each("", "a,", "a,a", "month,month:day", "week:day", "month:", "a/b", ".a"))
    is none
}

test "a key comes from the path, or else from the row" {
  expect folder("region,month:day", "day=2027-01-05/region=eu/a") == "region=eu/month=2027-01"
  expect folder("region,year:at", "a", "at,region", "2026-12-31T23:00:00-05:00,a/b")
    == "region=a%2Fb/year=2026"
  expect folder("region", "region=eu/a", "region", "us") == "region=eu"
  expect not router("region", "region=eu/a", "region").needs_rows()
  expect router("region", "a", "region").needs_rows()
}

test "missing and empty stay apart, in a period too" {
  expect folder("region,month:day", "a", "id,region,day", "1,,") == "region=/month="
  expect folder("region,month:day", "a", each("id,region,day", "id"), "1")
    == "region={missing}/month={missing}"
  expect folder("region,month:day", "day={missing}/region=/a") == "region=/month={missing}"
}

test "a period needs a real date" {
  day = each("2027-02-30", "2027-1-5", "05", "2027-01-051", "NULL")
  expect folder("month:day", "day={day}/a") fails KeyError.not_a_date("day")
  expect folder("month:day", "day=9999-12-31/a") == "month=9999-12"
}

test "a period that's already in the path is kept, and has to be right" {
  expect folder("month:day", "month=2027-01/a") == "month=2027-01"
  expect folder("month:day", "month=2027-01/day=2027-01-05,a") == "month=2027-01"
  expect folder("month:day", "month=01/day=2027-01-05/a") fails KeyError.wrong_period("month")
  expect folder(
    "month:month",
    "month={each("2027-13", "2027", "January")}/a",
  ) fails KeyError.not_a_date("month")
  expect folder("year:month", "year=2026/month=2027-01/a") fails KeyError.not_a_date("month")
}

expect folder("a", "x", "a,a", "1,2") fails KeyError.repeated_column("a")

test "a cell disagrees with the path only if it gives another folder" {
  checked = router("month:day", "day=2027-01-05/a", "id,day")
  expect not checked.disagrees(column => cell_of(each("1,2027-01-06 10:00", "1"), column))
  expect checked.disagrees(column => cell_of(each("1,2027-02-01", "1,", "1,soon"), column))
}

test "keys that no folder holds move into the name" {
  path = names.parse("day=2027-01-05/region=eu/shop=,a.csv")
  expect layout("region,month:day").carried(path).file_name() == "day=2027-01-05,shop=,a.csv"
}

test "a folder fits only with the same keys in the same order" {
  expect layout("a,b").fits("a=/b=1")
  expect not layout("a,b").fits(each("", "a=1", "b=1/a=1", "a=1/b", "a=1/b=1/c=1"))
}

// Reconciling reads a piece under its new path, and so does another reshape with the same levels.
test "a row that has been placed belongs where it is" {
  source = each("at", "year", "month", "day")
  by = each("year:K", "month:K", "day:K", "year:K,month:K", "month:K,day:K", "day:K,year:K")
    .replace("K", source)
  (header, row) = ("id,{source}", each("1", "1,", "1,2027-01-05", "1,9999-12-31 23:00"))
  placed = folder(by, "a", header, row)
  expect folder(by, "{placed}/a", header, row) == placed
  expect not router(by, "{placed}/a", header).disagrees(column => cell_of(row, column))
}
