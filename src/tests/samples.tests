// The trees that several files' tests start from, and what becomes of them.
import server/scenarios { run_command, write_file }
import /src/names
import ./helpers { inode_of, set_rights, with_files }
import ./steps { build_sales }

// One file has its region in its path, one has a single region in its rows, and one has several.
pub const sales_files: [(Str, [u8])] = [
  ("sales/day=2027-01-05/region=eu/a.csv", "id\n1\n2\n"),
  ("sales/day=2027-01-06/b.csv", "id,region\n3,us\n"),
  ("sales/day=2027-02-01/c.csv", "id,region\n4,eu\n5,\n6\n7,eu\n"),
]

pub const reshaped_sales: Map<Text, Text> = Map.of_pairs([
  ("region=eu/month=2027-01/day=2027-01-05,a.csv", "id\n1\n2\n"),
  ("region=us/month=2027-01/day=2027-01-06,b.csv", "id,region\n3,us\n"),
  ("region=eu/month=2027-02/day=2027-02-01,c.csv", "id,region\n4,eu\n7,eu\n"),
  ("region=/month=2027-02/day=2027-02-01,c.csv", "id,region\n5,\n"),
  ("region=__HIVE_DEFAULT_PARTITION__/month=2027-02/day=2027-02-01,c.csv", "id,region\n6\n"),
])

pub const standby: Literal = "sales.reshape/standby"

pub const sales_summary = """
  7 rows in 5 folders
  3 files: 2 linked, 1 split into 3 pieces
  region is empty in 1 row
  region is missing in 1 row

  """

pub const sales_reconciled = "7 rows reconciled, in 3 of 3 files\n"
pub const switched = "switched, and the old tree is in /here/{standby}\n"

pub fn with_sales(scene: fn()) { with_files(sales_files, scene) }

pub fn with_switched_sales(scene: fn()) {
  with_sales(() => {
    expect run_command(build_sales).exit_code == 0
    expect run_command("switch sales").exit_code == 0
    scene()
  })
}

// Returns where the old tree of sales is now, given its top's inode.
pub fn old_sales(inode: Int?) -> Str {
  if inode_of("sales") == inode { "sales" } else { standby }
}

pub const linked_source = "day=2027-01-06/b.csv"
pub const split_source = "day=2027-02-01/c.csv"
pub const draft_text = "id,region\n8,asia\n"

// One file is linked and one is split, which takes fewer file operations than `with_sales`.
pub fn with_small_sales(scene: fn()) {
  files: [(Str, [u8])] = [
    ("sales/{linked_source}", "id,region\n3,us\n"),
    ("sales/{split_source}", "id,region\n4,eu\n5,\n"),
  ]
  with_files(files, scene)
}

pub const late_payroll = "s.reshape/standby/region=hr/pay.csv"

pub fn with_late_payroll(top_mode: Int, scene: fn()) {
  with_files([("s/region=eu/a.csv", "id\n1\n")], () => {
    set_rights("s", top_mode, 0)
    for command in ["build s --by region", "switch s"] {
      expect run_command(command).exit_code == 0
    }

    write_file(late_payroll, "id\n2\n")
    set_rights(late_payroll, 0o644, 0)
    set_rights(names.folder_of(late_payroll), 0o700, 0)
    scene()
  })
}
