// Reads the list that main prints, and has the parts of it that several files expect.

// Gives the ids in each visit, such as "R1 R2".
pub fn ids_by_visit(output: Str) -> List<Text> {
  output.split_text("\n\n").list()[1..].map(visit => {
    visit.lines().filter_map(line => line.strip_prefix("  - ")?.cut(':').0).join(" ")
  })
}

// Gives the start of each warning, such as "no layout for b0".
pub fn warnings_in(output: Str) -> List<Text> {
  output.lines().filter_map(line => some(copy (try line.strip_prefix("Warning: ")).cut(',').0))
}

// ## What's printed for `two_ceilings`

pub const two_in_one = "2 open requests: 2 in 1 joint inspection, 0 alone.\n"

pub const two_alone = "2 open requests: 0 in 0 joint inspections, 2 alone.\n"

pub const two_ceilings_visit = """
  URGENT: b, joint inspection of 2 apartments
    Look for a leak in stack, at 4A, then 5A, then 6A
    - R1: damp ceiling in 3A, reported 2026-12-01, routine
    - R2: damp ceiling in 2A, reported 2026-12-02, urgent

  """

pub const after_4a_is_clear = """
  URGENT: b, joint inspection of 2 apartments
    Look for a leak in stack, at 5A, then 6A
    Clear on 2026-12-05: a leak in stack, at 4A (V1)
    - R1: damp ceiling in 3A, reported 2026-12-01, routine
    - R2: damp ceiling in 2A, reported 2026-12-02, urgent

  """
